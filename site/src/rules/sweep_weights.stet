// Which patches the sweep takes for promising, and how many of them go on. These numbers did best
// on drawn records.
import ./pair { Pair, both }

// Integers, pointers and their arrays make at most this many groups, if there's no lock.
pub const usual_groups = 15

// A sweep for `small_holes` takes a lock for any other field. In one that's `around_locks`, `width`
// patches go on, and a lock in hand counts as `caution` edits.
pub type Manner = small_holes | around_locks(width: Int, caution: Int)

// `width` patches go on from each field, and each round of drops before a field has room for
// `narrowing` times fewer. The rest add up to a patch's penalty.
pub data Weights {
  per_edit: Int,
  per_unmatched: Int,
  per_lock_in_hand: Int,
  per_byte: Pair<Int>,
  width: Int,
  narrowing: Int,
}

// `spare` is the padding that the budget has room for. A patch's work grows with the groups, so
// with more of them, fewer patches go on.
pub fn Manner.weights(self, groups: Int, spare: Pair<Int>) -> Weights {
  match self {
    // A move counts 16, and a byte of padding 1. One that's half made counts 12, since its other
    // half may yet close a hole.
    :small_holes => Weights {
      per_edit: 8,
      per_unmatched: 4,
      per_lock_in_hand: 0,
      per_byte: both(_ => 1),
      width: 64 * usual_groups.pow(2) / max(groups, usual_groups).pow(2),
      narrowing: 2,
    }

    // There can be most of a line to spare, or nothing, so a machine's padding counts by its share
    // of that, and all of it as about two moves. A lock in hand has to count too, or else lifting
    // it would seem to close its hole for good.
    :around_locks(width, caution) => Weights {
      per_edit: 256,
      per_unmatched: 192,
      per_lock_in_hand: 256 * caution,
      per_byte: both(side => 1024 / (spare.at(side) + 4) + 1),
      width: width * 25 / max(groups, 25),
      narrowing: 1,
    }
  }
}
