// The sweeps that suit a record with a few locks, which are fields that start a cache line. Around
// one, the holes are larger, and any field's bytes can help to close them. That takes wider sweeps,
// with other weights.
import ./budget { Budget }
import ./cuts { best_cuts }
import ./field { Field }
import ./grouping { Grouping, grouped, usual_groups }
import ./layout { record_alignment }
import ./measures { least_ends }
import ./moves { moved_ids }
import ./pair { Pair, Side, both }
import ./record { Record }
import ./sweep { Weights, sweep }

// With more free locks than this, a sweep around them seldom gets to the end.
const max_locks = 3

// A lock keeps its alignment when a machine's lines are made longer. So a field that's aligned to
// Wren's first line size, the shorter of the two, is a lock whatever the lines are now. A lower
// number would take in ordinary types, such as a 16-byte long double.
const lock_alignment = 32

// A patch's work grows with the groups, so past this many, fewer patches go on in proportion. Each
// array's length makes a group here, and 64 usual fields make about 21, so most get the full width.
const full_width_groups = 25

// `width` patches go on from each field, and a lock in hand counts as `caution` edits. Few patches
// end each line well, so it takes a wide sweep to find the shortest, and that's far quicker once a
// narrow one has set a number to beat. Both can fail by leaving the locks until too late, and a
// fallback is tried only while no patch has been found.
table Attempt | width: Int | caution: Int | is_fallback: Bool {
  narrow      | 32         | 2            | false
  wide        | 200        | 2            | false
  cautious    | 200        | 5            | true
  widest      | 600        | 8            | true
}

// Whether the record has usual fields and a few locks. Any other would take too long to sweep.
pub fn is_usual_but_for_locks(record: Record) -> Bool {
  free = record.fields[record.fixed..]
  others = free.filter(field => not is_lock(field, record))
  record.fields.any(field => is_lock(field, record))
    and free.size - others.size <= max_locks
    and grouped(others, both(side => record_alignment(others, side))).groups.size <= usual_groups
}

fn is_lock(field: Field, record: Record) -> Bool {
  Side.all.any(
    side => field.alignment(side) >= min(record.machines.at(side).line_size, lock_alignment)
  )
}

// An order that's within the budget, in `max_moves` or fewer, if it finds one.
pub fn sweep_around_locks(record: Record, budget: Budget, take max_moves: Int) -> List<Field>? {
  cuts = best_cuts(record)
  groupings = cuts.map(cut => grouped_with_locks(cut.fields, record))
  spare = budget.spare_after(least_ends(record.fields, record.fixed))
  var best: List<Field>? = none
  for attempt in Attempt.all {
    if attempt.is_fallback and best is not none { break }
    for i, cut in cuts {
      weights = attempt.weights(cuts.size, groupings[i].groups.size, spare)
      order = sweep(record, cut, groupings[i], weights, budget, max_moves) else continue
      (best, max_moves) = (order, moved_ids(record.fields, order).size - 1)
    }
  }

  best
}

// Whole multiples of the record's alignment change no hole, but they do take room from locks. So
// all of a field's bytes count.
fn grouped_with_locks(fields: [Field], record: Record) -> Grouping {
  var grouping = grouped(fields, none)
  for i, field in fields {
    grouping.groups[grouping.group_of[i]].is_lock = is_lock(field, record)
  }

  grouping
}

// These numbers did best on drawn records. `spare` is the padding that the budget has room for,
// which can be most of a line, or nothing. So a machine's padding counts by its share of that, and
// all of it as about two moves. A lock in hand has to count too, or else lifting it would seem to
// close its hole for good. The cuts share the width.
fn Attempt.weights(self, cuts: Int, groups: Int, spare: Pair<Int>) -> Weights {
  Weights {
    per_edit: 256,
    per_unmatched: 192,
    per_lock_in_hand: 256 * @caution,
    per_byte: both(side => 1024 / (spare.at(side) + 4) + 1),
    width: @width / cuts * full_width_groups / max(groups, full_width_groups),
    narrowing: 1,
  }
}
