// Many orders are equally small. This looks among them for one that makes a shorter patch, or is
// kinder to the cache. It moves a field at a time, so it may miss the best.
import ./budget { Budget }
import ./busy_first { is_in_tiers }
import ./cache { straddlers }
import ./field { Field }
import ./layout { lay_out, record_alignment, round_up }
import ./measures { sizes_of, total }
import ./moves { moved_ids }
import ./pair { Side, both }
import ./record { Record, with_move }
import ./straddle_rates { straddles_per_million }

// How many fields may be laid out over all the trials, so that a long record doesn't stall the
// page.
const max_work = 60_000

// What matters most after bytes.
pub type Aim = few_moves | few_straddles

// Less is better, and the fields are in order of importance. `first` is what the aim counts, be it
// moves or straddles, and `second` is the other.
pub data Cost { bytes: Int, first: Int = 0, second: Int = 0 }
Cost is Ordered

pub type Candidate {
  pub readonly fields: List<Field>,
  pub readonly cost: Cost,
  aim: Aim,
  budget: Budget,
}

// If `start` is larger than the record's own order on a machine, and no move cures that, it's given
// back at the highest cost.
pub fn polish(record: Record, start: [Field], aim: Aim) -> Candidate {
  budget = Budget(record.fields)
  var best = Candidate { fields: start, cost: Cost { bytes: Int.max_value() }, aim, budget }
  best.consider(start, record)
  var work = 0
  loop {
    base = copy best
    for from in worth_moving(base.fields, record, aim) {
      sizes = both(side => sizes_after_moving(from, base.fields, side))
      for to in record.fixed..start.size {
        work += start.size
        if work > max_work { return tightened(best, record) }
        if sizes.left[to] + sizes.right[to] <= best.cost.bytes {
          best.consider(with_move(base.fields, from, to), record)
        }
      }
    }

    if best.cost == base.cost { return tightened(best, record) }
  }
}

// This makes just the moves that save bytes, of any free field, until none is left.
fn tightened(take best: Candidate, record: Record) -> Candidate {
  loop {
    bytes = best.cost.bytes
    for from in record.fixed..record.fields.size {
      base = copy best.fields
      sizes = both(side => sizes_after_moving(from, base, side))
      for to in record.fixed..base.size {
        if sizes.left[to] + sizes.right[to] < best.cost.bytes {
          best.consider(with_move(base, from, to), record)
        }
      }
    }

    if best.cost.bytes == bytes { return best }
  }
}

// The record's size for each position that one field could move to. This is much quicker than
// laying each order out, and only picks the moves to consider.
fn sizes_after_moving(from: Size, fields: [Field], side: Side) -> List<Int> {
  strictest = record_alignment(fields, side)
  var order = with_move(fields.map(field => (field.alignment(side), field.bytes(side))), from, 0)
  var sizes = List<Int>(), ends = List.filled(order.size, 0)
  for to in 0..order.size {
    if to > 0 { order.swap(to - 1, to) }
    for at in max(to - 1, 0)..order.size {
      (alignment, bytes) = order[at]
      end = round_up(if at == 0 { 0 } else { ends[at - 1] }, alignment) + bytes

      // Past the swap, once a field ends where it did before, so do all the rest.
      if at >= to and end == ends[at] { break }
      ends[at] = end
    }

    sizes.push(round_up(ends[order.size - 1], strictest))
  }

  sizes
}

// The positions of the fields to try moving.
fn worth_moving(fields: [Field], record: Record, aim: Aim) -> List<Int> {
  positions = List.filled_by(fields.size - record.fixed, i => record.fixed + i)
  if aim == :few_moves {
    // Moving any other field would lengthen the patch.
    moved = moved_ids(record.fields, fields)
    return positions.filter(position => moved.has(fields[position].id))
  }

  // A long record runs out of work before it has tried them all, so the straddlers come first.
  found =
    Side.all.flat_map(side => straddlers(fields, lay_out(fields, side), record.machines.at(side)))
  positions.sorted_by(position => not found.any(straddler => straddler.index == position))
}

// Takes this order instead, if it's better, keeps to the tiers, and no machine grows.
pub fn Candidate.consider(edit self, take fields: List<Field>, record: Record) {
  if not is_in_tiers(fields, record) { return }
  sizes = sizes_of(fields)
  if not @budget.allows(sizes) { return }
  (bytes, first) = (total(sizes), @aim.count(fields, record))
  if (bytes, first) > (@cost.bytes, @cost.first) { return }
  other: Aim = if @aim == :few_moves { :few_straddles } else { :few_moves }
  cost = Cost { bytes, first, second: other.count(fields, record) }
  if cost < @cost { (@fields, @cost) = (fields, cost) }
}

fn Aim.count(self, fields: [Field], record: Record) -> Int {
  match self {
    :few_moves => moved_ids(record.fields, fields).size
    :few_straddles => straddles_per_million(fields, record.machines)
  }
}
