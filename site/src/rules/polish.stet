// Many orders are equally small. This looks among them for one that's kinder to the cache, and then
// for one that makes a shorter patch. It moves a field at a time, so it may miss the best.
import ./cache { straddlers }
import ./field { Field }
import ./layout { lay_out, record_alignment, round_up }
import ./moves { moved_ids }
import ./pair { Pair, Side, both }
import ./record { Record, with_move }
import ./straddle_rates { straddles_per_million }

// How many fields may be laid out over all the trials, so that a long record doesn't stall the
// page.
const max_work = 60_000

// Less is better, and the fields are in order of importance.
pub data Cost { bytes: Int, straddles: Int, moves: Int }
Cost is Ordered

pub data Candidate { fields: List<Field>, cost: Cost }

// `start` has to be no larger than the record's own order on either machine.
pub fn polish(record: Record, start: [Field]) -> Candidate {
  limits = both(side => lay_out(record.fields, side).size)
  var best = Candidate { fields: start, cost: cost_of(record, start) }, work = 0
  loop {
    base = copy best
    for from in straddlers_first(base.fields, record) {
      sizes = both(side => sizes_after_moving(from, base.fields, side))
      for to in record.fixed..start.size {
        work += start.size
        if work > max_work { return tightened(best, record, limits) }
        if sizes.left[to] + sizes.right[to] <= best.cost.bytes {
          best.consider(with_move(base.fields, from, to), record, limits)
        }
      }
    }

    if best.cost == base.cost { return best }
  }
}

// Once the work has run out, this makes just the moves that save bytes, until none is left.
fn tightened(take best: Candidate, record: Record, limits: Pair<Int>) -> Candidate {
  loop {
    bytes = best.cost.bytes
    for from in record.fixed..record.fields.size {
      base = copy best.fields
      sizes = both(side => sizes_after_moving(from, base, side))
      for to in record.fixed..base.size {
        if sizes.left[to] + sizes.right[to] < best.cost.bytes {
          best.consider(with_move(base, from, to), record, limits)
        }
      }
    }

    if best.cost.bytes == bytes { return best }
  }
}

// The record's size for each position that one field could move to. This is much quicker than
// laying each order out, and only picks the moves to consider.
fn sizes_after_moving(from: Size, fields: [Field], side: Side) -> List<Int> {
  strictest = record_alignment(fields, side)
  var order = with_move(fields.map(field => (field.alignment(side), field.bytes(side))), from, 0)
  var sizes = List<Int>(), ends = List.filled(order.size, 0)
  for to in 0..order.size {
    if to > 0 { order.swap(to - 1, to) }
    for at in max(to - 1, 0)..order.size {
      (alignment, bytes) = order[at]
      end = round_up(if at == 0 { 0 } else { ends[at - 1] }, alignment) + bytes

      // Past the swap, once a field ends where it did before, so do all the rest.
      if at >= to and end == ends[at] { break }
      ends[at] = end
    }

    sizes.push(round_up(ends[order.size - 1], strictest))
  }

  sizes
}

// The free fields' positions. A long record runs out of work before it has tried moving them all.
fn straddlers_first(fields: [Field], record: Record) -> List<Int> {
  found =
    Side.all.flat_map(side => straddlers(fields, lay_out(fields, side), record.machines.at(side)))
  positions = List.filled_by(fields.size - record.fixed, i => record.fixed + i)
  positions.sorted_by(position => not found.any(straddler => straddler.index == position))
}

fn Candidate.consider(edit self, take fields: List<Field>, record: Record, limits: Pair<Int>) {
  sizes = both(side => lay_out(fields, side).size)
  if sizes.left > limits.left or sizes.right > limits.right { return }
  cost = cost_of(record, fields)
  if cost < @cost { self = Candidate { fields, cost } }
}

fn cost_of(record: Record, fields: [Field]) -> Cost {
  Cost {
    bytes: Side.all.sum(side => lay_out(fields, side).size),
    straddles: straddles_per_million(fields, record.machines),
    moves: moved_ids(record.fields, fields).size,
  }
}
