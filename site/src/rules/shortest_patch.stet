// With few free fields, this finds the very best of the smallest orders: the one with the fewest
// moves, and then the fewest straddles. It tries every order, but for those that start too badly.
import ./field { Alignment, Field }
import ./layout { lay_out, record_alignment, round_up }
import ./pair { Pair, both }
import ./record { Record }
import ./search { ends_after, ends_of }
import ./straddle_rates { straddles_per_million }

type Trial {
  free: List<Field>,
  alignments: Pair<Alignment>,
  limits: Pair<Int>,
  bytes: Int,
  // The fields that are placed so far, by their positions in `free`.
  order: List<Int> = [],
  // For each placed field, the most that could stay unmoved up to and including it. Else it's 0.
  runs: List<Int>,
  // The finished orders that leave the most fields unmoved, and how many that is.
  best: List<List<Int>> = [],
  most_unmoved: Int = 0,
}

// `bytes` is the least that the two sizes can add up to, with neither larger than it is now.
pub fn shortest_patch(record: Record, bytes: Int) -> List<Field> {
  (pinned, free) = (record.fields[..record.fixed], record.fields[record.fixed..])
  var trial = Trial {
    free,
    alignments: both(side => record_alignment(record.fields, side)),
    limits: both(side => lay_out(record.fields, side).size),
    bytes,
    runs: List.filled(free.size, 0),
  }

  trial.extend(ends_of(pinned), both(side => free.sum(field => field.bytes(side))))
  orders = trial.best.map(order => pinned + order.map(position => free[position]))
  orders.min_by(order => straddles_per_million(order, record.machines))
    else panic("no order is that small")
}

// Tries the ways to finish `order`, which ends at `ends` and has `unplaced` bytes of fields to
// come.
fn Trial.extend(edit self, ends: Pair<Int>, unplaced: Pair<Int>) {
  least = both(side => round_up(ends.at(side) + unplaced.at(side), @alignments.at(side)))
  if least.left > @limits.left or least.right > @limits.right { return }
  if least.left + least.right > @bytes { return }
  unmoved = unmoved_at_most(@runs)
  if unmoved < @most_unmoved { return }
  if @order.size == @free.size {
    if unmoved > @most_unmoved { @best.clear() }
    @most_unmoved = unmoved
    @best.push(@order)
    return
  }

  var longest_before = 0
  for next in 0..@free.size {
    longest_before = max(longest_before, @runs[next])
    if @runs[next] > 0 { continue }
    @runs[next] = longest_before + 1
    @order.push(next)
    still_unplaced = both(side => unplaced.at(side) - @free[next].bytes(side))
    @extend(ends_after(@free[next], ends), still_unplaced)
    _ = @order.pop()
    @runs[next] = 0
  }
}

// A run of unmoved fields can go on only with the unplaced ones that came after it.
fn unmoved_at_most(runs: [Int]) -> Int {
  var most = 0, unplaced_after = 0
  for run in reverse runs {
    if run == 0 { unplaced_after += 1 }
    most = max(most, run + unplaced_after)
  }

  most
}
