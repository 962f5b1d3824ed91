// Of the orders that are within a budget, this finds the one with the fewest moves, and then the
// fewest straddles. It tries every order of one move, then of two, and so on, so it's for few
// fields.
import ./budget { Budget }
import ./busy_first { tier_of }
import ./field { Field }
import ./measures { bytes_of, ends_after, ends_of }
import ./pair { Pair, both }
import ./record { Record }
import ./straddle_rates { straddles_per_million }

type Trial {
  free: List<Field>,
  tiers: List<Int>,
  // The tier that each place in the order has to be filled from.
  tiers_by_place: List<Int>,
  budget: Budget,
  steps_left: Int,
  max_moves: Int = 0,
  // The fields that are placed so far, by their positions in `free`.
  order: List<Int> = [],
  // For each placed field, the most that could stay unmoved up to and including it. Else it's 0.
  runs: List<Int>,
  finished: List<List<Int>> = [],
}

// This is none if the steps run out, or if no order is within the budget.
pub fn shortest_patch(record: Record, budget: Budget, max_steps: Int) -> List<Field>? {
  (pinned, free) = (record.fields[..record.fixed], record.fields[record.fixed..])
  tiers = free.map(field => tier_of(field, record.is_busy_first))
  var trial = Trial {
    free,
    tiers,
    tiers_by_place: tiers.sorted(),
    budget,
    steps_left: max_steps,
    runs: List.filled(free.size, 0),
  }

  while trial.finished.is_empty() and trial.max_moves < free.size {
    trial.extend(ends_of(pinned), bytes_of(free))
    if trial.steps_left < 0 { return none }
    trial.max_moves += 1
  }

  orders = trial.finished.map(order => pinned + order.map(position => free[position]))
  orders.min_by(order => straddles_per_million(order, record.machines))
}

// Tries the ways to finish `order`, which ends at `ends` and has `unplaced` bytes of fields to
// come.
fn Trial.extend(edit self, ends: Pair<Int>, unplaced: Pair<Int>) {
  if not @budget.allows(both(side => ends.at(side) + unplaced.at(side))) { return }
  if @order.size == @free.size {
    @finished.push(@order)
    return
  }

  @steps_left -= 1
  if @steps_left < 0 { return }

  var longest_before = 0
  for next in 0..@free.size {
    longest_before = max(longest_before, @runs[next])
    if @runs[next] > 0 or @tiers[next] != @tiers_by_place[@order.size] { continue }
    @runs[next] = longest_before + 1
    @order.push(next)
    if moves_at_least(@runs) <= @max_moves {
      still_unplaced = both(side => unplaced.at(side) - @free[next].bytes(side))
      @extend(ends_after(@free[next], ends), still_unplaced)
    }

    _ = @order.pop()
    @runs[next] = 0
  }
}

// A run of unmoved fields can go on only with the unplaced ones that came after it.
fn moves_at_least(runs: [Int]) -> Int {
  var unmoved = 0, unplaced_after = 0
  for run in reverse runs {
    if run == 0 { unplaced_after += 1 }
    unmoved = max(unmoved, run + unplaced_after)
  }

  runs.size - unmoved
}
