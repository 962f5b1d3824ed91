// Looks for a short patch that makes a long record as small as it's known to go. It sweeps down the
// free fields once. Each can stay or be lifted out, and one that would leave a hole can have others
// dropped in before it. There are too many such patches to try, so only the most promising go on
// from each field to the next, and the shortest may be missed.
//
// To put the busy fields first, it sweeps down those, and then down the others.
import ./budget { Budget }
import ./busy_first { tier_of }
import ./field { Field }
import ./layout { round_up }
import ./moves { moved_ids }
import ./pair { Pair, both }
import ./record { Record }
import ./search { ends_of }

// How many patches go on. Integers, pointers and their arrays make at most `usual_groups` groups.
// A patch's work grows as the square of the groups, so with more of them, fewer patches go on.
const max_width = 64
const usual_groups = 15

// Each cut between the tiers takes a sweep of its own, and more than this seldom saved a move.
const max_cuts = 3

// A move is a lift and a drop. Fields are in one group if they leave the same holes wherever they
// go. A drop only names a group, so it can come before the lift that supplies its field.
type Edit = lift(position: Int) | drop(group: Int, before: Int)

type Patch {
  edits: List<Edit> = [],
  // For each group, the lifts less the drops.
  in_hand: List<Int>,
  ends: Pair<Int>,
  // Where the last field would end, if there were no more holes.
  last_ends: Pair<Int>,
}

// The fields of one tier. Those in `lifted` have to move, since they're among another tier's.
data Run { lifted: List<Field> = [], others: List<Field> = [] }

type Sweep {
  budget: Budget,
  group_of: List<Int>,
  // A field of each group, and how many of that group the sweep has yet to pass in this run.
  examples: List<Field>,
  to_come: List<Int>,
}

// An order that's within the budget, if it finds one.
pub fn short_patch(record: Record, budget: Budget) -> List<Field>? {
  pinned = record.fields[..record.fixed]
  orders = best_cuts(record).filter_map(runs => swept(pinned, runs, budget))
  orders.min_by(order => moved_ids(record.fields, order).size)
}

// In any patch, the unmoved fields of the first tier all lie before some cut, and those of the
// second after it. This gives the two runs for each of the cuts that force the fewest moves. If the
// fields keep to their tiers already, there's one cut, which forces none.
fn best_cuts(record: Record) -> List<List<Run>> {
  free = record.fields[record.fixed..]
  tiers = free.map(field => tier_of(field, record.is_busy_first))
  var cuts = List<List<Run>>()
  for cut in 0..=free.size {
    // Moving such a cut along by one would spare that field, and force no other to move.
    if (cut > 0 and tiers[cut - 1] == 1) or (cut < free.size and tiers[cut] == 0) { continue }
    var runs = List.filled(2, Run {})
    for position, field in free {
      edit run = runs[tiers[position]]
      if (position < cut) == (tiers[position] == 0) {
        run.others.push(field)
      } else {
        run.lifted.push(field)
      }
    }

    cuts.push(runs)
  }

  cuts.sort_by(runs => runs.sum(run => run.lifted.size))
  cuts.truncate(max_cuts)
  cuts
}

fn swept(pinned: [Field], runs: [Run], budget: Budget) -> List<Field>? {
  free = runs.flat_map(run => run.lifted + run.others)
  var sweep = Sweep(free, budget)
  width = max_width * usual_groups.pow(2) / max(sweep.examples.size, usual_groups).pow(2)
  ends = ends_of(pinned)
  var patches: List<Patch> = [
    Patch {
      in_hand: List.filled(sweep.examples.size, 0),
      ends,
      last_ends: both(side => ends.at(side) + free.sum(field => field.bytes(side))),
    },
  ]

  var start = 0
  for run in runs {
    patches = sweep.go_through(run, start, patches, width)
    start += run.lifted.size + run.others.size
  }

  pinned + sweep.apply((try patches.min_by(patch => patch.edits.size)).edits, free)
}

fn Sweep.new(free: [Field], budget: Budget) -> Sweep {
  var groups = Map<Pair<(Int, Int)>, Int>(), group_of = List<Int>(), examples = List<Field>()
  for field in free {
    outline =
      both(side => (field.bytes(side) % budget.alignments.at(side), Int(field.alignment(side))))
    group_of.push(groups.get_or_insert(outline, examples.size))
    if groups.size > examples.size { examples.push(field) }
  }

  Sweep { budget, group_of, examples, to_come: List.filled(examples.size, 0) }
}

// The ways to place all of a run's fields, the first of which is at `start`.
fn Sweep.go_through(
  edit self,
  run: Run,
  start: Int,
  take patches: List<Patch>,
  width: Int,
) -> List<Patch> {
  first_other = start + run.lifted.size
  end = first_other + run.others.size
  for position in start..first_other {
    patches = patches.map(patch => lift(patch, position, @group_of[position]))
  }

  // Only this run's fields are to come, so no other's can be dropped in.
  for position in first_other..end { @to_come[@group_of[position]] += 1 }
  for position in first_other..end { patches = @pass(position, patches, width) }
  @finish(end, patches, width)
}

// The most promising ways to go on past one field.
fn Sweep.pass(edit self, position: Int, take patches: List<Patch>, width: Int) -> List<Patch> {
  group = @group_of[position]
  var passed = List<Patch>(), room = width

  // Each round drops one more field into the hole, and has room for half as many patches.
  while not patches.is_empty() {
    var filled = List<Patch>()
    for patch in take patches {
      stayed = @place(patch, group)
      if stayed?.last_ends != patch.last_ends { filled.append(@drops(patch, position)) }
      if stayed is some(kept) { passed.push(kept) }
      passed.push(lift(patch, position, group))
    }

    room /= 2
    patches = most_promising(filled, room)
  }

  @to_come[group] -= 1
  most_promising(passed, width)
}

// Drops the fields that are still in hand at the end of a run.
fn Sweep.finish(self, end: Int, take patches: List<Patch>, width: Int) -> List<Patch> {
  var finished = List<Patch>()
  while not patches.is_empty() {
    finished.append(patches.filter(patch => patch.in_hand.all(count => count == 0)))
    patches = most_promising(patches.flat_map(patch => @drops(patch, end)), width)
  }

  finished
}

// Puts a field of this group next, if there's one to be had and its hole is within the budget.
fn Sweep.place(self, patch: Patch, group: Int) -> Patch? {
  if patch.in_hand[group] + @to_come[group] == 0 { return none }
  field = @examples[group]
  starts = both(side => round_up(patch.ends.at(side), field.alignment(side)))
  last_ends = both(side => patch.last_ends.at(side) + starts.at(side) - patch.ends.at(side))
  if not @budget.allows(last_ends) { return none }
  Patch { ..patch, ends: both(side => starts.at(side) + field.bytes(side)), last_ends }
}

fn Sweep.drops(self, patch: Patch, before: Int) -> List<Patch> {
  var dropped = List<Patch>()
  for group in 0..@examples.size {
    var next = @place(patch, group) else continue
    next.edits.push(:drop(group, before))
    next.in_hand[group] -= 1
    dropped.push(next)
  }

  dropped
}

fn lift(take patch: Patch, position: Int, group: Int) -> Patch {
  patch.edits.push(:lift(position))
  patch.in_hand[group] += 1
  patch
}

// Of patches that have the same choices ahead of them, this keeps just the shortest.
fn most_promising(take patches: List<Patch>, width: Int) -> List<Patch> {
  patches.sort_by_int(patch => patch.penalty())
  var seen = Set<(List<Int>, Pair<Int>)>(), best = List<Patch>()
  for patch in take patches {
    if best.size == width { break }
    if seen.add((patch.in_hand, patch.last_ends)) { best.push(patch) }
  }

  best
}

// A move counts 16, and a byte of padding 1. One that's half made counts 12, since its other half
// may yet close a hole. These weights did best on drawn records.
fn Patch.penalty(self) -> Int {
  8 * @edits.size + 4 * @in_hand.sum(count => count.abs()) + @last_ends.left + @last_ends.right
}

// The free fields' new order. Those that are lifted from a group are dropped in the same order.
fn Sweep.apply(self, edits: [Edit], free: [Field]) -> List<Field> {
  var lifted = List.filled(@examples.size, List<Field>())
  for position, field in free {
    if edits.has(:lift(position)) { lifted[@group_of[position]].push(field) }
  }

  var order = List<Field>()
  for position in 0..=free.size {
    for change in edits {
      if change is :drop(group, before) and before == position {
        order.push(lifted[group].remove(0))
      }
    }

    if position < free.size and not edits.has(:lift(position)) { order.push(free[position]) }
  }

  order
}
