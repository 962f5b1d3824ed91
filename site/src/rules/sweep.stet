// Looks for a short patch that makes a long record as small as it's known to go. It sweeps down the
// free fields once. Each can stay or be lifted out, and one that would leave a hole can have others
// dropped in before it. There are too many such patches to try, so only the most promising go on
// from each field to the next, and the shortest may be missed.
//
// Around a lock, which is a field that starts a cache line, the holes are larger, and any field's
// bytes can help to close one. That takes wider sweeps, with other weights.
//
// To put the busy fields first, it sweeps down those, and then down the others.
import ./budget { Budget }
import ./busy_first { tier_of }
import ./edits { Edit, Edits, Motion }
import ./field { Alignment, Field }
import ./layout { record_alignment, round_up }
import ./measures { ends_of }
import ./moves { moved_ids }
import ./pair { Pair, Side, both }
import ./record { Record }
import ./sweep_weights { Manner, Weights, usual_groups }

// Each cut between the tiers takes a sweep of its own, and more than this seldom saved a move.
const max_cuts = 3

// With more free locks than this, a sweep around them seldom gets to the end.
const max_locks = 3

// The width and caution of each sweep around locks. Few patches end each line well, so it takes a
// wide one to find the shortest, and that's far quicker once a narrow one has set a number to beat.
// The rest are only for when both fail, as they can by leaving the locks until too late.
const lock_sweeps: [(Int, Int)] = [(32, 2), (200, 2), (200, 5), (600, 8)]

// No penalty comes near this. In a page, Int.max_value() would be slow to compare with.
const no_cutoff = 1 << 29

// Fields are in one group if they leave the same holes wherever they go. `to_come` is how many the
// sweep has yet to pass in this run, and `mark` is a scrambled number that stands for the group.
data Group {
  bytes: Pair<Int>,
  alignments: Pair<Alignment>,
  mark: Int,
  is_lock: Bool = false,
  to_come: Int = 0,
}

type Patch {
  edits: Edits = Edits(),
  // The sum of the marks of what's in hand, which is quick to compare. Should two sums agree by
  // chance, one patch goes untried.
  marks: Int = 0,
  locks_left: Int,
  ends: Pair<Int>,
  // Where the last field would end, if there were no more holes.
  last_ends: Pair<Int>,
  penalty: Int = 0,
}

// The fields of one tier. Those in `lifted` have to move, since they're among another tier's.
data Run { lifted: List<Field> = [], others: List<Field> = [] }

type Sweep {
  budget: Budget,
  max_moves: Int,
  weights: Weights,
  groups: List<Group>,
  group_of: List<Int>,
  lock_groups: List<Int>,
  // No two locks can start closer together than this.
  lock_spacing: Pair<Int>,
  // A patch with this penalty is no better than those that are already going on.
  cutoff: Int = no_cutoff,
}

// An order that's within the budget, if it finds one.
pub fn short_patch(record: Record, budget: Budget) -> List<Field>? {
  orders = best_cuts(record)
    .filter_map(runs => swept(record, runs, budget, :small_holes, record.fields.size))
  orders.min_by(order => moved_ids(record.fields, order).size)
}

// The same, in `max_moves` or fewer, for usual fields with a few locks. Any other record would take
// too long, and gets none.
pub fn short_patch_around_locks(
  record: Record,
  budget: Budget,
  take max_moves: Int,
) -> List<Field>? {
  if not is_usual_but_for_locks(record) { return none }
  cuts = best_cuts(record)
  var best: List<Field>? = none
  for i, (width, caution) in lock_sweeps {
    if i >= 2 and best is not none { break }
    for runs in cuts {
      manner = Manner.around_locks(width / cuts.size, caution)
      order = swept(record, runs, budget, manner, max_moves) else continue
      (best, max_moves) = (order, moved_ids(record.fields, order).size - 1)
    }
  }

  best
}

fn is_usual_but_for_locks(record: Record) -> Bool {
  free = record.fields[record.fixed..]
  others = free.filter(field => not is_lock(field, record))
  record.fields.any(field => is_lock(field, record))
    and free.size - others.size <= max_locks
    and grouped(others, both(side => record_alignment(others, side))).0.size <= usual_groups
}

// Whether a field starts a cache line, or did before a machine's lines were made longer.
fn is_lock(field: Field, record: Record) -> Bool {
  Side.all.any(side => field.alignment(side) >= min(record.machines.at(side).line_size, 32))
}

// In any patch, the unmoved fields of the first tier all lie before some cut, and those of the
// second after it. This gives the two runs for each of the cuts that force the fewest moves. If the
// fields keep to their tiers already, there's one cut, which forces none.
fn best_cuts(record: Record) -> List<List<Run>> {
  free = record.fields[record.fixed..]
  tiers = free.map(field => tier_of(field, record.is_busy_first))
  var cuts = List<List<Run>>()
  for cut in 0..=free.size {
    // Moving such a cut along by one would spare that field, and force no other to move.
    if (cut > 0 and tiers[cut - 1] == 1) or (cut < free.size and tiers[cut] == 0) { continue }
    var runs = List.filled(2, Run {})
    for position, field in free {
      edit run = runs[tiers[position]]
      if (position < cut) == (tiers[position] == 0) {
        run.others.push(field)
      } else {
        run.lifted.push(field)
      }
    }

    cuts.push(runs)
  }

  cuts.sort_by(runs => runs.sum(run => run.lifted.size))
  cuts.truncate(max_cuts)
  cuts
}

fn swept(
  record: Record,
  runs: [Run],
  budget: Budget,
  manner: Manner,
  max_moves: Int,
) -> List<Field>? {
  (pinned, free) = (record.fields[..record.fixed], runs.flat_map(run => run.lifted + run.others))

  // Whole multiples of the record's alignment change no hole, but they do take room from locks.
  minds_locks = manner != :small_holes
  var (groups, group_of) = grouped(free, if minds_locks { none } else { budget.alignments })
  var locks = List<Field>()
  for i, field in free {
    if not minds_locks or not is_lock(field, record) { continue }
    groups[group_of[i]].is_lock = true
    locks.push(field)
  }

  ends = ends_of(pinned)
  last_ends = both(side => ends.at(side) + free.sum(field => field.bytes(side)))
  var sweep = Sweep {
    budget,
    max_moves,
    weights: manner.weights(groups.size, budget.spare_after(last_ends)),
    groups,
    group_of,
    lock_groups: List.filled_by(groups.size, i => i).filter(i => groups[i].is_lock),
    lock_spacing: both(side => locks.map(lock => Int(lock.alignment(side))).min() else 1),
  }

  var patches: List<Patch> = [Patch { locks_left: locks.size, ends, last_ends }], start = 0
  for run in runs {
    patches = sweep.go_through(run, start, patches)
    start += run.lifted.size + run.others.size
  }

  pinned + (try patches.min_by(patch => patch.edits.size)).edits.applied_to(free)
}

// The groups, and which of them each field is in. Bytes count modulo any `periods`.
fn grouped(fields: [Field], periods: Pair<Alignment>?) -> (List<Group>, List<Int>) {
  var groups = Map<(Pair<Int>, Pair<Alignment>), Group>(), group_of = List<Int>(), mark = 1
  for field in fields {
    bytes = both(side => if periods is some(period) {
      field.bytes(side) % period.at(side)
    } else {
      field.bytes(side)
    })

    alignments = both(side => field.alignment(side))
    mark = mark * 22_925_485 % 67_108_859
    group_of.push(groups.position_or_insert((bytes, alignments), Group { bytes, alignments, mark }))
  }

  (groups.values(), group_of)
}

// The ways to place all of a run's fields, the first of which is at `start`.
fn Sweep.go_through(edit self, run: Run, start: Int, take patches: List<Patch>) -> List<Patch> {
  first_other = start + run.lifted.size
  end = first_other + run.others.size
  for position in start..first_other {
    patches =
      patches.filter_map(patch => @lift(patch, position, patch.edits.in_hand(@group_of[position])))
  }

  // Only this run's fields are to come, so no other's can be dropped in.
  for position in first_other..end { @groups[@group_of[position]].to_come += 1 }
  for position in first_other..end { patches = @pass(position, patches) }
  @finish(end, patches)
}

// The most promising ways to go on past one field.
fn Sweep.pass(edit self, position: Int, take patches: List<Patch>) -> List<Patch> {
  group = @group_of[position]
  var passed = List<Patch>(), room = @weights.width

  // Each round drops one more field in before it.
  while not patches.is_empty() {
    // Any field may go in before one that leaves a hole, or at the end of the line before a lock.
    var has_room = List<Bool>()
    for patch in patches {
      in_hand = patch.edits.in_hand(group)
      stayed = @place(patch, group, in_hand)
      has_room.push(stayed?.last_ends != patch.last_ends or @groups[group].is_lock)
      if stayed is some(kept) and kept.penalty < @cutoff { passed.push(kept) }
      if @lift(patch, position, in_hand) is some(lifted) { passed.push(lifted) }
    }

    passed = most_promising(passed, @weights.width)
    if passed.size == @weights.width { @cutoff = passed[passed.size - 1].penalty }

    var filled = List<Patch>()
    for i, patch in patches {
      if has_room[i] {
        @drop_any(patch, position, edit filled)
      } else {
        @drop_locks(patch, position, edit filled)
      }
    }

    room /= @weights.narrowing
    patches = most_promising(filled, room)
  }

  @groups[group].to_come -= 1
  @cutoff = no_cutoff
  passed
}

// Drops the fields that are still in hand at the end of a run.
fn Sweep.finish(self, end: Int, take patches: List<Patch>) -> List<Patch> {
  var finished = List<Patch>()
  while not patches.is_empty() {
    finished.append(patches.filter(patch => patch.edits.unmatched == 0))
    var filled = List<Patch>()
    for patch in patches { @drop_any(patch, end, edit filled) }
    patches = most_promising(filled, @weights.width)
  }

  finished
}

// Puts a field of this group next, if there's one to be had and its hole is within the budget. The
// locks that are left must still get a line each.
fn Sweep.place(self, patch: Patch, index: Int, in_hand: Int) -> Patch? {
  group = @groups[index]
  if in_hand + group.to_come == 0 { return none }
  left = round_up(patch.ends.left, group.alignments.left) - patch.ends.left
  right = round_up(patch.ends.right, group.alignments.right) - patch.ends.right
  last_ends = Pair { left: patch.last_ends.left + left, right: patch.last_ends.right + right }
  ends = Pair {
    left: patch.ends.left + left + group.bytes.left,
    right: patch.ends.right + right + group.bytes.right,
  }

  locks_left = patch.locks_left - Int(group.is_lock)
  if left + right > 0 and not @budget.allows(last_ends) { return none }
  if locks_left > 0 and not @budget.allows(Pair {
    left: ends.left + locks_left * @lock_spacing.left,
    right: ends.right + locks_left * @lock_spacing.right,
  }) {
    return none
  }

  penalty = patch.penalty + left * @weights.per_byte.left + right * @weights.per_byte.right
  Patch { ..patch, locks_left, ends, last_ends, penalty }
}

fn Sweep.lift(self, patch: Patch, position: Int, in_hand: Int) -> Patch? {
  group = @group_of[position]
  cost = try @cost_of(:lift, group, patch, in_hand)
  @edited(patch, Edit { motion: :lift, group, position }, in_hand, cost)
}

fn Sweep.drop_any(self, patch: Patch, position: Int, edit filled: List<Patch>) {
  for group, in_hand in patch.edits.all_in_hand(@groups.size) {
    if @dropped(patch, group, position, in_hand) is some(next) { filled.push(next) }
  }
}

// A lock needs no hole, and may go in wherever a line is nearly full.
fn Sweep.drop_locks(self, patch: Patch, position: Int, edit filled: List<Patch>) {
  for group in @lock_groups {
    if @dropped(patch, group, position, patch.edits.in_hand(group)) is some(next) {
      filled.push(next)
    }
  }
}

fn Sweep.dropped(self, patch: Patch, group: Int, position: Int, in_hand: Int) -> Patch? {
  cost = try @cost_of(:drop, group, patch, in_hand)
  placed = try @place(patch, group, in_hand)
  if placed.penalty + cost >= @cutoff { return none }
  @edited(placed, Edit { motion: :drop, group, position }, in_hand, cost)
}

// What an edit adds to the penalty. It's none if the patch couldn't go on after it.
fn Sweep.cost_of(self, motion: Motion, group: Int, patch: Patch, in_hand: Int) -> Int? {
  unmatched = motion.unmatched_by(in_hand)
  if unmatched > 0 and patch.edits.moves() >= @max_moves { return none }
  var cost = @weights.per_edit + unmatched * @weights.per_unmatched
  if @groups[group].is_lock { cost += motion.step * @weights.per_lock_in_hand }
  if patch.penalty + cost < @cutoff { cost } else { none }
}

fn Sweep.edited(self, patch: Patch, change: Edit, in_hand: Int, cost: Int) -> Patch {
  Patch {
    ..patch,
    edits: patch.edits.plus(change, in_hand),
    marks: patch.marks + change.motion.step * @groups[change.group].mark,
    penalty: patch.penalty + cost,
  }
}

// Of patches that have the same choices ahead of them, this keeps just the shortest.
fn most_promising(take patches: List<Patch>, width: Int) -> List<Patch> {
  patches.sort_by_int(patch => patch.penalty)
  var seen = Set<Int>(), best = List<Patch>()
  for patch in take patches {
    if best.size == width { break }
    if seen.add(patch.marks + 4099 * patch.last_ends.left + patch.last_ends.right) {
      best.push(patch)
    }
  }

  best
}
