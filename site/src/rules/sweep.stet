// Looks for a short patch that makes a long record as small as it's known to go. It sweeps down the
// free fields once. Each can stay or be lifted out, and one that would leave a hole can have others
// dropped in before it. There are too many such patches to try, so only the most promising go on
// from each field to the next, and the shortest may be missed.
//
// small_holes.stet and locks.stet each say how to group the fields and what counts as promising.
import ./budget { Budget }
import ./cuts { Cut, Run }
import ./edits { Edit, Edits, Motion }
import ./field { Field }
import ./grouping { Group, Grouping }
import ./layout { round_up }
import ./measures { ends_of, least_ends }
import ./pair { Pair, both }
import ./record { Record }

// No penalty comes near this. In a page, Int.max_value() would be slow to compare with.
const no_cutoff = 1 << 29

// This folds a patch's two ends into one number. It's the first prime above the largest alignment,
// so one byte more on the left isn't mistaken for any one hole on the right.
const left_end_factor = 4099

// `width` patches go on from each field, and each round of drops before a field has room for
// `narrowing` times fewer. The rest add up to a patch's penalty.
pub data Weights {
  per_edit: Int,
  per_unmatched: Int,
  per_lock_in_hand: Int,
  per_byte: Pair<Int>,
  width: Int,
  narrowing: Int,
}

type Patch {
  edits: Edits = Edits(),
  // The sum of the marks of what's in hand, which is quick to compare. Should two sums agree by
  // chance, one patch goes untried.
  marks: Int = 0,
  locks_left: Int,
  ends: Pair<Int>,
  // Where the last field would end, if there were no more holes.
  last_ends: Pair<Int>,
  penalty: Int = 0,
}

type Sweep {
  budget: Budget,
  max_moves: Int,
  weights: Weights,
  groups: List<Group>,
  group_of: List<Int>,
  // For each group, how many of its fields the sweep has yet to pass in this run.
  to_come: List<Int>,
  lock_groups: List<Int>,
  // No two locks can start closer together than this.
  lock_spacing: Pair<Int>,
  // A patch with this penalty is no better than those that are already going on.
  cutoff: Int = no_cutoff,
}

// An order that's within the budget, in `max_moves` or fewer, if it finds one. `grouping` is of the
// cut's fields.
pub fn sweep(
  record: Record,
  cut: Cut,
  grouping: Grouping,
  weights: Weights,
  budget: Budget,
  max_moves: Int,
) -> List<Field>? {
  (pinned, groups) = (record.fields[..record.fixed], grouping.groups)
  locks = grouping.group_of.filter(i => groups[i].is_lock)
  var state = Sweep {
    budget,
    max_moves,
    weights,
    groups,
    group_of: grouping.group_of,
    to_come: List.filled(groups.size, 0),
    lock_groups: List.filled_by(groups.size, i => i).filter(i => groups[i].is_lock),
    lock_spacing: both(side => locks.map(i => Int(groups[i].alignments.at(side))).min() else 1),
  }

  last_ends = least_ends(record.fields, record.fixed)
  var patches: List<Patch> = [Patch { locks_left: locks.size, ends: ends_of(pinned), last_ends }]
  var start = 0
  for run in cut.runs {
    patches = state.go_through(run, start, patches)
    start += run.lifted + run.others
  }

  pinned + (try patches.min_by(patch => patch.edits.size)).edits.applied_to(cut.fields)
}

// The ways to place all of a run's fields, the first of which is at `start`.
fn Sweep.go_through(edit self, run: Run, start: Int, take patches: List<Patch>) -> List<Patch> {
  first_other = start + run.lifted
  end = first_other + run.others
  for position in start..first_other {
    patches =
      patches.filter_map(patch => @lift(patch, position, patch.edits.in_hand(@group_of[position])))
  }

  // Only this run's fields are to come, so no other's can be dropped in.
  for position in first_other..end { @to_come[@group_of[position]] += 1 }
  for position in first_other..end { patches = @pass(position, patches) }
  @finish(end, patches)
}

// The most promising ways to go on past one field.
fn Sweep.pass(edit self, position: Int, take patches: List<Patch>) -> List<Patch> {
  group = @group_of[position]
  var passed = List<Patch>(), room = @weights.width

  // Each round drops one more field in before it.
  while not patches.is_empty() {
    // Any field may go in before one that leaves a hole, or at the end of the line before a lock.
    var has_room = List<Bool>()
    for patch in patches {
      in_hand = patch.edits.in_hand(group)
      stayed = @place(patch, group, in_hand)
      has_room.push(stayed?.last_ends != patch.last_ends or @groups[group].is_lock)
      if stayed is some(kept) and kept.penalty < @cutoff { passed.push(kept) }
      if @lift(patch, position, in_hand) is some(lifted) { passed.push(lifted) }
    }

    passed = most_promising(passed, @weights.width)
    if passed.size == @weights.width { @cutoff = passed[passed.size - 1].penalty }

    var filled = List<Patch>()
    for i, patch in patches {
      if has_room[i] {
        @drop_any(patch, position, edit filled)
      } else {
        @drop_locks(patch, position, edit filled)
      }
    }

    room /= @weights.narrowing
    patches = most_promising(filled, room)
  }

  @to_come[group] -= 1
  @cutoff = no_cutoff
  passed
}

// Drops the fields that are still in hand at the end of a run.
fn Sweep.finish(self, end: Int, take patches: List<Patch>) -> List<Patch> {
  var finished = List<Patch>()
  while not patches.is_empty() {
    finished.append(patches.filter(patch => patch.edits.unmatched == 0))
    var filled = List<Patch>()
    for patch in patches { @drop_any(patch, end, edit filled) }
    patches = most_promising(filled, @weights.width)
  }

  finished
}

// Puts a field of this group next, if there's one to be had and its hole is within the budget. The
// locks that are left must still get a line each.
fn Sweep.place(self, patch: Patch, index: Int, in_hand: Int) -> Patch? {
  group = @groups[index]
  if in_hand + @to_come[index] == 0 { return none }
  left = round_up(patch.ends.left, group.alignments.left) - patch.ends.left
  right = round_up(patch.ends.right, group.alignments.right) - patch.ends.right
  last_ends = Pair { left: patch.last_ends.left + left, right: patch.last_ends.right + right }
  ends = Pair {
    left: patch.ends.left + left + group.bytes.left,
    right: patch.ends.right + right + group.bytes.right,
  }

  locks_left = patch.locks_left - Int(group.is_lock)
  if left + right > 0 and not @budget.allows(last_ends) { return none }
  if locks_left > 0 and not @budget.allows(Pair {
    left: ends.left + locks_left * @lock_spacing.left,
    right: ends.right + locks_left * @lock_spacing.right,
  }) {
    return none
  }

  penalty = patch.penalty + left * @weights.per_byte.left + right * @weights.per_byte.right
  Patch { ..patch, locks_left, ends, last_ends, penalty }
}

fn Sweep.lift(self, patch: Patch, position: Int, in_hand: Int) -> Patch? {
  group = @group_of[position]
  cost = try @cost_of(:lift, group, patch, in_hand)
  @edited(patch, Edit { motion: :lift, group, position }, in_hand, cost)
}

fn Sweep.drop_any(self, patch: Patch, position: Int, edit filled: List<Patch>) {
  for group, in_hand in patch.edits.all_in_hand(@groups.size) {
    if @dropped(patch, group, position, in_hand) is some(next) { filled.push(next) }
  }
}

// A lock needs no hole, and may go in wherever a line is nearly full.
fn Sweep.drop_locks(self, patch: Patch, position: Int, edit filled: List<Patch>) {
  for group in @lock_groups {
    if @dropped(patch, group, position, patch.edits.in_hand(group)) is some(next) {
      filled.push(next)
    }
  }
}

fn Sweep.dropped(self, patch: Patch, group: Int, position: Int, in_hand: Int) -> Patch? {
  cost = try @cost_of(:drop, group, patch, in_hand)
  placed = try @place(patch, group, in_hand)
  if placed.penalty + cost >= @cutoff { return none }
  @edited(placed, Edit { motion: :drop, group, position }, in_hand, cost)
}

// What an edit adds to the penalty. It's none if the patch couldn't go on after it.
fn Sweep.cost_of(self, motion: Motion, group: Int, patch: Patch, in_hand: Int) -> Int? {
  unmatched = motion.unmatched_by(in_hand)
  if unmatched > 0 and patch.edits.moves() >= @max_moves { return none }
  var cost = @weights.per_edit + unmatched * @weights.per_unmatched
  if @groups[group].is_lock { cost += motion.step * @weights.per_lock_in_hand }
  if patch.penalty + cost < @cutoff { cost } else { none }
}

fn Sweep.edited(self, patch: Patch, change: Edit, in_hand: Int, cost: Int) -> Patch {
  Patch {
    ..patch,
    edits: patch.edits.plus(change, in_hand),
    marks: patch.marks + change.motion.step * @groups[change.group].mark,
    penalty: patch.penalty + cost,
  }
}

// Of patches that have the same choices ahead of them, this keeps just the shortest.
fn most_promising(take patches: List<Patch>, width: Int) -> List<Patch> {
  patches.sort_by_int(patch => patch.penalty)
  var seen = Set<Int>(), best = List<Patch>()
  for patch in take patches {
    if best.size == width { break }
    if seen.add(patch.marks + left_end_factor * patch.last_ends.left + patch.last_ends.right) {
      best.push(patch)
    }
  }

  best
}
