// A patch, as the sweep builds it up. A move is a lift and a drop. A drop only names a group of
// fields, so it can come before the lift that supplies its field.
import ./field { Field }

// A field is lifted from its position, or dropped in before the one that's there. `step` is what
// that does to the number in hand.
pub table Motion | step: Int {
  lift           | 1
  drop           | -1
}

pub data Edit { motion: Motion, group: Int, position: Int }

// Patches share their earlier edits, so that trying another copies nothing.
type Link { change: Edit, earlier: Frozen<Link>? }

pub type Edits {
  latest: Frozen<Link>? = none,
  pub readonly size: Int = 0,
  // The lifts that still need a drop, and the drops that still need a lift.
  pub readonly unmatched: Int = 0,
}

pub fn Edits.new() -> Edits { Edits {} }

// `in_hand` is that of the edit's group.
pub fn Edits.plus(self, change: Edit, in_hand: Int) -> Edits {
  Edits {
    latest: Frozen.of(Link { change, earlier: @latest }),
    size: @size + 1,
    unmatched: @unmatched + change.motion.unmatched_by(in_hand),
  }
}

// This is 1 if the motion starts a move, and -1 if it completes one.
pub fn Motion.unmatched_by(self, in_hand: Int) -> Int {
  completes = if self == :lift { in_hand < 0 } else { in_hand > 0 }
  if completes { -1 } else { 1 }
}

// Counting those that are half made.
pub fn Edits.moves(self) -> Int { (@size + @unmatched) / 2 }

// A group's lifts less its drops.
pub fn Edits.in_hand(self, group: Int) -> Int {
  var count = 0
  @latest_first(change => if change.group == group { count += change.motion.step })
  count
}

pub fn Edits.all_in_hand(self, groups: Int) -> List<Int> {
  var counts = List.filled(groups, 0)
  @latest_first(change => counts[change.group] += change.motion.step)
  counts
}

fn Edits.latest_first(self, visit: fn(Edit)) {
  var next = @latest
  while next is some(link) {
    visit(link.change)
    next = link.earlier
  }
}

// The fields' new order. Those that are lifted from a group are dropped in the same order.
pub fn Edits.applied_to(self, fields: [Field]) -> List<Field> {
  var lifts = List<Edit>(), drops = List<Edit>()
  @latest_first(change => if change.motion == :lift {
    lifts.insert(0, change)
  } else {
    drops.insert(0, change)
  })

  var order = List<Field>(), unused = copy lifts
  for position in 0..=fields.size {
    for drop in drops {
      if drop.position != position { continue }
      at = unused.find_where(lift => lift.group == drop.group) else panic("nothing was lifted")
      order.push(fields[unused.remove(at).position])
    }

    if position < fields.size and not lifts.any(lift => lift.position == position) {
      order.push(fields[position])
    }
  }

  order
}
