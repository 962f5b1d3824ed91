// Suggests a tighter order. The searches only propose one, and a small proved check decides.
import ./budget { Budget }
import ./busy_first { has_busy_first, in_tiers, is_in_tiers }
import ./field { Field }
import ./layout { lay_out }
import ./locks { is_usual_but_for_locks, sweep_around_locks }
import ./moves { moved_ids }
import ./pair { Side }
import ./polish { polish }
import ./record { Record }
import ./search { smallest_order }
import ./shortest_patch { shortest_patch }
import ./small_holes { sweep_small_holes }

// `is_smallest` says that no order saves more bytes in all, without growing on one machine. With
// the box ticked, only orders with the busy fields first count. So if `fields` doesn't have them
// first, it says that every such order grows.
pub data Suggestion { fields: List<Field>, is_smallest: Bool }

// Gives the record's own order if it finds none that's better.
pub fn suggest(record: Record) -> Suggestion {
  // It leaves the fixed leading fields alone, and is never larger on either machine.
  claim result.fields.size == record.fields.size
  claim every i in 0..record.fixed { result.fields[i] == record.fields[i] }
  claim every side: Side {
    lay_out(result.fields, side).size <= lay_out(record.fields, side).size
  }

  // Taking it never loses, repeats or alters a field.
  claim is_permutation(result.fields, record.fields)

  // With the box clear, it's as tight as the usual advice, which is to sort by alignment, unless
  // that grows a machine.
  claim every side: Side {
    record.is_busy_first or is_as_tight(result.fields, strictest_first(record, side), record)
  }

  // With it ticked, any order that's offered has the busy fields first.
  claim if record.is_busy_first and result.fields != record.fields {
    has_busy_first(result.fields, record.fixed)
  }

  // And they aren't left scattered if just moving them up would grow neither machine.
  claim if record.is_busy_first and is_never_larger(in_tiers(record.fields, record), record) {
    has_busy_first(result.fields, record.fixed)
  }

  vetted(propose(record), record)
}

spec fn is_as_tight(order: [Field], rival: [Field], record: Record) -> Bool {
  lay_out(rival, :left).size > lay_out(record.fields, :left).size
    or lay_out(rival, :right).size > lay_out(record.fields, :right).size
    or lay_out(order, :left).size + lay_out(order, :right).size
      <= lay_out(rival, :left).size + lay_out(rival, :right).size
}

// Falls back on the record's own order, or a sorted one, if the proposal is wrong or loose.
fn vetted(proposal: Suggestion, record: Record) -> Suggestion {
  var best = Suggestion { fields: record.fields, is_smallest: false }
  if keeps_the_rules(proposal.fields, record) { best = proposal }
  best.yield_to(in_tiers(record.fields, record), record)
  best.yield_to(usual_advice(record, :left), record)
  best.yield_to(usual_advice(record, :right), record)
  best
}

fn Suggestion.yield_to(edit self, rival: [Field], record: Record) {
  if is_never_larger(rival, record) and is_gain(rival, @fields, record) {
    self = Suggestion { fields: rival, is_smallest: false }
  }
}

// Whether an order that keeps to the tiers saves bytes over `other`, or puts the busy fields first.
fn is_gain(order: [Field], other: [Field], record: Record) -> Bool {
  both_sizes(order) < both_sizes(other) or not is_in_tiers(other, record)
}

// Sorts by alignment, within each tier.
fn usual_advice(record: Record, side: Side) -> List<Field> {
  sorted = strictest_first(record, side)
  if record.is_busy_first { in_tiers(sorted, record) } else { sorted }
}

// The fixed fields, and then the others by falling alignment on one machine.
fn strictest_first(record: Record, side: Side) -> List<Field> {
  claim result.size == record.fields.size and is_permutation(result, record.fields)
  claim every i in 0..record.fixed { result[i] == record.fields[i] }
  claim every i in record.fixed + 1..result.size {
    result[i - 1].alignment(side) >= result[i].alignment(side)
  }

  record.fields[..record.fixed]
    + record.fields[record.fixed..].sorted_by(field => -field.alignment(side))
}

// With up to eight free fields, the searches run to their end, so the choice is exact. With up to
// sixteen, it's worth trying for that.
const exact_fields = 8
const few_fields = 16

fn propose(record: Record) -> Suggestion {
  is_exact = record.fields.size - record.fixed <= exact_fields
  found = if is_exact {
    smallest_order(
      record.fields,
      record.fixed,
      max_steps: Int.max_value(),
      is_busy_first: record.is_busy_first,
    )
  } else {
    smallest_order(record.fields, record.fixed, is_busy_first: record.is_busy_first)
  }

  // Where the search was cut short, the polish may save more bytes, and those come first.
  needs_polish = not found.is_smallest or found.fields == record.fields
  var order = if needs_polish { polished(record, found.fields) } else { found.fields }
  if not is_never_larger(order, record) {
    // No way was found to put the busy fields first without growing.
    order = record.fields
  } else if is_gain(order, record.fields, record) {
    order = shortened(record, order, found.is_smallest)
  }

  Suggestion { fields: order, is_smallest: found.is_smallest }
}

// An order that's at least as small as `tight`, in as few moves as can be found.
fn shortened(record: Record, tight: [Field], is_smallest: Bool) -> List<Field> {
  budget = Budget(record.fields).at_most(both_sizes(tight))
  free = record.fields.size - record.fixed
  max_steps = if free <= exact_fields { Int.max_value() } else { 10_000 }
  if free <= few_fields and shortest_patch(record, budget, max_steps) is some(exact) {
    return exact
  }

  if is_smallest {
    return shortened_around_locks(record, tight) else with_small_holes_closed(record, tight)
  }

  // Closing the small holes may save bytes that the search missed, and those come first.
  closed = with_small_holes_closed(record, tight)
  shortened_around_locks(record, closed) else closed
}

// An order that's as small as `rival`, in fewer moves.
fn shortened_around_locks(record: Record, rival: [Field]) -> List<Field>? {
  if not is_usual_but_for_locks(record) { return none }
  moves = moved_ids(record.fields, rival).size
  swept =
    try sweep_around_locks(record, Budget(record.fields).at_most(both_sizes(rival)), moves - 1)
  polish(record, swept, :few_moves).fields
}

// The sweep for small holes can fail around a lock. So it has two rivals: `tight`, and the record's
// own order after each single move that saves bytes.
fn with_small_holes_closed(record: Record, tight: [Field]) -> List<Field> {
  budget = Budget(record.fields).at_most(both_sizes(tight))
  var best = polish(record, in_tiers(record.fields, record), :few_moves)
  best.consider(tight, record)
  if sweep_small_holes(record, budget) is some(swept) { best.consider(swept, record) }
  polish(record, best.fields, :few_moves).fields
}

// The better of the record's own order and the search's, once each is polished for fewer straddles.
fn polished(record: Record, found: [Field]) -> List<Field> {
  own = polish(record, in_tiers(record.fields, record), :few_straddles)
  if found == record.fields { return own.fields }

  // A few moves from the present order often do as well as the search's thorough shuffle.
  shuffled = polish(record, found, :few_straddles)
  if shuffled.cost < own.cost { shuffled.fields } else { own.fields }
}

fn keeps_the_rules(order: [Field], record: Record) -> Bool {
  has_same_fields(order, record.fields)
    and order[..record.fixed] == record.fields[..record.fixed]
    and is_never_larger(order, record)
    and (is_in_tiers(order, record) or order == record.fields)
}

fn is_never_larger(order: [Field], record: Record) -> Bool {
  claim result == every side: Side {
    lay_out(order, side).size <= lay_out(record.fields, side).size
  }

  Side.all.all(side => lay_out(order, side).size <= lay_out(record.fields, side).size)
}

fn both_sizes(order: [Field]) -> Int { lay_out(order, :left).size + lay_out(order, :right).size }

fn has_same_fields(a: [Field], b: [Field]) -> Bool {
  claim if result { a.size == b.size and is_permutation(a, b) }

  a.size == b.size
    and (a + b).all(field => a.count(it => it == field) == b.count(it => it == field))
}
