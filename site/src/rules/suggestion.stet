// Suggests a tighter order. The searches only propose one, and the small proved check here decides.
// It does its own sums, so that it shares no slip with them.
import ./busy_first { has_busy_first, in_tiers, is_in_tiers }
import ./field { Field }
import ./layout { lay_out }
import ./pair { Side }
import ./proposal { propose }
import ./record { Record }

// `is_smallest` says that no order saves more bytes in all, without growing on one machine. With
// the box ticked, only orders with the busy fields first count. So if `fields` doesn't have them
// first, it says that every such order grows.
pub data Suggestion { fields: List<Field>, is_smallest: Bool }

// Gives the record's own order if it finds none that's better.
pub fn suggest(record: Record) -> Suggestion {
  // It leaves the fixed leading fields alone, and is never larger on either machine.
  claim result.fields.size == record.fields.size
  claim every i in 0..record.fixed { result.fields[i] == record.fields[i] }
  claim every side: Side {
    lay_out(result.fields, side).size <= lay_out(record.fields, side).size
  }

  // Taking it never loses, repeats or alters a field.
  claim is_permutation(result.fields, record.fields)

  // With the box clear, it's as tight as the usual advice, which is to sort by alignment, unless
  // that grows a machine.
  claim every side: Side {
    record.is_busy_first or is_as_tight(result.fields, strictest_first(record, side), record)
  }

  // With it ticked, any order that's offered has the busy fields first.
  claim if record.is_busy_first and result.fields != record.fields {
    has_busy_first(result.fields, record.fixed)
  }

  // And they aren't left scattered if just moving them up would grow neither machine.
  claim if record.is_busy_first and is_never_larger(in_tiers(record.fields, record), record) {
    has_busy_first(result.fields, record.fixed)
  }

  found = propose(record)
  vetted(Suggestion { fields: found.fields, is_smallest: found.is_smallest }, record)
}

spec fn is_as_tight(order: [Field], rival: [Field], record: Record) -> Bool {
  lay_out(rival, :left).size > lay_out(record.fields, :left).size
    or lay_out(rival, :right).size > lay_out(record.fields, :right).size
    or lay_out(order, :left).size + lay_out(order, :right).size
      <= lay_out(rival, :left).size + lay_out(rival, :right).size
}

// Falls back on the record's own order, or a sorted one, if the proposal is wrong or loose.
fn vetted(proposal: Suggestion, record: Record) -> Suggestion {
  var best = Suggestion { fields: record.fields, is_smallest: false }
  if keeps_the_rules(proposal.fields, record) { best = proposal }
  best.yield_to(in_tiers(record.fields, record), record)
  best.yield_to(usual_advice(record, :left), record)
  best.yield_to(usual_advice(record, :right), record)

  // Taking one machine at a time spares `suggest` a long search for its proof.
  prove record.is_busy_first or is_as_tight(best.fields, strictest_first(record, :left), record)
  prove record.is_busy_first or is_as_tight(best.fields, strictest_first(record, :right), record)
  best
}

fn Suggestion.yield_to(edit self, rival: [Field], record: Record) {
  if is_never_larger(rival, record) and is_gain(rival, @fields, record) {
    self = Suggestion { fields: rival, is_smallest: false }
  }
}

// Whether an order that keeps to the tiers saves bytes over `other`, or puts the busy fields first.
fn is_gain(order: [Field], other: [Field], record: Record) -> Bool {
  both_sizes(order) < both_sizes(other) or not is_in_tiers(other, record)
}

// Sorts by alignment, within each tier.
fn usual_advice(record: Record, side: Side) -> List<Field> {
  sorted = strictest_first(record, side)
  if record.is_busy_first { in_tiers(sorted, record) } else { sorted }
}

// The fixed fields, and then the others by falling alignment on one machine.
fn strictest_first(record: Record, side: Side) -> List<Field> {
  claim result.size == record.fields.size and is_permutation(result, record.fields)
  claim every i in 0..record.fixed { result[i] == record.fields[i] }
  claim every i in record.fixed + 1..result.size {
    result[i - 1].alignment(side) >= result[i].alignment(side)
  }

  record.fields[..record.fixed]
    + record.fields[record.fixed..].sorted_by(field => -field.alignment(side))
}

fn keeps_the_rules(order: [Field], record: Record) -> Bool {
  has_same_fields(order, record.fields)
    and order[..record.fixed] == record.fields[..record.fixed]
    and is_never_larger(order, record)
    and (is_in_tiers(order, record) or order == record.fields)
}

fn is_never_larger(order: [Field], record: Record) -> Bool {
  claim result == every side: Side {
    lay_out(order, side).size <= lay_out(record.fields, side).size
  }

  Side.all.all(side => lay_out(order, side).size <= lay_out(record.fields, side).size)
}

fn both_sizes(order: [Field]) -> Int { lay_out(order, :left).size + lay_out(order, :right).size }

fn has_same_fields(a: [Field], b: [Field]) -> Bool {
  claim if result { a.size == b.size and is_permutation(a, b) }

  a.size == b.size
    and (a + b).all(field => a.count(it => it == field) == b.count(it => it == field))
}
