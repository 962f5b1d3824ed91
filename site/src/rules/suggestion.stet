// Suggests a tighter order. The searches only propose one, and a small proved check decides.
import ./field { Field }
import ./layout { lay_out }
import ./pair { Side }
import ./polish { polish }
import ./record { Record }
import ./search { smallest_order }

// `is_smallest` says that no order saves more bytes in all, without growing on one machine.
pub data Suggestion { fields: List<Field>, is_smallest: Bool }

// Gives the record's own order if it finds none that's better.
pub fn suggest(record: Record) -> Suggestion {
  // It leaves the fixed leading fields alone, and is never larger on either machine.
  claim result.fields.size == record.fields.size
  claim every i in 0..record.fixed { result.fields[i] == record.fields[i] }
  claim every side: Side {
    lay_out(result.fields, side).size <= lay_out(record.fields, side).size
  }

  // Taking it never loses, repeats or alters a field.
  claim is_permutation(result.fields, record.fields)

  proposal = propose(record)
  if keeps_the_rules(proposal.fields, record) { return proposal }
  Suggestion { fields: record.fields, is_smallest: false }
}

fn propose(record: Record) -> Suggestion {
  found = smallest_order(record.fields, record.fixed)
  var best = polish(record, record.fields)

  // A few moves from the present order often do as well as the search's thorough shuffle.
  if found.fields != record.fields {
    shuffled = polish(record, found.fields)
    if shuffled.cost < best.cost { best = shuffled }
  }

  Suggestion { fields: best.fields, is_smallest: found.is_smallest }
}

fn keeps_the_rules(order: [Field], record: Record) -> Bool {
  has_same_fields(order, record.fields)
    and order[..record.fixed] == record.fields[..record.fixed]
    and Side.all.all(side => lay_out(order, side).size <= lay_out(record.fields, side).size)
}

fn has_same_fields(a: [Field], b: [Field]) -> Bool {
  claim if result { a.size == b.size and is_permutation(a, b) }

  a.size == b.size
    and (a + b).all(field => a.count(it => it == field) == b.count(it => it == field))
}
