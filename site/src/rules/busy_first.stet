// With "Busy fields first" ticked, the free fields of a suggestion come in two tiers: the busy
// ones, and then the rest. With it clear they're all in one tier, so any order will do.
import ./field { Field }
import ./record { Record }

// No free field may come before one of a lower tier.
pub fn tier_of(field: Field, is_busy_first: Bool) -> Int {
  if is_busy_first and not field.is_busy { 1 } else { 0 }
}

// Past the fixed fields, no busy one comes after one that isn't.
pub spec fn has_busy_first(order: [Field], fixed: Int) -> Bool {
  every later in fixed..order.size {
    every earlier in fixed..later { order[earlier].is_busy or not order[later].is_busy }
  }
}

// Whether an order of the record's fields is one that the box allows.
pub fn is_in_tiers(order: [Field], record: Record) -> Bool {
  claim result == (not record.is_busy_first or has_busy_first(order, record.fixed))

  order[record.fixed..].is_sorted_by(field => tier_of(field, record.is_busy_first))
}

// Moves the busy fields up if the box asks for that, and otherwise keeps the order.
pub fn in_tiers(order: [Field], record: Record) -> List<Field> {
  require record.fixed <= order.size
  claim result.size == order.size and is_permutation(result, order)
  claim every i in 0..record.fixed { result[i] == order[i] }
  claim not record.is_busy_first or has_busy_first(result, record.fixed)
  claim if record.is_busy_first {
    result[record.fixed..]
      == order[record.fixed..].filter(field => field.is_busy)
        + order[record.fixed..].filter(field => not field.is_busy)
  } else {
    result == order
  }

  if not record.is_busy_first { return order }
  free = order[record.fixed..]
  order[..record.fixed]
    + free.filter(field => field.is_busy)
    + free.filter(field => not field.is_busy)
}
