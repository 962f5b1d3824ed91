// With "Busy fields first" ticked, the free fields of a suggestion come in two tiers: the busy
// ones, and then the rest. With it clear they're all in one tier, so any order will do.
import ./field { Field }
import ./record { Record }

// No free field may come before one of a lower tier.
pub fn tier_of(field: Field, is_busy_first: Bool) -> Int {
  if is_busy_first and not field.is_busy { 1 } else { 0 }
}

// Whether an order of the record's fields is one that the box allows.
pub fn is_in_tiers(order: [Field], record: Record) -> Bool {
  order[record.fixed..].is_sorted_by(field => tier_of(field, record.is_busy_first))
}

// Moves the busy fields up if the box asks for that, and otherwise keeps the order.
pub fn in_tiers(order: [Field], record: Record) -> List<Field> {
  if not record.is_busy_first { return order }
  order[..record.fixed] + order[record.fixed..].sorted_by(field => tier_of(field, true))
}
