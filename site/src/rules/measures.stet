// How the searches measure an order, or the start of one, on both machines at once.
import ./field { Field }
import ./layout { lay_out, round_up }
import ./pair { Pair, both }

pub fn sizes_of(fields: [Field]) -> Pair<Int> { both(side => lay_out(fields, side).size) }

// "Tighter" goes by the sum of the two machines' sizes.
pub fn total(sizes: Pair<Int>) -> Int { sizes.left + sizes.right }

// The fields' own bytes, with no padding.
pub fn bytes_of(fields: [Field]) -> Pair<Int> {
  both(side => fields.sum(field => field.bytes(side)))
}

// Where the last field ends, before any tail padding.
pub fn ends_of(fields: [Field]) -> Pair<Int> {
  both(side => lay_out(fields, side).slots.last()?.end else 0)
}

// Where a field would end if it came next.
pub fn ends_after(field: Field, ends: Pair<Int>) -> Pair<Int> {
  both(side => round_up(ends.at(side), field.alignment(side)) + field.bytes(side))
}

// Where the last field would end, if there were no holes after the fixed ones.
pub fn least_ends(fields: [Field], fixed: Size) -> Pair<Int> {
  (ends, bytes) = (ends_of(fields[..fixed]), bytes_of(fields[fixed..]))
  both(side => ends.at(side) + bytes.at(side))
}
