// Finds where one more field costs least, if no other field may change its place in the order.
import ./field { Alignment, Field }
import ./layout { Slot, end_of, lay_out }
import ./pair { Side }
import ./record { Record }
import ./straddle_rates { straddles_per_million }

// Of the places that add the fewest bytes, this takes the one with the fewest straddles, then the
// one that changes the fewest offsets, and then the last.
pub fn best_position(record: Record, field: Field) -> Size {
  claim record.fixed <= result <= record.fields.size

  // No other place makes the two sizes add up to less.
  claim every position in record.fixed..=record.fields.size {
    bytes_with(record, field, result) <= bytes_with(record, field, position)
  }

  var best: Size = record.fields.size, least = cost_at(record, field, best)
  for position in reverse record.fixed..record.fields.size {
    invariant least.bytes == bytes_with(record, field, best)
    invariant every tried in position..=record.fields.size {
      least.bytes <= bytes_with(record, field, tried)
    }

    cost = cost_at(record, field, position)
    if cost < least { (best, least) = (position, cost) }
  }

  best
}

fn bytes_with(record: Record, field: Field, position: Size) -> Int {
  fields = with_field(record.fields, field, position)
  lay_out(fields, :left).size + lay_out(fields, :right).size
}

// Less is better, and the fields are in order of importance.
data Cost { bytes: Int = 0, straddles: Int, shifted: Int = 0 }
Cost is Ordered

fn cost_at(record: Record, field: Field, position: Size) -> Cost {
  claim result.bytes == bytes_with(record, field, position)

  fields = with_field(record.fields, field, position)
  var cost = Cost { straddles: straddles_per_million(fields, record.machines) }
  for side in Side.all {
    (before, after) = (lay_out(record.fields, side), lay_out(fields, side))
    cost.bytes += after.size
    for i in position..before.slots.size {
      if before.slots[i].offset != after.slots[i + 1].offset { cost.shifted += 1 }
    }
  }

  cost
}

pub fn with_field(fields: [Field], field: Field, position: Size) -> List<Field> {
  claim result.size == fields.size + 1 and result[position] == field
  claim every i, other in fields {
    result[if i < position { i } else { i + 1 }] == other
  }

  fields[..position] + [field] + fields[position..]
}

// So a new field's price is never negative.
pub proof fn adding_never_shrinks(fields: [Field], field: Field, position: Size, side: Side) {
  require position <= fields.size
  require lay_out(fields, side) returns _
  require lay_out(with_field(fields, field, position), side) returns _

  spec grown = with_field(fields, field, position)
  spec before = lay_out(fields, side)
  spec after = lay_out(grown, side)
  claim before.size <= after.size

  ends_no_sooner(fields, before.slots, grown, after.slots, position, side, fields.size)
  first_multiple_is_least(before.size, before.alignment, after.size, after.alignment)
}

// Each field starts on the first free multiple of its alignment.
spec fn is_packed(fields: [Field], slots: [Slot], side: Side) -> Bool {
  slots.size == fields.size and every i, slot in slots {
    slot.offset % fields[i].alignment(side) == 0
      and 0 <= end_of(slots, i) <= slot.offset < end_of(slots, i) + fields[i].alignment(side)
      and slot.end == slot.offset + fields[i].bytes(side)
  }
}

proof fn ends_no_sooner(
  fields: [Field],
  before: [Slot],
  grown: [Field],
  after: [Slot],
  position: Int,
  side: Side,
  count: Int,
) {
  require 0 <= count <= fields.size and position >= 0 and grown.size == fields.size + 1
  require every i, other in fields {
    grown[if i < position { i } else { i + 1 }] == other
  }

  require is_packed(fields, before, side) and is_packed(grown, after, side)
  claim end_of(before, count) <= end_of(after, if count <= position { count } else { count + 1 })

  if count > 0 {
    spec i = count - 1
    spec alignment = fields[i].alignment(side)
    ends_no_sooner(fields, before, grown, after, position, side, i)
    first_multiple_is_least(
      before[i].offset,
      alignment,
      after[if i < position { i } else { i + 1 }].offset,
      alignment,
    )
  }
}

proof fn first_multiple_is_least(
  first: Int,
  alignment: Alignment,
  other: Int,
  stricter: Alignment,
) {
  require first >= 0 and other >= 0 and first % alignment == 0 and other % stricter == 0
  require alignment <= stricter and first < other + alignment
  claim first <= other

  prove other % alignment == 0
}
