// Finds where one more field costs least, if no other field may change its place in the order.
import ./cache { straddles_in_page }
import ./field { Field }
import ./layout { lay_out }
import ./pair { Side }
import ./record { Record }

// Of the places that add the fewest bytes, this takes the one with the fewest straddles, then the
// one that changes the fewest offsets, and then the last.
pub fn best_position(record: Record, field: Field) -> Size {
  claim record.fixed <= result <= record.fields.size

  var best: Size = record.fields.size, least = cost_at(record, field, best)
  for position in reverse record.fixed..record.fields.size {
    cost = cost_at(record, field, position)
    if cost < least { (best, least) = (position, cost) }
  }

  best
}

// Less is better, and the fields are in order of importance.
data Cost { bytes: Int = 0, straddles: Int = 0, shifted: Int = 0 }
Cost is Ordered

fn cost_at(record: Record, field: Field, position: Size) -> Cost {
  fields = with_field(record.fields, field, position)
  var cost = Cost {}
  for side in Side.all {
    (before, after) = (lay_out(record.fields, side), lay_out(fields, side))
    cost.bytes += after.size
    cost.straddles += straddles_in_page(fields, side, record.machines.at(side))
    for i in position..before.slots.size {
      if before.slots[i].offset != after.slots[i + 1].offset { cost.shifted += 1 }
    }
  }

  cost
}

pub fn with_field(fields: [Field], field: Field, position: Size) -> List<Field> {
  fields[..position] + [field] + fields[position..]
}
