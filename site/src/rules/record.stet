// The document that's being edited: a record's fields, and the machines that it has to suit.
import json { Json }
import ./field { Field }
import ./machine { Copies, Machine }
import ./pair { Pair }

// With this many, the search for an order is still quick enough to run at every key.
pub const max_fields = 64

pub type Fields = List<Field>
  where it.size <= max_fields and every later in 0..it.size {
    every earlier in 0..later { it[earlier].id != it[later].id }
  }

// The first `fixed` fields are the fixed leading fields, which a suggestion may not move.
pub data Record is Json {
  name: Text,
  fields: Fields,
  fixed: Size,
  machines: Pair<Machine>,
  copies: Copies,
} where fixed <= fields.size

pub fn Record.is_full(self) -> Bool { @fields.size == max_fields }

pub fn Record.position_of(self, id: Int) -> Size? { @fields.find_where(field => field.id == id) }

pub fn Record.unused_id(self) -> Int {
  var id = 0
  while @fields.any(field => field.id == id) { id += 1 }
  id
}

// A new field always goes after the fixed ones.
pub fn Record.insert(edit self, position: Size, field: Field) {
  require @fixed <= position <= @fields.size and not @is_full()
  require every other in @fields { other.id != field.id }

  @fields.insert(position, field)
}

pub fn Record.remove(edit self, id: Int) {
  position = @position_of(id) else return
  if position < @fixed { @fixed -= 1 }
  _ = @fields.remove(position)
}

// Every other field stays fixed or free, as it was. So does this one if it lands between the two
// groups, and otherwise it joins the group that it lands in.
pub fn Record.move(edit self, id: Int, to: Size) {
  require to < @fields.size

  from = @position_of(id) else return
  if from < @fixed <= to { @fixed -= 1 } else if to < @fixed <= from { @fixed += 1 }

  // allow(slow-guard): There are few fields, and this runs once for each drag.
  @fields = with_move(@fields, from, to)
}

// Fixes every field up to this one. If it's fixed already, frees it and those after it.
pub fn Record.toggle_fixed(edit self, id: Int) {
  position = @position_of(id) else return
  @fixed = if position < @fixed { position } else { position + 1 }
}

pub fn with_move<T: Copy>(items: [T], from: Size, to: Size) -> List<T> {
  var moved: List<T> = items
  item = moved.remove(from)
  moved.insert(to, item)
  moved
}
