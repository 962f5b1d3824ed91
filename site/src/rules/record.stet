// The document that's being edited: a record's fields, and the machines that it has to suit.
import json { Json }
import ./answers { Answers }
import ./field { Field }
import ./machine { Copies, Machine }
import ./pair { Pair }
import ./source { Frame }

// With this many, the search for an order is still quick enough to run at every key.
pub const max_fields = 64

pub type Fields = List<Field>
  where it.size <= max_fields and every later in 0..it.size {
    every earlier in 0..later { it[earlier].id != it[later].id }
  }

// The first `fixed` fields are the fixed leading fields, which a suggestion may not move.
pub data Record is Json {
  name: Text,
  fields: Fields,
  fixed: Size,
  machines: Pair<Machine>,
  copies: Copies,
  answers: Answers = Answers {},
  frame: Frame? = none,
  // Whether a suggestion has to put the free fields that are busy before the other free ones.
  is_busy_first: Bool = false,
} where fixed <= fields.size

pub fn Record.is_full(self) -> Bool { @fields.size == max_fields }

pub fn Record.position_of(self, id: Int) -> Size? { @fields.find_where(field => field.id == id) }

pub fn Record.unused_id(self) -> Int {
  claim every field in @fields { field.id != result }

  var id = 0
  while @fields.any(field => field.id == id) { id += 1 }
  id
}

spec fn Record.pinned(self) -> [Field] { @fields[..@fixed] }

spec fn Record.free(self) -> [Field] { @fields[@fixed..] }

spec fn without(fields: [Field], id: Int) -> [Field] { fields.filter(field => field.id != id) }

// Every field but this one is as it was, in the same order, and pinned or free. So is all else.
spec fn keeps_all_but(id: Int, before: Record, after: Record) -> Bool {
  without(after.pinned(), id) == without(before.pinned(), id)
    and without(after.free(), id) == without(before.free(), id)
    and identical(after, Record { ..before, fields: after.fields, fixed: after.fixed })
}

// A new field always goes after the fixed ones.
pub fn Record.insert(edit self, position: Size, field: Field) {
  require @fixed <= position <= @fields.size and not @is_full()
  require every other in @fields { other.id != field.id }
  claim keeps_all_but(field.id, old self, self)
  claim @fields.size == old @fields.size + 1 and @fields[position] == field and position >= @fixed

  @fields.insert(position, field)
  proof others_stay(@fields, position, @fixed, old @fields)
}

pub fn Record.remove(edit self, id: Int) {
  claim keeps_all_but(id, old self, self)
  claim every field in @fields { field.id != id }

  position = @position_of(id) else return
  if position < @fixed { @fixed -= 1 }
  _ = @fields.remove(position)
  proof others_stay(old @fields, position, old @fixed, @fields)
}

// Every other field stays fixed or free, as it was. So does this one if it lands between the two
// groups, and otherwise it joins the group that it lands in.
pub fn Record.move(edit self, id: Int, to: Size) {
  require to < @fields.size
  claim keeps_all_but(id, old self, self) and @fields.size == old @fields.size
  claim every was_at, field in old @fields {
    if field.id == id {
      // `gap` is the place between the other pinned fields and the other free ones.
      gap = if was_at < old @fixed { old @fixed - 1 } else { old @fixed }
      @fields[to] == field
        and (to < @fixed) == if to == gap { was_at < old @fixed } else { to < gap }
    }
  }

  from = @position_of(id) else return
  if from < @fixed <= to { @fixed -= 1 } else if to < @fixed <= from { @fixed += 1 }

  // allow(slow-guard): There are few fields, and this runs once for each drag.
  @fields = with_move(@fields, from, to)

  spec others = (old @fields)[..from] + (old @fields)[from + 1..]
  proof others_stay(old @fields, from, old @fixed, others)
  proof others_stay(@fields, to, @fixed, others)
}

// Fixes every field up to this one. If it's fixed already, frees it and those after it.
pub fn Record.toggle_fixed(edit self, id: Int) {
  claim identical(self, Record { ..old self, fixed: @fixed })
  claim @fixed == old @fixed or any field in @fields { field.id == id }
  claim every at, field in @fields {
    if field.id == id {
      @fixed == if at < old @fixed { at } else { at + 1 }
    }
  }

  position = @position_of(id) else return
  @fixed = if position < @fixed { position } else { position + 1 }
}

pub fn with_move<T: Copy>(items: [T], from: Size, to: Size) -> List<T> {
  var moved: List<T> = items
  item = moved.remove(from)
  moved.insert(to, item)
  moved
}

// `others` is `fields` without the one at `at`. Both groups keep all their other fields.
proof fn others_stay(fields: [Field], at: Int, fixed: Int, others: [Field]) {
  require 0 <= at < fields.size and 0 <= fixed <= fields.size
  require others == fields[..at] + fields[at + 1..]

  spec id = fields[at].id
  spec gap = if at < fixed { fixed - 1 } else { fixed }
  claim without(fields[..fixed], id) == without(others[..gap], id)
  claim without(fields[fixed..], id) == without(others[gap..], id)

  if at < fixed {
    skips(fields[..fixed], at, others[..gap])
  } else {
    skips(fields[fixed..], at - fixed, others[gap..])
  }
}

proof fn skips(fields: [Field], at: Int, others: [Field]) {
  require 0 <= at < fields.size and others == fields[..at] + fields[at + 1..]
  claim without(fields, fields[at].id) == without(others, fields[at].id)
}
