import ./field { Alignment, Count, Field, ItemSize, Shape }
import ./kind { Kind }
import ./layout { lay_out }
import ./machine { Machine }
import ./pair { Pair, Side, both }
import ./record { Record }
import ./samples { Sample }

// A field that's the same on both machines. Its id is the first letter of its name.
pub fn plain(
  name: Str,
  size: ItemSize,
  alignment: Alignment,
  count: Count = 1,
  is_busy: Bool = false,
) -> Field {
  shape = Shape { size, alignment }
  Field { id: Int(name[0]), name, shapes: Pair { left: shape, right: shape }, count, is_busy }
}

// A field of one of the buttons' kinds. Its id is the first letter of its name.
pub fn usual(name: Str, kind: Kind, count: Count = 1, is_busy: Bool = false) -> Field {
  Field { id: Int(name[0]), name, shapes: kind.shapes(), count, is_busy }
}

// A record for Heron and Wren.
pub fn record_of(fields: [Field], fixed: Size = 0) -> Record {
  Record { ..Sample.blank.record(), fields, fixed }
}

// The same, with "Busy fields first" ticked.
pub fn ticked(fields: [Field], fixed: Size = 0) -> Record {
  Record { ..record_of(fields, fixed: fixed), is_busy_first: true }
}

// The tests measure orders for themselves, so that a slip in a search's sums can't hide.
pub fn sizes(fields: [Field]) -> (Int, Int) {
  (lay_out(fields, :left).size, lay_out(fields, :right).size)
}

pub fn both_sizes(fields: [Field]) -> Int { Side.all.sum(side => lay_out(fields, side).size) }

pub fn is_never_larger(order: [Field], record: Record) -> Bool {
  Side.all.all(side => lay_out(order, side).size <= lay_out(record.fields, side).size)
}

// Generated fields are small, since that's where padding makes a difference.
pub type SmallSize = Int where 1 <= it <= 12
pub type SmallPower = Int where 0 <= it <= 4
pub type SmallCount = Int where 1 <= it <= 3
pub data Sketch { shapes: Pair<(SmallSize, SmallPower)>, count: SmallCount, is_busy: Bool }

fn shape_of(sketch: (SmallSize, SmallPower)) -> Shape {
  Shape { size: sketch.0, alignment: 1 << sketch.1 }
}

pub fn fields_of(sketches: [Sketch]) -> List<Field> {
  List.filled_by(sketches.size, id => {
    sketch = sketches[id]
    shapes = Pair { left: shape_of(sketch.shapes.left), right: shape_of(sketch.shapes.right) }
    Field { id, name: "f{id}", shapes, count: sketch.count, is_busy: sketch.is_busy }
  })
}

// With no alignments, every order is equally small, so that only straddles can choose between them.
pub fn packed_and_busy(sketches: [Sketch]) -> List<Field> {
  fields_of(sketches.map(sketch => Sketch {
    ..sketch,
    shapes: both(side => (sketch.shapes.at(side).0, 0)),
    is_busy: true,
  }))
}

// For each busy field's name, the chance that it straddles in a record that's picked at random.
pub fn chances(fields: [Field], side: Side, machine: Machine) -> Map<Text, F64> {
  layout = lay_out(fields, side)
  var found = Map<Text, F64>()
  for i, slot in layout.slots {
    if not fields[i].is_busy { continue }
    starts = List.filled_by(max(machine.page_size / layout.size, 1), nth => nth * layout.size)
    split = starts.count(
      start => (start + slot.offset) / machine.line_size
        != (start + slot.end - 1) / machine.line_size
    )
    found[fields[i].name] = F64(split) / F64(starts.size)
  }

  found
}

// The straddles to expect in one record on each machine.
pub fn expected_straddles(fields: [Field], machines: Pair<Machine>) -> F64 {
  chances(fields, :left, machines.left).values().sum()
    + chances(fields, :right, machines.right).values().sum()
}

// The rules count whole straddles in a million records, so they can be out by one on each machine.
pub const straddle_tolerance = 0.000002

// The names of the busy fields that are likelier to straddle after a change.
pub fn made_worse(before: [Field], after: [Field], side: Side, machine: Machine) -> List<Text> {
  (had, has) = (chances(before, side, machine), chances(after, side, machine))
  has.keys().filter(name => (has.get(name) else 0.0) > (had.get(name) else 0.0))
}

// Whether, past the pinned fields, a busy one comes just after one that isn't.
pub fn is_scattered(order: [Field], fixed: Size) -> Bool {
  for i in fixed + 1..order.size {
    if order[i].is_busy and not order[i - 1].is_busy { return true }
  }

  false
}
