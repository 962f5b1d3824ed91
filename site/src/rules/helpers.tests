import ./field { Alignment, Count, Field, ItemSize, Shape }
import ./pair { Pair }

// A field that's the same on both machines. Its id is the first letter of its name.
pub fn plain(
  name: Str,
  size: ItemSize,
  alignment: Alignment,
  count: Count = 1,
  is_busy: Bool = false,
) -> Field {
  shape = Shape { size, alignment }
  Field { id: Int(name[0]), name, shapes: Pair { left: shape, right: shape }, count, is_busy }
}

// Generated fields are small, since that's where padding makes a difference.
pub type SmallSize = Int where 1 <= it <= 12
pub type SmallPower = Int where 0 <= it <= 4
pub type SmallCount = Int where 1 <= it <= 3
pub data Sketch { shapes: Pair<(SmallSize, SmallPower)>, count: SmallCount, is_busy: Bool }

fn shape_of(sketch: (SmallSize, SmallPower)) -> Shape {
  Shape { size: sketch.0, alignment: 1 << sketch.1 }
}

pub fn fields_of(sketches: [Sketch]) -> List<Field> {
  List.filled_by(sketches.size, id => {
    sketch = sketches[id]
    shapes = Pair { left: shape_of(sketch.shapes.left), right: shape_of(sketch.shapes.right) }
    Field { id, name: "f{id}", shapes, count: sketch.count, is_busy: sketch.is_busy }
  })
}
