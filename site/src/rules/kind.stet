import ./field { Alignment, ItemSize, Shape }
import ./pair { Pair }

// The usual kinds of field, with their sizes and alignments on a 64-bit machine and a 32-bit one.
pub table Kind | left: (ItemSize, Alignment) | right: (ItemSize, Alignment) {
  u8           | (1, 1)                      | (1, 1)
  u16          | (2, 2)                      | (2, 2)
  u32          | (4, 4)                      | (4, 4)
  u64          | (8, 8)                      | (8, 4)
  pointer      | (8, 8)                      | (4, 4)
}

pub fn Kind.shapes(self) -> Pair<Shape> { shapes_of(@left, @right) }

pub fn shapes_of(left: (ItemSize, Alignment), right: (ItemSize, Alignment)) -> Pair<Shape> {
  Pair {
    left: Shape { size: left.0, alignment: left.1 },
    right: Shape { size: right.0, alignment: right.1 },
  }
}
