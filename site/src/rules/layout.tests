import ./field { Shape }
import ./helpers { Sketch, fields_of, plain }

test "holes come before fields, and the tail rounds the record up" {
  layout = lay_out([plain("a", 1, 1), plain("b", 8, 8), plain("c", 2, 2, count: 3)], :left)
  expect layout.slots.map(slot => (slot.hole, slot.offset)) == [(0, 0), (7, 8), (0, 16)]
  expect (layout.tail, layout.padding(), layout.size) == (2, 9, 24)
}

test "each machine has its own sizes and alignments" {
  var pointer = plain("p", 8, 8)
  pointer.shapes.right = Shape { size: 4, alignment: 2 }
  expect Side.all.map(side => lay_out([plain("a", 1, 1), pointer], side).size) == [16, 6]
}

test "a field that's smaller than its alignment leaves room for the next" {
  layout = lay_out([plain("lock", 4, 64), plain("b", 4, 4)], :left)
  expect (layout.slots[1].offset, layout.size) == (4, 64)
}

expect lay_out([], :left) == Layout { slots: [], tail: 0, size: 0, alignment: 1 }

test "matches a walk through memory a byte at a time" (sketches: List<Sketch>, side: Side) {
  fields = fields_of(sketches)
  layout = lay_out(fields, side)
  var address = 0
  for i, field in fields {
    shape = field.shapes.at(side)
    while address % shape.alignment != 0 { address += 1 }
    expect layout.slots[i].offset == address
    for _ in 0..field.count { address += shape.size }
  }

  while fields.any(field => address % field.shapes.at(side).alignment != 0) { address += 1 }
  expect layout.size == address
}
