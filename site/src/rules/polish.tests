import ./helpers { Sketch, fields_of }

test "the quick sizes are those of laying each order out" (sketches: [Sketch; 9], side: Side) {
  fields = fields_of(sketches)
  for from in 0..9 {
    expect sizes_after_moving(from, fields, side)
      == List.filled_by(9, to => lay_out(with_move(fields, from, to), side).size)
  }
}
