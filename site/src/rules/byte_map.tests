import ./helpers { Sketch, fields_of, plain }
import ./layout { lay_out }

fn owner_of(offset: Int, layout: Layout) -> Owner {
  if offset < 0 or offset >= layout.size { return :neighbor }
  index = layout.slots.find_where(slot => offset < slot.end) else return :tail
  if offset < layout.slots[index].offset { :hole } else { :field(index) }
}

test "a long array is folded into a few rows" {
  layout = lay_out([plain("a", 1, 1), plain("b", 1, 1, count: 4106)], :left)
  lines = byte_map(layout, 0, 64)
  expect lines.map(line => (line.first, line.last)) == [(0, 0), (1, 63), (64, 64)]
  expect lines.flat_map(line => line.rows.map(row => row.from)) == [0, 8, 64, 4096, 4104]
}

test "every byte is drawn once, as its owner's" (
  sketches: List<Sketch>,
  nth: u8,
  line_size: LineSize,
) {
  layout = lay_out(fields_of(sketches), :left)
  start = nth * layout.size
  var address = start / 8 * 8
  for line in byte_map(layout, start, line_size) {
    for row in line.rows {
      expect row.from == address and address % 8 == 0
      expect row.to == row.from + 8 or row.pieces.size == 1
      for piece in row.pieces {
        expect piece.from == address and piece.to > address
        while address < piece.to {
          expect piece.owner == owner_of(address - start, layout)
          expect line.first <= address / line_size <= line.last
          address += 1
        }
      }
    }
  }

  expect address == (start + layout.size + 7) / 8 * 8
}
