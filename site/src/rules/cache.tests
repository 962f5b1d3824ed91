import ./field { Count }
import ./helpers { Sketch, fields_of, plain }
import ./layout { lay_out }

test "a field that ends just at a line's end doesn't straddle" {
  slot = Slot { hole: 0, offset: 56, end: 64 }
  expect not straddles(slot, 0, 64)
  expect straddles(slot, 1, 64)
  expect not straddles(slot, 8, 64)
}

test "a field that's safe in the first record can straddle in later ones" {
  fields = [plain("a", 16, 8, is_busy: true), plain("b", 8, 8)]
  machine = Machine { name: "", line_size: 64, page_size: 4096 }

  // Of 170 records, those at 120, 312, … 3960 start 56 bytes into a line.
  expect straddlers(fields, lay_out(fields, :left), machine)
    == [Straddler { index: 0, records: 21 }]
}

test "matches a look at every byte of the page" (sketches: List<Sketch>, line_size: LineSize) {
  fields = fields_of(sketches)
  layout = lay_out(fields, :left)
  var expected = List<Straddler>()
  for index, slot in layout.slots {
    var records = 0, start = 0
    while start == 0 or start + layout.size <= 4096 {
      var lines = Set<Int>()
      for byte in slot.offset..slot.end { lines.add((start + byte) / line_size) }
      if lines.size > 1 { records += 1 }
      start += layout.size
    }

    if fields[index].is_busy and records > 0 { expected.push(Straddler { index, records }) }
  }

  expect straddlers(fields, layout, Machine { name: "", line_size, page_size: 4096 }) == expected
}

// The count is proved only for calls that return, so this looks for panics too.
test "matches a look at every line's edge, with a large field, on any machine" (
  sketches: [Sketch; 3],
  count: Count,
  side: Side,
  machine: Machine,
) {
  set_time_limit(120s)
  var fields = fields_of(sketches)
  fields[1].count = count
  layout = lay_out(fields, side)
  var expected = 0, start = 0
  while start == 0 or start + layout.size <= machine.page_size {
    for index, slot in layout.slots {
      var edge = start + slot.offset + 1
      while edge % machine.line_size != 0 { edge += 1 }
      if fields[index].is_busy and edge < start + slot.end { expected += 1 }
    }

    start += layout.size
  }

  expect straddles_in_page(fields, side, machine) == expected
}
