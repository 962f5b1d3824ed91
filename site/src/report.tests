import ./rules/helpers { plain }
import ./rules/samples { Sample }

test "a report lists fields, holes and the tail" {
  record = Sample.sensor_frame.record()
  expect report(record, record.fields[..3], :left).lines() == [
    "sensor_frame on Heron",
    "offset  bytes",
    "     0      2  tag",
    "     2     14  (hole)",
    "    16     10  reading",
    "    26      1  unit",
    "    27      5  (tail padding)",
    "32 bytes, with 19 of padding",
  ]
}

test "a column is widened for a number of eight digits" {
  fields = [plain("buffer", 4096, 8, count: 4096), plain("flag", 1, 1)]
  expect report(Sample.blank.record(), fields, :left).lines() == [
    "record on Heron",
    "  offset    bytes",
    "       0 16777216  buffer",
    "16777216        1  flag",
    "16777217        7  (tail padding)",
    "16,777,224 bytes, with 7 of padding",
  ]
}

type Digits = Int where 0 <= it <= 4

// Each field's size and count are a power of ten, or one less, so numbers of every length come up.
test "each column is flush right, and as wide as its longest entry or six" (
  lengths: List<(Digits, Digits)>,
  side: Side,
) {
  fields = lengths.map(((size, count)) => {
    plain("f", min(10.pow(size), 9999), 8, count: min(10.pow(count), 9999))
  })

  lines = report(Sample.blank.record(), fields, side).lines()
  rows = lines[1..lines.size - 1]
  cells = rows.map(row => row.words().list())
  widths = [0, 1].map(column => max(6, cells.map(row => row[column].size).max() else 0))
  for i, row in rows {
    columns = "{cells[i][0].pad_start(widths[0])} {cells[i][1].pad_start(widths[1])}"
    expect row == if i == 0 { columns } else { "{columns}  {cells[i][2..].join(" ")}" }
  }
}
