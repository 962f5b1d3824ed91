import ./rules/helpers { plain }
import ./rules/samples { Sample }

test "a report lists fields, holes and the tail" {
  record = Sample.sensor_frame.record()
  expect report(record, record.fields[..3], :left).lines() == [
    "sensor_frame on Heron",
    "offset  bytes",
    "     0      2  tag",
    "     2     14  (hole)",
    "    16     10  reading",
    "    26      1  unit",
    "    27      5  (tail padding)",
    "32 bytes, with 19 of padding",
  ]
}

test "a column is widened for a number of eight digits" {
  fields = [plain("buffer", 4096, 8, count: 4096), plain("flag", 1, 1)]
  expect report(Sample.blank.record(), fields, :left).lines() == [
    "record on Heron",
    "  offset    bytes",
    "       0 16777216  buffer",
    "16777216        1  flag",
    "16777217        7  (tail padding)",
    "16,777,224 bytes, with 7 of padding",
  ]
}
