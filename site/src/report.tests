import ./rules/samples { Sample }

test "a report lists fields, holes and the tail" {
  record = Sample.sensor_frame.record()
  expect report(record, record.fields[..3], :left).lines() == [
    "sensor_frame on Heron",
    "offset  bytes",
    "     0      2  tag",
    "     2     14  (hole)",
    "    16     10  reading",
    "    26      1  unit",
    "    27      5  (tail padding)",
    "32 bytes, with 19 of padding",
  ]
}
