import ./helpers {
  Sketch, expected_straddles, fields_of, packed_and_busy, plain, straddle_tolerance,
}
import ./machine { Machine }
import ./pair { Pair }
import ./samples { Sample }

test "a small field goes into a hole that both machines have" {
  // After window there are 6 spare bytes on Heron, and 2 on Wren. After ttl there are 3 on both.
  record = Sample.connection.record()
  expect best_position(record, plain("x", 2, 2)) == 11
  expect best_position(record, plain("x", 3, 1)) == 9
}

test "a hole among the fixed fields isn't used" {
  fields = [plain("a", 1, 1), plain("b", 8, 8)]
  record = Record { ..Sample.blank.record(), fields }
  expect best_position(Record { ..record, fixed: 1 }, plain("x", 1, 1)) == 1
  expect best_position(Record { ..record, fixed: 2 }, plain("x", 1, 1)) == 2
}

test "a busy field is kept off a line's edge" {
  fields = [plain("a", 32, 32), plain("b", 24, 8)]
  record = Record { ..Sample.blank.record(), fields, fixed: 1 }
  expect best_position(record, plain("x", 16, 8)) == 2
  expect best_position(record, plain("x", 16, 8, is_busy: true)) == 1
}

test "no other place makes a smaller record" (sketches: [Sketch; 7]) {
  fields = fields_of(sketches)
  record = Record { ..Sample.blank.record(), fields: fields[1..], fixed: 1 }
  best = best_position(record, fields[0])
  for position in 1..=6 {
    var grown = copy record
    grown.insert(position, fields[0])
    expect Side.all.sum(side => lay_out(with_field(record.fields, fields[0], best), side).size)
      <= Side.all.sum(side => lay_out(grown.fields, side).size)
  }
}

test "of the cheapest places, it takes one with the fewest straddles per record" (
  sketches: [Sketch; 7],
  fixed: u8,
  machines: Pair<Machine>,
) {
  set_time_limit(120s)
  fields = each(fields_of(sketches), packed_and_busy(sketches))
  record = Record { ..Sample.blank.record(), fields: fields[1..], fixed: fixed % 7, machines }
  best = best_position(record, fields[0])
  least = expected_straddles(with_field(record.fields, fields[0], best), machines)
  for position in record.fixed..=6 {
    if bytes_with(record, fields[0], position) > bytes_with(record, fields[0], best) { continue }
    expect least
      < expected_straddles(with_field(record.fields, fields[0], position), machines)
        + straddle_tolerance
  }
}
