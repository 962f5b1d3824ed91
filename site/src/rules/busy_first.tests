// What's suggested while "Busy fields first" is ticked.
import ./drawn { locked_fields, usual_fields }
import ./field { Shape }
import ./helpers {
  Sketch, expected_straddles, is_scattered, packed_and_busy, plain, record_of, straddle_tolerance,
  ticked,
}
import ./machine { Machine }
import ./pair { Pair }
import ./proposal { propose }
import ./record { with_move }
import ./suggestion { Suggestion, suggest }

test "the busy fields are put first where that saves nothing, and not where it costs bytes" {
  (a, b, c) = (plain("a", 4, 4), plain("b", 4, 4), plain("c", 8, 8, is_busy: true))
  expect suggest(ticked([a, b, c])) == Suggestion { fields: [c, a, b], is_smallest: true }
  expect suggest(ticked([a, b, c], fixed: 1)) == Suggestion { fields: [a, b, c], is_smallest: true }
}

test "putting the busy fields first grows neither machine, whatever it saves on the other" {
  // The order a, c, b would take the left machine from 48 bytes to 32, and the right from 6 to 8.
  var fields: List<Field> = [plain("a", 1, 1), plain("b", 16, 16), plain("c", 1, 1, is_busy: true)]
  fields[1].shapes.right = Shape { size: 1, alignment: 1 }
  fields[2].shapes.right = Shape { size: 4, alignment: 2 }
  expect suggest(ticked(fields, fixed: 1)) == Suggestion { fields, is_smallest: true }
}

test "where all the free fields are busy, or none is, the box changes nothing" (seed: u16) {
  set_time_limit(120s)
  (fixed, is_busy) = (Int(seed % 3), seed % 2 == 0)
  var fields: List<Field> = copy locked_fields(seed, 64)[..3 + seed % 23]
  for position in fixed..fields.size { fields[position].is_busy = is_busy }
  expect suggest(ticked(fields, fixed: fixed)) == suggest(record_of(fields, fixed: fixed))
}

test "once the busy fields are first, no move that keeps them so is left to cure a straddle" (
  sketches: [Sketch; 6],
  machines: Pair<Machine>,
) {
  set_time_limit(120s)
  var fields = packed_and_busy(sketches)
  for position in 3..6 { fields[position].is_busy = false }
  order = suggest(Record { ..ticked(fields), machines }).fields
  least = expected_straddles(order, machines)
  expect not is_scattered(order, 0)
  expect order == fields or least < expected_straddles(fields, machines)
  for rival in List.filled_by(36, n => with_move(order, n / 6, n % 6)) {
    expect is_scattered(rival, 0)
      or least < expected_straddles(rival, machines) + straddle_tolerance
  }
}

test "a long record's busy fields are put first, and stay so through the offers that follow" {
  set_time_limit(120s)
  length = each(12, 24, 64)
  for seed in 0..8 {
    fields = if seed % 2 == 0 { locked_fields(seed, 64) } else { usual_fields(seed, 64) }
    var record = ticked(fields[..length], fixed: seed % 4)
    for _ in 0..2 {
      proposal = propose(record)
      if (seed, length) == (6, 64) {
        // With its busy fields first, this one needs 19 lines on Heron. It has 18.
        expect proposal.fields == fields
      } else {
        expect not is_scattered(proposal.fields, record.fixed)
      }

      expect suggest(record)
        == Suggestion { fields: proposal.fields, is_smallest: proposal.is_smallest }
      record.fields = proposal.fields
    }
  }
}
