// The check, and suggestions as a whole. proposal.tests has how good an order is found, and
// busy_first.tests has what the box changes.
import ./cache { straddlers }
import ./drawn { locked_fields, usual_fields }
import ./helpers { Sketch, fields_of, plain, record_of, ticked }
import ./moves { moved_ids }
import ./samples { Sample }
import ./search { smallest_order }

test "the connection loses its holes and its straddles in a few moves" {
  record = Sample.connection.record()
  suggestion = suggest(record)
  layouts = Side.all.map(side => lay_out(suggestion.fields, side))
  expect layouts.map(layout => layout.size) == [80, 64] and suggestion.is_smallest
  expect straddlers(suggestion.fields, layouts[0], record.machines.left) == []
  expect straddlers(suggestion.fields, layouts[1], record.machines.right) == []
  expect moved_ids(record.fields, suggestion.fields).size <= 4
}

test "an order that can't be bettered is left as it is" {
  fields = [plain("a", 1, 1), plain("b", 2, 2), plain("c", 4, 4)]
  expect suggest(record_of(fields)) == Suggestion { fields, is_smallest: true }
  expect suggest(record_of([])) == Suggestion { fields: [], is_smallest: true }
}

// These were recorded before there was a "Busy fields first" box.
test "with the box clear, drawn records get the very orders that they did before" {
  set_time_limit(120s)
  (length, recorded) = each((6, 464347121), (12, 576363582), (24, 994643094), (64, 874106512))
  var digest = 0
  for seed in 0..12 {
    fields = if seed % 3 == 0 { locked_fields(seed, 64) } else { usual_fields(seed, 64) }
    var record = record_of(fields[..length], fixed: seed % 4)

    // Once the record is tight, the second offer is for fewer straddles.
    for _ in 0..2 {
      suggestion = suggest(record)
      for number in suggestion.fields.map(field => field.id) + [Int(suggestion.is_smallest)] {
        digest = (digest * 67 + number) % 1_000_000_007
      }

      record.fields = suggestion.fields
    }
  }

  expect digest == recorded
}

test "the check never has to turn a proposal down" (sketches: List<Sketch>, fixed: u8) {
  fields = fields_of(sketches[..min(sketches.size, 9)])
  record = record_of(fields, fixed: min(fixed % 4, fields.size))
  proposal = propose(record)
  expect keeps_the_rules(proposal.fields, record)

  // Polishing gives up none of the bytes that the search saved.
  found = smallest_order(fields, record.fixed)
  is_few = fields.size - record.fixed <= 8
  expect Side.all.sum(side => lay_out(proposal.fields, side).size)
    <= Side.all.sum(side => lay_out(found.fields, side).size)

  // The user gets that order, and is told that none is tighter only if the search said so.
  // With few fields, it always runs to the end.
  expect suggest(record)
    == Suggestion { fields: proposal.fields, is_smallest: is_few or found.is_smallest }
}

test "a proposal that's wrong or loose is replaced, and is no longer called the smallest" {
  (a, b, c) = (plain("a", 1, 1), plain("b", 8, 8), plain("c", 1, 1))
  proposal = Suggestion { fields: [a, b, c], is_smallest: true }
  expect vetted(proposal, record_of([a, c, b]))
    == Suggestion { fields: [a, c, b], is_smallest: false }
  expect vetted(proposal, record_of([a, b, c]))
    == Suggestion { fields: [b, a, c], is_smallest: false }
}

test "a proposal that leaves the busy fields scattered is replaced" {
  (a, b, c) = (plain("a", 1, 1), plain("b", 1, 1), plain("c", 1, 1, is_busy: true))
  proposal = Suggestion { fields: each([a, b, c], [b, c, a]), is_smallest: true }
  expect vetted(proposal, ticked([a, b, c])) == Suggestion { fields: [c, a, b], is_smallest: false }
}
