import ./cache { straddlers }
import ./field { Shape }
import ./helpers { Sketch, fields_of, plain }
import ./moves { moved_ids }
import ./samples { Sample }

fn record_of(fields: [Field], fixed: Size = 0) -> Record {
  Record { ..Sample.blank.record(), fields, fixed }
}

test "the connection loses its holes and its straddles in a few moves" {
  record = Sample.connection.record()
  suggestion = suggest(record)
  layouts = Side.all.map(side => lay_out(suggestion.fields, side))
  expect layouts.map(layout => layout.size) == [80, 64] and suggestion.is_smallest
  expect straddlers(suggestion.fields, layouts[0], record.machines.left) == []
  expect straddlers(suggestion.fields, layouts[1], record.machines.right) == []
  expect moved_ids(record.fields, suggestion.fields).size <= 4
}

test "an order that can't be bettered is left as it is" {
  fields = [plain("a", 1, 1), plain("b", 2, 2), plain("c", 4, 4)]
  expect suggest(record_of(fields)) == Suggestion { fields, is_smallest: true }
  expect suggest(record_of([])) == Suggestion { fields: [], is_smallest: true }
}

test "a busy field is moved off a line's edge, even where that saves no bytes" {
  fields = [plain("a", 56, 8), plain("b", 16, 8, is_busy: true), plain("c", 56, 8)]
  expect suggest(record_of(fields, fixed: 1)).fields.map(field => field.name) == ["a", "c", "b"]
}

test "a large saving on one machine doesn't excuse a small loss on the other" {
  // The order a, c, b would take the left machine from 48 bytes to 32, and the right from 6 to 8.
  var fields: List<Field> = [plain("a", 1, 1), plain("b", 16, 16), plain("c", 1, 1)]
  fields[1].shapes.right = Shape { size: 1, alignment: 1 }
  fields[2].shapes.right = Shape { size: 4, alignment: 2 }
  expect propose(record_of(fields, fixed: 1)).fields == fields
}

test "the check never has to turn a proposal down" (sketches: List<Sketch>, fixed: u8) {
  fields = fields_of(sketches[..min(sketches.size, 9)])
  record = record_of(fields, fixed: min(fixed % 4, fields.size))
  proposal = propose(record)
  expect keeps_the_rules(proposal.fields, record)

  // Polishing gives up none of the bytes that the search saved.
  found = smallest_order(fields, record.fixed)
  expect Side.all.sum(side => lay_out(proposal.fields, side).size)
    <= Side.all.sum(side => lay_out(found.fields, side).size)

  // The user gets that order, and is told that none is tighter only if the search said so.
  expect suggest(record) == Suggestion { fields: proposal.fields, is_smallest: found.is_smallest }
}
