import random
import ./cache { straddlers, straddles_in_page }
import ./drawn { Length, lock, locked_fields, usual_fields }
import ./field { Shape }
import ./helpers {
  Sketch, expected_straddles, fields_of, is_scattered, packed_and_busy, plain, record_of,
  straddle_tolerance,
}
import ./machine { Machine }
import ./moves { moved_ids }
import ./pair { Pair, both }
import ./record { with_move }
import ./samples { Sample }
import ./search { smallest_order }

test "the connection loses its holes and its straddles in a few moves" {
  record = Sample.connection.record()
  suggestion = suggest(record)
  layouts = Side.all.map(side => lay_out(suggestion.fields, side))
  expect layouts.map(layout => layout.size) == [80, 64] and suggestion.is_smallest
  expect straddlers(suggestion.fields, layouts[0], record.machines.left) == []
  expect straddlers(suggestion.fields, layouts[1], record.machines.right) == []
  expect moved_ids(record.fields, suggestion.fields).size <= 4
}

test "an order that can't be bettered is left as it is" {
  fields = [plain("a", 1, 1), plain("b", 2, 2), plain("c", 4, 4)]
  expect suggest(record_of(fields)) == Suggestion { fields, is_smallest: true }
  expect suggest(record_of([])) == Suggestion { fields: [], is_smallest: true }
}

test "a busy field is moved off a line's edge, even where that saves no bytes" {
  fields = [plain("a", 56, 8), plain("b", 16, 8, is_busy: true), plain("c", 56, 8)]
  expect suggest(record_of(fields, fixed: 1)).fields.map(field => field.name) == ["a", "c", "b"]
}

test "a large saving on one machine doesn't excuse a small loss on the other" {
  // The order a, c, b would take the left machine from 48 bytes to 32, and the right from 6 to 8.
  var fields: List<Field> = [plain("a", 1, 1), plain("b", 16, 16), plain("c", 1, 1)]
  fields[1].shapes.right = Shape { size: 1, alignment: 1 }
  fields[2].shapes.right = Shape { size: 4, alignment: 2 }
  expect propose(record_of(fields, fixed: 1)).fields == fields
}

test "the check never has to turn a proposal down" (sketches: List<Sketch>, fixed: u8) {
  fields = fields_of(sketches[..min(sketches.size, 9)])
  record = record_of(fields, fixed: min(fixed % 4, fields.size))
  proposal = propose(record)
  expect keeps_the_rules(proposal.fields, record)

  // Polishing gives up none of the bytes that the search saved.
  found = smallest_order(fields, record.fixed)
  is_few = fields.size - record.fixed <= 8
  expect Side.all.sum(side => lay_out(proposal.fields, side).size)
    <= Side.all.sum(side => lay_out(found.fields, side).size)

  // The user gets that order, and is told that none is tighter only if the search said so.
  // With few fields, it always runs to the end.
  expect suggest(record)
    == Suggestion { fields: proposal.fields, is_smallest: is_few or found.is_smallest }
}

test "a proposal that's wrong or loose is replaced, and is no longer called the smallest" {
  (a, b, c) = (plain("a", 1, 1), plain("b", 8, 8), plain("c", 1, 1))
  proposal = Suggestion { fields: [a, b, c], is_smallest: true }
  expect vetted(proposal, record_of([a, c, b]))
    == Suggestion { fields: [a, c, b], is_smallest: false }
  expect vetted(proposal, record_of([a, b, c]))
    == Suggestion { fields: [b, a, c], is_smallest: false }
}

test "neither the present order nor one more move is as small with fewer straddles per record" (
  sketches: [Sketch; 5],
  machines: Pair<Machine>,
) {
  set_time_limit(120s)
  fields = each(fields_of(sketches), packed_and_busy(sketches))
  record = Record { ..record_of(fields), machines }
  order = suggest(record).fields
  least = expected_straddles(order, machines)
  for rival in List.filled_by(25, n => with_move(order, n / 5, n % 5)) + [record.fields] {
    if both_sizes(rival) > both_sizes(order) or not is_never_larger(rival, record) { continue }

    // For a tighter record, a short patch comes first.
    is_longer = moved_ids(fields, rival).size > moved_ids(fields, order).size
    if is_longer and both_sizes(order) < both_sizes(fields) { continue }
    expect least < expected_straddles(rival, machines) + straddle_tolerance
  }
}

// From here on, records are as long as real ones, so the limits on steps and work come into play.
fn padding_in(fields: [Field]) -> Int { Side.all.sum(side => lay_out(fields, side).padding()) }

test "a long record of usual fields gets as small as its bytes allow" (seed: u32, length: Length) {
  set_time_limit(120s)
  suggestion = suggest(record_of(usual_fields(seed, length)))
  expect suggestion.is_smallest
  for side in Side.all {
    layout = lay_out(suggestion.fields, side)
    expect layout.padding() < layout.alignment
  }
}

test "a long record fills the hole after its pinned fields" {
  // Bytes and words take turns, and the pins leave one hole of 7 bytes that can't be filled.
  fields = List.filled_by(64, id => {
    size = if id % 2 == 0 or id == 63 { 1 } else { 8 }
    Field { ..plain("f{id}", size, size), id }
  })

  suggestion = suggest(record_of(fields, fixed: 3))
  expect lay_out(suggestion.fields, :left).size == 31 * 8 + 33 + 7 and suggestion.is_smallest
}

test "locks that each start a line get the other fields between them" {
  // A lock, an array and three words fill a line exactly, and there are enough for twelve lines.
  fields = List.filled_by(60, id => {
    (size, alignment) = if id < 12 { (32, 8) } else if id < 48 { (8, 8) } else { (8, 64) }
    Field { ..plain("f{id}", size, alignment), id }
  })

  expect padding_in(suggest(record_of(fields)).fields) == 0
}

test "long records with a few locks lose most of their padding" {
  set_time_limit(120s)
  length = each(40, 64)
  var had = 0, has = 0
  for seed in 0..20 {
    fields = locked_fields(seed, length, spacing: 12)
    order = suggest(record_of(fields, fixed: seed % 4)).fields
    expect padding_in(order) < padding_in(fields)
    had += padding_in(fields)
    has += padding_in(order)
  }

  expect has <= had / 4
}

test "long records of odd shapes lose a third of their padding" {
  set_time_limit(120s)
  length = each(20, 40, 64)
  var rng = random.new(length)
  var had = 0, has = 0
  for fixed in 0..5 {
    fields = fields_of(List.filled_by(length, _ => Sketch {
      shapes: both(_ => (rng.between(1, 12), rng.below(5))),
      count: 1,
      is_busy: rng.chance(0.25),
    }))

    order = suggest(record_of(fields, fixed: fixed)).fields
    expect padding_in(order) < padding_in(fields)
    had += padding_in(fields)
    has += padding_in(order)
  }

  expect has <= had * 2 / 3
}

test "a busy field is moved off a line's edge, even at the end of a long record" {
  // Fields that take whole lines come first, and then trios whose middle field straddles.
  (lines, trios) = each((11, 3), (37, 1), (61, 1))
  var fields = List.filled(lines, plain("line", 64, 8))
  for _ in 0..trios {
    fields.extend([plain("a", 56, 8), plain("b", 16, 8, is_busy: true), plain("c", 56, 8)])
  }

  for id in 0..fields.size { fields[id].id = id }
  record = record_of(fields)
  order = suggest(record).fields
  for side in Side.all {
    expect straddles_in_page(fields, side, record.machines.at(side)) > 0
    expect straddles_in_page(order, side, record.machines.at(side)) == 0
  }
}

// The most that moving one field saves, without growing on either machine.
fn saved_by_one_move(record: Record) -> Int {
  var least = both_sizes(record.fields)
  for from in record.fixed..record.fields.size {
    for to in record.fixed..record.fields.size {
      moved = with_move(record.fields, from, to)
      if both_sizes(moved) < least and is_never_larger(moved, record) { least = both_sizes(moved) }
    }
  }

  both_sizes(record.fields) - least
}

test "a long record isn't left a line too large for want of one move" {
  order = suggest(record_of(locked_fields(0, 64))).fields
  expect saved_by_one_move(record_of(order)) == 0
}

test "however long the record, no one move makes its suggestion tighter" (
  seed: u32,
  length: Length,
) {
  set_time_limit(120s)
  record = record_of(locked_fields(seed, length), fixed: seed % 4)
  expect saved_by_one_move(Record { ..record, fields: suggest(record).fields }) == 0
}

test "with twenty fields, the polish has time to finish, so an offer for straddles brings no other" {
  set_time_limit(120s)
  for seed in 0..30 {
    tight = suggest(record_of(usual_fields(seed, 20))).fields
    order = suggest(record_of(tight)).fields
    expect both_sizes(order) == both_sizes(tight)
    expect suggest(record_of(order)).fields == order
  }
}

test "beside a lock, where one move is enough, at most two are offered" {
  set_time_limit(120s)
  var tried = 0
  for seed in 0..120 {
    var fields = usual_fields(seed, 24)
    fields[7] = Field { ..fields[7], shapes: lock, count: 1 }
    record = record_of(fields, fixed: seed % 3)
    order = suggest(record).fields
    saved = both_sizes(fields) - both_sizes(order)
    if saved == 0 or saved_by_one_move(record) < saved { continue }
    expect moved_ids(fields, order).size <= 2
    tried += 1
  }

  expect tried >= 10
}

// These were recorded before there was a "Busy fields first" box.
test "with the box clear, drawn records get the very orders that they did before" {
  set_time_limit(120s)
  (length, recorded) = each((6, 464347121), (12, 576363582), (24, 994643094), (64, 874106512))
  var digest = 0
  for seed in 0..12 {
    fields = if seed % 3 == 0 { locked_fields(seed, 64) } else { usual_fields(seed, 64) }
    var record = record_of(fields[..length], fixed: seed % 4)

    // Once the record is tight, the second offer is for fewer straddles.
    for _ in 0..2 {
      suggestion = suggest(record)
      for number in suggestion.fields.map(field => field.id) + [Int(suggestion.is_smallest)] {
        digest = (digest * 67 + number) % 1_000_000_007
      }

      record.fields = suggestion.fields
    }
  }

  expect digest == recorded
}

// From here on, "Busy fields first" is ticked.
fn ticked(fields: [Field], fixed: Size = 0) -> Record {
  Record { ..record_of(fields, fixed: fixed), is_busy_first: true }
}

test "the busy fields are put first where that saves nothing, and not where it costs bytes" {
  (a, b, c) = (plain("a", 4, 4), plain("b", 4, 4), plain("c", 8, 8, is_busy: true))
  expect suggest(ticked([a, b, c])) == Suggestion { fields: [c, a, b], is_smallest: true }
  expect suggest(ticked([a, b, c], fixed: 1)) == Suggestion { fields: [a, b, c], is_smallest: true }
}

test "putting the busy fields first grows neither machine, whatever it saves on the other" {
  // The order a, c, b would take the left machine from 48 bytes to 32, and the right from 6 to 8.
  var fields: List<Field> = [plain("a", 1, 1), plain("b", 16, 16), plain("c", 1, 1, is_busy: true)]
  fields[1].shapes.right = Shape { size: 1, alignment: 1 }
  fields[2].shapes.right = Shape { size: 4, alignment: 2 }
  expect suggest(ticked(fields, fixed: 1)) == Suggestion { fields, is_smallest: true }
}

test "a proposal that leaves the busy fields scattered is replaced" {
  (a, b, c) = (plain("a", 1, 1), plain("b", 1, 1), plain("c", 1, 1, is_busy: true))
  proposal = Suggestion { fields: each([a, b, c], [b, c, a]), is_smallest: true }
  expect vetted(proposal, ticked([a, b, c])) == Suggestion { fields: [c, a, b], is_smallest: false }
}

test "where all the free fields are busy, or none is, the box changes nothing" (seed: u16) {
  set_time_limit(120s)
  (fixed, is_busy) = (Int(seed % 3), seed % 2 == 0)
  var fields: List<Field> = copy locked_fields(seed, 64)[..3 + seed % 23]
  for position in fixed..fields.size { fields[position].is_busy = is_busy }
  expect suggest(ticked(fields, fixed: fixed)) == suggest(record_of(fields, fixed: fixed))
}

test "once the busy fields are first, no move that keeps them so is left to cure a straddle" (
  sketches: [Sketch; 6],
  machines: Pair<Machine>,
) {
  set_time_limit(120s)
  var fields = packed_and_busy(sketches)
  for position in 3..6 { fields[position].is_busy = false }
  order = suggest(Record { ..ticked(fields), machines }).fields
  least = expected_straddles(order, machines)
  expect not is_scattered(order, 0)
  expect order == fields or least < expected_straddles(fields, machines)
  for rival in List.filled_by(36, n => with_move(order, n / 6, n % 6)) {
    expect is_scattered(rival, 0)
      or least < expected_straddles(rival, machines) + straddle_tolerance
  }
}

test "a long record's busy fields are put first, and stay so through the offers that follow" {
  set_time_limit(120s)
  length = each(12, 24, 64)
  for seed in 0..8 {
    fields = if seed % 2 == 0 { locked_fields(seed, 64) } else { usual_fields(seed, 64) }
    var record = ticked(fields[..length], fixed: seed % 4)
    for _ in 0..2 {
      proposal = propose(record)
      if (seed, length) == (6, 64) {
        // With its busy fields first, this one needs 19 lines on Heron. It has 18.
        expect proposal.fields == fields
      } else {
        expect not is_scattered(proposal.fields, record.fixed)
      }

      expect suggest(record)
        == Suggestion { fields: proposal.fields, is_smallest: proposal.is_smallest }
      record.fields = proposal.fields
    }
  }
}
