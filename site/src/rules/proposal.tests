// How good an order is found: in bytes, then in moves, and then in straddles. How close the moves
// come to the fewest is in shortest_patch.tests, sweep.tests and locks.tests.
import random
import ./cache { straddles_in_page }
import ./drawn { Length, lock, locked_fields, usual_fields }
import ./field { Shape }
import ./helpers {
  Sketch, both_sizes, expected_straddles, fields_of, is_never_larger, packed_and_busy, plain,
  record_of, straddle_tolerance,
}
import ./layout { lay_out }
import ./machine { Machine }
import ./pair { Pair, Side, both }
import ./record { with_move }
import ./suggestion { suggest }

fn padding_in(fields: [Field]) -> Int { Side.all.sum(side => lay_out(fields, side).padding()) }

// The most that moving one field saves, without growing on either machine.
fn saved_by_one_move(record: Record) -> Int {
  var least = both_sizes(record.fields)
  for from in record.fixed..record.fields.size {
    for to in record.fixed..record.fields.size {
      moved = with_move(record.fields, from, to)
      if both_sizes(moved) < least and is_never_larger(moved, record) { least = both_sizes(moved) }
    }
  }

  both_sizes(record.fields) - least
}

// Bytes

test "a large saving on one machine doesn't excuse a small loss on the other" {
  // The order a, c, b would take the left machine from 48 bytes to 32, and the right from 6 to 8.
  var fields: List<Field> = [plain("a", 1, 1), plain("b", 16, 16), plain("c", 1, 1)]
  fields[1].shapes.right = Shape { size: 1, alignment: 1 }
  fields[2].shapes.right = Shape { size: 4, alignment: 2 }
  expect propose(record_of(fields, fixed: 1)).fields == fields
}

test "a long record of usual fields gets as small as its bytes allow" (seed: u32, length: Length) {
  set_time_limit(120s)
  suggestion = suggest(record_of(usual_fields(seed, length)))
  expect suggestion.is_smallest
  for side in Side.all {
    layout = lay_out(suggestion.fields, side)
    expect layout.padding() < layout.alignment
  }
}

test "a long record fills the hole after its pinned fields" {
  // Bytes and words take turns, and the pins leave one hole of 7 bytes that can't be filled.
  fields = List.filled_by(64, id => {
    size = if id % 2 == 0 or id == 63 { 1 } else { 8 }
    Field { ..plain("f{id}", size, size), id }
  })

  suggestion = suggest(record_of(fields, fixed: 3))
  expect lay_out(suggestion.fields, :left).size == 31 * 8 + 33 + 7 and suggestion.is_smallest
}

test "locks that each start a line get the other fields between them" {
  // A lock, an array and three words fill a line exactly, and there are enough for twelve lines.
  fields = List.filled_by(60, id => {
    (size, alignment) = if id < 12 { (32, 8) } else if id < 48 { (8, 8) } else { (8, 64) }
    Field { ..plain("f{id}", size, alignment), id }
  })

  expect padding_in(suggest(record_of(fields)).fields) == 0
}

test "long records with a few locks lose most of their padding" {
  set_time_limit(120s)
  length = each(40, 64)
  var had = 0, has = 0
  for seed in 0..20 {
    fields = locked_fields(seed, length, spacing: 12)
    order = suggest(record_of(fields, fixed: seed % 4)).fields
    expect padding_in(order) < padding_in(fields)
    had += padding_in(fields)
    has += padding_in(order)
  }

  expect has <= had / 4
}

test "long records of odd shapes lose a third of their padding" {
  set_time_limit(120s)
  length = each(20, 40, 64)
  var rng = random.new(length)
  var had = 0, has = 0
  for fixed in 0..5 {
    fields = fields_of(List.filled_by(length, _ => Sketch {
      shapes: both(_ => (rng.between(1, 12), rng.below(5))),
      count: 1,
      is_busy: rng.chance(0.25),
    }))

    order = suggest(record_of(fields, fixed: fixed)).fields
    expect padding_in(order) < padding_in(fields)
    had += padding_in(fields)
    has += padding_in(order)
  }

  expect has <= had * 2 / 3
}

test "a long record isn't left a line too large for want of one move" {
  order = suggest(record_of(locked_fields(0, 64))).fields
  expect saved_by_one_move(record_of(order)) == 0
}

test "however long the record, no one move makes its suggestion tighter" (
  seed: u32,
  length: Length,
) {
  set_time_limit(120s)
  record = record_of(locked_fields(seed, length), fixed: seed % 4)
  expect saved_by_one_move(Record { ..record, fields: suggest(record).fields }) == 0
}

// Moves

test "where the search is cut short, a short patch gives up none of the bytes that the polish saves" {
  set_time_limit(120s)
  length = each(12, 24, 64)
  for seed in 0..8 {
    record = record_of(locked_fields(seed, 64)[..length], fixed: seed % 4)
    found = smallest_order(record.fields, record.fixed)
    proposal = propose(record)

    // Only an order that keeps the rules is ever suggested.
    expect suggest(record).fields == proposal.fields
    expect both_sizes(proposal.fields) <= both_sizes(with_few_straddles(record, found.fields))
  }
}

test "beside a lock, where one move is enough, at most two are offered" {
  set_time_limit(120s)
  var tried = 0
  for seed in 0..120 {
    var fields = usual_fields(seed, 24)
    fields[7] = Field { ..fields[7], shapes: lock, count: 1 }
    record = record_of(fields, fixed: seed % 3)
    order = suggest(record).fields
    saved = both_sizes(fields) - both_sizes(order)
    if saved == 0 or saved_by_one_move(record) < saved { continue }
    expect moved_ids(fields, order).size <= 2
    tried += 1
  }

  expect tried >= 10
}

// Straddles

test "a busy field is moved off a line's edge, even where that saves no bytes" {
  fields = [plain("a", 56, 8), plain("b", 16, 8, is_busy: true), plain("c", 56, 8)]
  expect suggest(record_of(fields, fixed: 1)).fields.map(field => field.name) == ["a", "c", "b"]
}

test "a busy field is moved off a line's edge, even at the end of a long record" {
  // Fields that take whole lines come first, and then trios whose middle field straddles.
  (lines, trios) = each((11, 3), (37, 1), (61, 1))
  var fields = List.filled(lines, plain("line", 64, 8))
  for _ in 0..trios {
    fields.extend([plain("a", 56, 8), plain("b", 16, 8, is_busy: true), plain("c", 56, 8)])
  }

  for id in 0..fields.size { fields[id].id = id }
  record = record_of(fields)
  order = suggest(record).fields
  for side in Side.all {
    expect straddles_in_page(fields, side, record.machines.at(side)) > 0
    expect straddles_in_page(order, side, record.machines.at(side)) == 0
  }
}

test "neither the present order nor one more move is as small with fewer straddles per record" (
  sketches: [Sketch; 5],
  machines: Pair<Machine>,
) {
  set_time_limit(120s)
  fields = each(fields_of(sketches), packed_and_busy(sketches))
  record = Record { ..record_of(fields), machines }
  order = suggest(record).fields
  least = expected_straddles(order, machines)
  for rival in List.filled_by(25, n => with_move(order, n / 5, n % 5)) + [record.fields] {
    if both_sizes(rival) > both_sizes(order) or not is_never_larger(rival, record) { continue }

    // For a tighter record, a short patch comes first.
    is_longer = moved_ids(fields, rival).size > moved_ids(fields, order).size
    if is_longer and both_sizes(order) < both_sizes(fields) { continue }
    expect least < expected_straddles(rival, machines) + straddle_tolerance
  }
}

test "with twenty fields, the polish has time to finish, so an offer for straddles brings no other" {
  set_time_limit(120s)
  for seed in 0..30 {
    tight = suggest(record_of(usual_fields(seed, 20))).fields
    order = suggest(record_of(tight)).fields
    expect both_sizes(order) == both_sizes(tight)
    expect suggest(record_of(order)).fields == order
  }
}
