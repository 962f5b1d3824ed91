import random
import ./field { Shape }
import ./helpers {
  Sketch, expected_straddles, fields_of, is_scattered, record_of, sizes, straddle_tolerance, usual,
}
import ./kind { Kind }
import ./machine { Machine }
import ./moves { moved_ids }
import ./pair { Side }
import ./samples { Sample }
import ./search { smallest_order }
import ./suggestion { suggest }

// Visits every order of the fields from `from` on.
fn for_each_order(edit fields: List<Field>, from: Int, visit: fn([Field])) {
  if from == fields.size { visit(fields) }
  for next in from..fields.size {
    fields.swap(from, next)
    for_each_order(edit fields, from + 1, visit)
    fields.swap(from, next)
  }
}

// No allowed order is smaller than the suggestion. If that's tighter than the record, or puts the
// busy fields first, none that's as small takes fewer moves, or as few with fewer straddles.
fn expect_the_best(record: Record) {
  suggestion = suggest(record)
  (had, has) = (sizes(record.fields), sizes(suggestion.fields))
  moves = moved_ids(record.fields, suggestion.fields).size
  straddles = expected_straddles(suggestion.fields, record.machines)
  expect suggestion.is_smallest

  // The busy fields may be left scattered only if nothing is offered, since no order is allowed.
  was_scattered = record.is_busy_first and is_scattered(record.fields, record.fixed)
  stays_scattered = record.is_busy_first and is_scattered(suggestion.fields, record.fixed)
  expect not stays_scattered or moves == 0

  var fields: List<Field> = record.fields
  for_each_order(edit fields, record.fixed, rival => {
    if record.is_busy_first and is_scattered(rival, record.fixed) { return }
    (left, right) = sizes(rival)
    if left > had.0 or right > had.1 or left + right > has.0 + has.1 { return }
    expect left + right == has.0 + has.1 and not stays_scattered
    if has == had and not was_scattered { return }
    rival_moves = moved_ids(record.fields, rival).size
    expect rival_moves >= moves
    expect rival_moves > moves
      or straddles < expected_straddles(rival, record.machines) + straddle_tolerance
  })
}

// With the box clear, with it ticked, and with it ticked once the busy fields are first.
fn expect_the_best_either_way(record: Record) {
  expect_the_best(record)
  ticked = Record { ..record, is_busy_first: true }
  expect_the_best(ticked)
  gathered = record.fields[record.fixed..].sorted_by(field => not field.is_busy)
  expect_the_best(Record { ..ticked, fields: record.fields[..record.fixed] + gathered })
}

test "of the smallest orders, it takes the fewest moves, and then the fewest straddles" (
  sketches: [Sketch; 6],
  machines: Pair<Machine>,
) {
  set_time_limit(120s)
  for fixed in 0..=6 {
    expect_the_best_either_way(Record {
      ..Sample.blank.record(),
      fields: fields_of(sketches),
      fixed,
      machines,
    })
  }
}

test "that's still so with eight free fields, usual or odd, after any number of pinned ones" {
  set_time_limit(120s)
  seed = each(0..24)
  var rng = random.new(seed)
  fixed = if seed < 2 { 56 } else { seed % 3 }
  fields = if seed % 2 == 0 {
    List.filled_by(fixed + 8, id => Field {
      ..usual("f{id}", Kind.all[rng.below(5)], count: rng.between(1, 3), is_busy: rng.chance(0.5)),
      id,
    })
  } else {
    fields_of(List.filled_by(fixed + 8, _ => Sketch {
      shapes: both(_ => (rng.between(1, 12), rng.below(5))),
      count: 1,
      is_busy: rng.chance(0.5),
    }))
  }

  expect_the_best_either_way(record_of(fields, fixed: fixed))
}

// Small fields, with alignments of up to 2 to the `most_power`.
fn odd_record(seed: Int, length: Int, most_power: Int) -> Record {
  var rng = random.new(seed)
  fields = List.filled_by(length, id => Field {
    id,
    name: "f{id}",
    shapes: both(_ => Shape {
      size: rng.between(1, 12),
      alignment: 1 << rng.between(0, most_power),
    }),
  })

  record_of(fields)
}

test "eight fields get the exact choice even where a long record's steps would run out" {
  set_time_limit(120s)
  records = List.filled_by(40, seed => odd_record(seed, 8, 12))
  hard = records.filter(record => not smallest_order(record.fields, 0).is_smallest)
  expect not hard.is_empty()
  for record in hard { expect_the_best(record) }
}

test "a patch isn't shortened by moving bytes from one machine to the other" {
  set_time_limit(120s)
  for seed in 0..2000 {
    record = odd_record(seed, 5, 3)
    mirrored = record.fields.map(field => Field {
      ..field,
      shapes: Pair { left: field.shapes.right, right: field.shapes.left },
    })

    expect_the_best(record)
    expect_the_best(Record { ..record, fields: mirrored })
  }
}
