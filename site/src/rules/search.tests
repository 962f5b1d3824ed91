import ./helpers { Sketch, fields_of, plain, sizes }
import ./layout { lay_out, record_alignment }
import ./samples { Sample }

// The least sum of sizes over every order of the fields from `from` on that's within the limits.
fn least_by_trying_all(edit fields: List<Field>, from: Int, limits: (Int, Int)) -> Int {
  (left, right) = sizes(fields)
  var least = if left <= limits.0 and right <= limits.1 { left + right } else { Int.max_value() }
  for next in from..fields.size {
    fields.swap(from, next)
    least = min(least, least_by_trying_all(edit fields, from + 1, limits))
    fields.swap(from, next)
  }

  least
}

// The same, for records that have too many orders to try. For each set of free fields, it lists all
// the places where they can end, in whatever order. Unlike the search, it never prunes or groups.
fn least_by_subsets(fields: [Field], fixed: Size) -> Int {
  free = fields[fixed..]
  var ends_of = List.filled(1 << free.size, Set<Pair<Int>>())
  ends_of[0].add(both(side => lay_out(fields[..fixed], side).slots.last()?.end else 0))
  for subset in 0..ends_of.size {
    for ends in copy ends_of[subset] {
      for i, field in free {
        if (subset & (1 << i)) != 0 { continue }
        next = both(side => round_up(ends.at(side), field.alignment(side)) + field.bytes(side))
        ends_of[subset | (1 << i)].add(next)
      }
    }
  }

  limits = sizes(fields)
  var least = Int.max_value()
  for ends in ends_of[ends_of.size - 1] {
    size = both(side => round_up(ends.at(side), record_alignment(fields, side)))
    if size.left <= limits.0 and size.right <= limits.1 {
      least = min(least, size.left + size.right)
    }
  }

  least
}

test "small fields fill the hole after the fixed ones, which sorting would leave" {
  fields = [plain("a", 1, 1), plain("b", 8, 8), plain("c", 4, 4), plain("d", 2, 2)]
  expect smallest_order(fields, 1).fields.map(field => field.name) == ["a", "d", "c", "b"]
}

test "a search that runs out of steps says so" {
  fields = Sample.connection.record().fields
  expect smallest_order(fields, 2, max_steps: 3) == Found { fields, is_smallest: false }
  found = smallest_order(fields, 2)
  expect found.is_smallest and sizes(found.fields) == (80, 64)
}

test "finds as small an order as trying them all" (sketches: [Sketch; 6]) {
  set_time_limit(120s)
  var fields = fields_of(sketches)
  limits = sizes(fields)
  for fixed in 0..=6 {
    found = smallest_order(fields, fixed)
    (left, right) = sizes(found.fields)
    expect found.is_smallest and left <= limits.0 and right <= limits.1
    expect found.fields[..fixed] == fields[..fixed]
    expect found.fields.sorted_by(field => field.id) == fields
    expect left + right == least_by_trying_all(edit fields, fixed, limits)
  }
}

type Choice = Int where 0 <= it <= 3

// With few shapes to choose from, some fields are alike on both machines, and some on just one.
test "ten fields are called smallest only if they are, however few the steps" (
  sketches: [Sketch; 4],
  choices: [Pair<Choice>; 10],
  fixed: Choice,
) {
  set_time_limit(120s)
  fields = fields_of(choices.map(choice => Sketch {
    ..sketches[choice.left],
    shapes: both(side => sketches[choice.at(side)].shapes.at(side)),
  }))

  least = least_by_subsets(fields, fixed)
  for max_steps in [0, 1, 9, 10, 11, 30, 300, 3000, 1_000_000] {
    found = smallest_order(fields, fixed, max_steps: max_steps)
    (left, right) = sizes(found.fields)
    expect if found.is_smallest { left + right == least } else { max_steps < 1_000_000 }
  }
}
