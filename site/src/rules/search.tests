import ./helpers { Sketch, fields_of, plain }
import ./samples { Sample }

fn sizes(fields: [Field]) -> (Int, Int) {
  (lay_out(fields, :left).size, lay_out(fields, :right).size)
}

// The least sum of sizes over every order of the fields from `from` on that's within the limits.
fn least_by_trying_all(edit fields: List<Field>, from: Int, limits: (Int, Int)) -> Int {
  (left, right) = sizes(fields)
  var least = if left <= limits.0 and right <= limits.1 { left + right } else { Int.max_value() }
  for next in from..fields.size {
    fields.swap(from, next)
    least = min(least, least_by_trying_all(edit fields, from + 1, limits))
    fields.swap(from, next)
  }

  least
}

test "small fields fill the hole after the fixed ones, which sorting would leave" {
  fields = [plain("a", 1, 1), plain("b", 8, 8), plain("c", 4, 4), plain("d", 2, 2)]
  expect smallest_order(fields, 1).fields.map(field => field.name) == ["a", "d", "c", "b"]
}

test "a search that runs out of steps says so" {
  fields = Sample.connection.record().fields
  expect smallest_order(fields, 2, max_steps: 3) == Found { fields, is_smallest: false }
  found = smallest_order(fields, 2)
  expect found.is_smallest and sizes(found.fields) == (80, 64)
}

test "finds as small an order as trying them all" (sketches: [Sketch; 6]) {
  fixed = each(1, 2)
  var fields = fields_of(sketches)
  limits = sizes(fields)
  found = smallest_order(fields, fixed)
  (left, right) = sizes(found.fields)
  expect found.is_smallest and left <= limits.0 and right <= limits.1
  expect found.fields[..fixed] == fields[..fixed]
  expect found.fields.sorted_by(field => field.id) == fields
  expect left + right == least_by_trying_all(edit fields, fixed, limits)
}
