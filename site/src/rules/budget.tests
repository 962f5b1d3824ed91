import ./helpers { plain }

// These take 24 bytes on the left, in multiples of 8, and 12 on the right, in multiples of 4.
fn budget() -> Budget {
  var fields: List<Field> = [plain("a", 1, 1), plain("b", 8, 8), plain("c", 1, 1)]
  fields[1].shapes.right = plain("b", 4, 4).shapes.right
  Budget(fields)
}

fn ends(left: Int, right: Int) -> Pair<Int> { Pair { left, right } }

test "neither machine may grow, whatever the other saves" {
  expect budget().allows(ends(24, 12))
  expect not budget().allows(ends(25, 6)) and not budget().allows(ends(10, 13))
}

test "the sum counts each machine's tail padding" {
  expect budget().at_most(28).allows(ends(16, 9)) and not budget().at_most(27).allows(ends(16, 9))
  tighter = budget().tighter_than(ends(17, 9))
  expect tighter.allows(ends(24, 8)) and tighter.allows(ends(16, 12))
  expect not tighter.allows(ends(17, 9))
}
