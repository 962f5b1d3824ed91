// Tells how far a new order is from an old one, as a reviewer of the patch would see it.
import ./field { Field }

// The ids of the fewest fields that have to be picked up and put elsewhere, in their new order.
pub fn moved_ids(before: [Field], after: [Field]) -> List<Int> {
  var old_positions = Map<Int, Int>()
  for position, field in before { old_positions[field.id] = position }

  stays = longest_rising(after.map(field => old_positions.get(field.id) else panic("a new field")))
  var moved = List<Int>()
  for position, field in after {
    if not stays[position] { moved.push(field.id) }
  }

  moved
}

// Marks a longest rising subsequence, which is found by patience sorting.
fn longest_rising(numbers: [Int]) -> List<Bool> {
  // tails[n] is the position of the least number that ends a rising run of n + 1.
  var tails = List<Int>(), previous = List<Int?>()
  for position, number in numbers {
    length = tails.partition_point(tail => numbers[tail] < number)
    previous.push(if length > 0 { tails[length - 1] } else { none })
    if length == tails.size { tails.push(position) } else { tails[length] = position }
  }

  var is_in_run = List.filled(numbers.size, false), next: Int? = tails.last()
  while next is some(position) {
    is_in_run[position] = true
    next = previous[position]
  }

  is_in_run
}
