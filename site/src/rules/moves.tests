import ./helpers { plain }

fn moved(before: Str, after: Str) -> Text {
  old_fields = before.bytes.map(letter => plain("{Char(letter)}", 1, 1))
  new_fields = after.bytes.map(letter => plain("{Char(letter)}", 1, 1))
  moved_ids(old_fields, new_fields).map(id => "{Char(u8(id))}").join("")
}

expect moved("", "") == ""
expect moved("cab", "cab") == ""
expect moved("abcde", "bcdea") == "a"
expect moved("abcde", "eabcd") == "e"
expect moved("fedcba", "aedcbf") == "af"
expect moved("abcd", "dcba").size == 3

test "the fields that aren't moved keep their order, and no more of them could" (keys: [u8; 8]) {
  before = List.filled_by(8, id => Field { ..plain("f", 1, 1), id })
  after = before.sorted_by(field => keys[field.id])
  ids = after.map(field => field.id)
  picked_up = moved_ids(before, after)
  unmoved = ids.filter(id => not picked_up.has(id))
  expect unmoved == unmoved.sorted() and unmoved.size + picked_up.size == 8
  for subset in 0..256 {
    others = ids.filter(id => (subset & (1 << id)) != 0)
    expect others.size <= unmoved.size or others != others.sorted()
  }
}
