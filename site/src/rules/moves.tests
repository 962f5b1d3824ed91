import ./helpers { plain }

fn moved(before: Str, after: Str) -> Text {
  old_fields = before.bytes.map(letter => plain("{Char(letter)}", 1, 1))
  new_fields = after.bytes.map(letter => plain("{Char(letter)}", 1, 1))
  moved_ids(old_fields, new_fields).map(id => "{Char(u8(id))}").join("")
}

expect moved("", "") == ""
expect moved("cab", "cab") == ""
expect moved("abcde", "bcdea") == "a"
expect moved("abcde", "eabcd") == "e"
expect moved("fedcba", "aedcbf") == "af"
expect moved("abcd", "dcba").size == 3
