fn texts(text: Str) -> Text { tokens_of(text).map(token => token.text).join("|") }

test texts {
  "u8 *a[0x10];"            => "u8|*|a|[|0x10|]|;|"
  "a/* b; */c // d; /*\ne"  => "a|c|e|"
  "a /*/ b */ c /* // */ d" => "a|c|d|"
  `'}' '\'' "/* \\" x`      => `'}'|'\''|"/* \\"|x|`
  "/* # süß \\\n */ größe"  => "gr|ö|ß|e|"
}

test "a token knows its line" {
  expect tokens_of("a\n/* b\n */ c // d\n\ne").map(token => token.line) == [1, 3, 5, 5]
}

test "the tokens stop at the line that can't be cut" {
  (rest, why) = each(
    ("/*/\nb", "This comment is never closed."),
    ("'}\n'", "This quote is never closed."),
    ("// so \\ \nu8 b;", "A backslash joins a line of this comment to the next."),
    ("/* so *\\\n/ u8 b; /* */", "A backslash joins a line of this comment to the next."),
  )
  expect tokens_of("a\n{rest}").map(token => (token.line, token.sort))
    == [(1, Sort.word), (2, Sort.fault(why))]
}

const pieces: [Str] = ["/", "*", "\n", " ", "\\", "'", "\"", "a", "1", "é", "#"]

test "no text is lost" (picks: List<u8>) {
  text = picks.map(pick => pieces[Int(pick) % pieces.size]).join("")
  expect joined(tokens_of(text)) == text
}
