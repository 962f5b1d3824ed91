import ../rules/answers { Answers }
import ../rules/samples { Sample }
import ./members { read_struct }
import ./tokens { tokens_of }

// The opening, each field's text and the closing.
fn parts(text: Str) -> List<Text> {
  tokens = tokens_of(text)
  members = read_struct(tokens, Answers {}, Sample.blank.record().machines).members
  (frame, sources) = sources_of(tokens, members)
  [frame.opening] + sources.map(it => it.above + it.code + it.after) + [frame.closing]
}

fn fields(body: Str) -> Text {
  all = parts("struct s \{\n{body}\n};")
  all[1..all.size - 1].join("|")
}

test "a field has the lines above it, and the comment that ends its own" {
  expect fields(
    "  u8 a; // one\n\n  /* two\n   */\n  /* three */ u8 b; /* four\n five */ \n  u8 c;"
  ) == "  u8 a; // one|\n  /* two\n   */\n  /* three */ u8 b; /* four\n five */ |  u8 c;"
}

test "the comments around the fields stay with the braces" {
  expect parts("/** a */\nstruct s\n\{ // b\n\tu8 c;\n\n\t/* d */\n } ; /* e */\n")
    == ["/** a */\nstruct s\n\{ // b", "\tu8 c;", "\n\t/* d */\n } ; /* e */\n"]
}

test "a struct on one line gets a line for each field" {
  expect parts("struct s \{ u8 a; u8 b; /* c */ };")
    == ["struct s \{", "\tu8 a; /* c */", "\tu8 b;", "};"]
}

test fields {
  "  // x\n  u8\t\ta, *b[2]; // y"     => "  // x\n  u8\t\ta; // y|  u8\t\t*b[2];"
  " u8 a; /* x */ u16 b; // y"         => " u8 a; /* x */ // y| u16 b;"
  " const char* a,b __aligned(2);"     => " const char* a;| const char b __aligned(2);"
  " u8 a, // x\n    b; // y"           => " u8 a; // x| u8 b; // y"
  " long /* x */ int a, b;"            => " long /* x */ int a;| long int b;"
  " u8 a; union \{\n  u8 b;\n }; // x" => " u8 a;| union \{\n  u8 b;\n }; // x"
}

test "a body that two fields share defines its names only once" {
  expect fields(" struct p \{\n  u8 x; // x\n } a, b;")
    == " struct p \{\n  u8 x; // x\n } a;| struct \{\n  u8 x;\n } b;"
  expect fields(" enum e \{ X } a, b;") == " enum e \{ X } a;| enum e b;"
  expect fields(" enum \{ X, Y } const a, b;") == " enum \{ X, Y } const a;| int const b;"
  expect fields(" enum\{X}const a,b;") == " enum\{X}const a;| int const b;"
}
