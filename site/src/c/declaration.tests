import ../rules/helpers { usual }
import ../rules/kind { Kind }
import ../rules/samples { Sample }
import ../rules/source { Frame }
import ./cases { ring, session }
import ./pasting { notes_of, over, text_of }

// What becomes of these lines after a change to their first field.
fn after(lines: Str, change: fn(edit Field)) -> Text {
  var record = Sample.blank.record()
  record.answers.lengths["N"] = 6
  record.answers.types["a_type"] = Kind.u64.shapes()
  record = over(record, "struct s \{\n{lines}\n};")
  change(edit record.fields[0])
  text_of(record).trim_prefix("struct s \{\n").trim_suffix("\n};")
}

test "a pasted struct comes back byte for byte" {
  text =
    each(session, ring, "/* a */\nstruct  s\n\{ // b\n\n  u8   c ;  \n\n  // d\n}; /* e */\n\n")
  expect text_of(over(Sample.connection.record(), text)) == text
}

test "fields that were entered by hand are written in the buttons' types" {
  fields =
    Kind.all.map(kind => usual("{"abcde"[Int(kind)..=Int(kind)]}", kind, count: 1 + Int(kind) % 3))
  expect text_of(Record { ..Sample.blank.record(), fields })
    == "struct record \{\n\tu8 a;\n\tu16 b[2];\n\tu32 c[3];\n\tu64 d;\n\tvoid *e[2];\n};"
}

fn renamed(lines: Str) -> Text { after(lines, it => it.name = " z ") }

test renamed {
  "  struct a  *a; /* a */"         => "  struct a  *z; /* a */"
  " int (*a)(int a);"               => " int (*z)(int a);"
  " union \{ struct \{ u8 a; }; };" => " union \{ struct \{ u8 z; }; };"
  " union \{ u8 a; } a;"            => " union \{ u8 a; } z;"
  " u8 a[N][0x2];"                  => " u8 z[N][0x2];"
}

fn five_of(lines: Str) -> Text { after(lines, it => it.count = 5) }

test five_of {
  " u8 a __aligned(2);"                => " u8 a[5] __aligned(2);"
  " char (*a)[16];"                    => " char (*a[5])[16];"
  " u8 a [ N ]; // 6"                  => " u8 a [ 5 ]; // 6"
  " u8 a[2] [3];"                      => " u8 a[5];"
  " u8 a[2 /* rows */][3];"            => " u8 a[5 /* rows */];"
  " u8 a[0x5];"                        => " u8 a[0x5];"
  " union \{ u8 a, b; } __aligned(2);" => " union \{ u8 a, b; } __aligned(2) a[5];"
}

test "an array stays an array when its count is 1" {
  expect after(" u8 a[3];", it => it.count = 1) == " u8 a[1];"
}

test "a field that's written afresh keeps every comment" {
  lines = "\n  // a\n  /* b */ union \{ // c\n    u8 x; /* d */\n  };  /* size matters */"
  expect after(lines, it => it.shapes = Kind.u16.shapes())
    == "\n  // a\n\t/* b */\n\t// c\n\t/* d */\n\tu16 x;  /* size matters */"
  expect after(" u8 x[N]; // e", it => it.shapes.left.size = 3)
    == "\tx_type x[6]; /* size 3, align 1 on Heron; size 1, align 1 on Wren */ // e"
}

const signed_types: [Str] = [
  "s8", "s16", "s32", "s64", "__s8", "__s16", "__s32", "__s64", "int8_t", "int16_t", "int32_t",
  "int64_t", "signed char", "char signed", "signed", "short", "short int", "int", "signed int",
  "long", "long int", "long long", "long signed long", "const int", "volatile s16 const",
]

const other_types: [Str] = [
  "u8", "__u16", "uint32_t", "__le64", "__be16", "char", "unsigned char", "bool", "unsigned",
  "short unsigned", "int unsigned", "unsigned long", "long long unsigned", "size_t", "atomic_t",
  "enum e", "a_type", "union \{ int i; }", "struct \{ s64 i; }",
]

test "whichever button fits, a field is written afresh as signed just if it was pasted so" {
  words = each(signed_types + other_types)
  for declarator in ["x", "x[2]", "*x", "*x[2]", "(*x)(int)"] {
    is_signed = signed_types.has(words) and not declarator.contains("*")
    fresh: [Str] = if is_signed {
      ["s8 ", "s16 ", "s32 ", "s64 ", "long "]
    } else {
      ["u8 ", "u16 ", "u32 ", "u64 ", "void *"]
    }

    // No button fits the field as it's pasted, so each of them changes it.
    for i, kind in Kind.all {
      expect after(" {words} {declarator} __aligned(16);", it => it.shapes = kind.shapes())
        == "\t{fresh[i]}x{if declarator.ends_with("[2]") { "[2]" } else { "" }};"
    }
  }
}

test "a signed field that no button fits gets a made-up type" {
  expect after(" int x;", it => it.shapes.left.size = 3)
    == "\tx_type x; /* size 3, align 4 on Heron; size 4, align 4 on Wren */"
}

test "a field keeps its own sign, whatever shared its line" {
  var record = over(Sample.blank.record(), "struct s \{ int *a, b; enum \{ X } c, d; };")
  for edit field in record.fields { field.shapes = Kind.u16.shapes() }
  expect text_of(record) == "struct s \{\n\tu16 a;\n\ts16 b;\n\tu16 c;\n\tu16 d;\n};"
}

// The names that the notes give, for these lines as they're pasted.
fn noted(lines: Str) -> Text {
  record = over(Sample.blank.record(), "struct s \{ {lines} };")
  notes = notes_of(record)
  names = record.fields.map(field => field.name)
  names.filter(name => notes.any(note => note.contains("“{name}”"))).join(" ")
}

// A later field of a shared body gets a copy of it, which is another type to C, or else an int.
test noted {
  "struct stats \{ u64 n; } rx, tx, *last;" => "tx last"
  "union \{ u8 n; } a, b;"                  => "b"
  "enum \{ X, Y } a, b;"                    => "b"
  "enum e \{ X, Y } a, b;"                  => ""
  "int a, *b; struct s *c, *d;"             => ""
}

test "a line-aligned field is written afresh while a machine has another line size" {
  var record = over(Sample.blank.record(), ring)
  record.machines.left.line_size = 128
  fresh = "head_type head[4]; /* size 4, align 64 on Heron; size 4, align 32 on Wren */"
  expect text_of(record) == ring.replace("u32 head[4] ____cacheline_aligned;", fresh)
  record.machines.left.line_size = 64
  expect text_of(record) == ring
}

test "a made-up type that was pasted back follows its field, and its old numbers go" {
  frame = Sample.sensor_frame.record()
  var record = over(frame, text_of(frame))
  record.fields[1].shapes.left.size = 12
  expect text_of(record) == text_of(frame).replace("size 10, align 16", "size 12, align 16")
  expect over(record, text_of(record)).fields[1].shapes == record.fields[1].shapes

  // Any other text still finds the answer that she gave.
  expect over(record, text_of(frame)).fields[1].shapes == frame.fields[1].shapes
}

test "a made-up type doesn't take a name that another field needs" {
  expect after(" a_type a;\n a_type b;", it => it.shapes.left.size = 3)
    == "\ta_type2 a; /* size 3, align 8 on Heron; size 8, align 4 on Wren */\n a_type b;"
}

test "a machine's name can't end a comment" {
  var record = Sample.sensor_frame.record()
  record.machines.left.name = "*/ u8 x; /*"
  expect text_of(record).contains("align 16 on * / u8 x; /*; size 10")
}

test "the record's name is changed in place, and has to be legal" {
  record = over(Sample.blank.record(), "/* session */ {session}")
  expect text_of(Record { ..record, name: "call" })
    == "/* session */ {session.replace_first("session", "call")}"
  expect declaration(Record { ..record, name: "a call" }, record.fields)
    == :rename(["Rename the record, since “a call” isn't a legal name in C."])
}

test "each name that's repeated or illegal is pointed out" {
  var record = over(Sample.blank.record(), ring)
  for i, name in ["name", "id", "int", "tail "] { record.fields[i].name = name }
  expect declaration(record, record.fields) == :rename([
    "Rename a field called “name”, since that name is repeated.",
    "Rename the field “int”, since that isn't a legal name in C.",
    "Rename a field called “tail”, since that name is repeated.",
  ])
}

test "a link that was tampered with can't slip a field into the text" {
  var record = over(Sample.blank.record(), session)
  if each(true, false) {
    record.frame = Frame { opening: each("", "struct s \{ u8 extra;"), closing: "};" }
  } else if edit record.fields[0].source is some(source) {
    source.above = each("u8 extra;\n", "/*")
  }

  expect declaration(record, record.fields) == :damaged
}
