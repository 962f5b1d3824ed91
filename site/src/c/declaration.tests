import ../rules/helpers { usual }
import ../rules/samples { Kind, Sample }
import ../rules/source { Frame }
import ./cases { ring, session }
import ./paste { pasted }

fn over(record: Record, text: Str) -> Record {
  pasted(text, answers_for(text, record), record) else panic("something has to be asked")
}

fn text_of(record: Record) -> Text {
  match declaration(record, record.fields) {
    :text(text) => text
    :rename(sentences) => sentences.join(" ")
    :damaged => "damaged"
  }
}

// What becomes of these lines after a change to their first field.
fn after(lines: Str, change: fn(edit Field)) -> Text {
  var record = Sample.blank.record()
  record.answers.lengths["N"] = 6
  record.answers.types["a_type"] = Kind.u64.shapes()
  record = over(record, "struct s \{\n{lines}\n};")
  change(edit record.fields[0])
  text_of(record).trim_prefix("struct s \{\n").trim_suffix("\n};")
}

test "a pasted struct comes back byte for byte" {
  text =
    each(session, ring, "/* a */\nstruct  s\n\{ // b\n\n  u8   c ;  \n\n  // d\n}; /* e */\n\n")
  expect text_of(over(Sample.connection.record(), text)) == text
}

test "fields that were entered by hand are written in the buttons' types" {
  fields =
    Kind.all.map(kind => usual("{"abcde"[Int(kind)..=Int(kind)]}", kind, count: 1 + Int(kind) % 3))
  expect text_of(Record { ..Sample.blank.record(), fields })
    == "struct record \{\n\tu8 a;\n\tu16 b[2];\n\tu32 c[3];\n\tu64 d;\n\tvoid *e[2];\n};"
}

fn renamed(lines: Str) -> Text { after(lines, it => it.name = " z ") }

test renamed {
  "  struct a  *a; /* a */"         => "  struct a  *z; /* a */"
  " int (*a)(int a);"               => " int (*z)(int a);"
  " union \{ struct \{ u8 a; }; };" => " union \{ struct \{ u8 z; }; };"
  " union \{ u8 a; } a;"            => " union \{ u8 a; } z;"
  " u8 a[N][0x2];"                  => " u8 z[N][0x2];"
}

fn five_of(lines: Str) -> Text { after(lines, it => it.count = 5) }

test five_of {
  " u8 a __aligned(2);"                => " u8 a[5] __aligned(2);"
  " char (*a)[16];"                    => " char (*a[5])[16];"
  " u8 a [ N ]; // 6"                  => " u8 a [ 5 ]; // 6"
  " u8 a[2] [3];"                      => " u8 a[5];"
  " u8 a[2 /* rows */][3];"            => " u8 a[5 /* rows */];"
  " u8 a[0x5];"                        => " u8 a[0x5];"
  " union \{ u8 a, b; } __aligned(2);" => " union \{ u8 a, b; } __aligned(2) a[5];"
}

test "an array stays an array when its count is 1" {
  expect after(" u8 a[3];", it => it.count = 1) == " u8 a[1];"
}

test "a field that's written afresh keeps every comment" {
  lines = "\n  // a\n  /* b */ union \{ // c\n    u8 x; /* d */\n  };  /* size matters */"
  expect after(lines, it => it.shapes = Kind.u16.shapes())
    == "\n  // a\n\t/* b */\n\t// c\n\t/* d */\n\tu16 x;  /* size matters */"
  expect after(" u8 x[N]; // e", it => it.shapes.left.size = 3)
    == "\tx_type x[6]; /* size 3, align 1 on Heron; size 1, align 1 on Wren */ // e"
}

test "a line-aligned field is written afresh while a machine has another line size" {
  var record = over(Sample.blank.record(), ring)
  record.machines.left.line_size = 128
  fresh = "head_type head[4]; /* size 4, align 64 on Heron; size 4, align 32 on Wren */"
  expect text_of(record) == ring.replace("u32 head[4] ____cacheline_aligned;", fresh)
  record.machines.left.line_size = 64
  expect text_of(record) == ring
}

test "a made-up type that was pasted back follows its field, and its old numbers go" {
  frame = Sample.sensor_frame.record()
  var record = over(frame, text_of(frame))
  record.fields[1].shapes.left.size = 12
  expect text_of(record) == text_of(frame).replace("size 10, align 16", "size 12, align 16")
  expect over(record, text_of(record)).fields[1].shapes == record.fields[1].shapes

  // Any other text still finds the answer that she gave.
  expect over(record, text_of(frame)).fields[1].shapes == frame.fields[1].shapes
}

test "a made-up type doesn't take a name that another field needs" {
  expect after(" a_type a;\n a_type b;", it => it.shapes.left.size = 3)
    == "\ta_type2 a; /* size 3, align 8 on Heron; size 8, align 4 on Wren */\n a_type b;"
}

test "a machine's name can't end a comment" {
  var record = Sample.sensor_frame.record()
  record.machines.left.name = "*/ u8 x; /*"
  expect text_of(record).contains("align 16 on * / u8 x; /*; size 10")
}

test "the record's name is changed in place, and has to be legal" {
  record = over(Sample.blank.record(), "/* session */ {session}")
  expect text_of(Record { ..record, name: "call" })
    == "/* session */ {session.replace_first("session", "call")}"
  expect text_of(Record { ..record, name: "a call" })
    == "Rename the record, since “a call” isn't a legal name in C."
}

test "each name that's repeated or illegal is pointed out" {
  var record = over(Sample.blank.record(), ring)
  for i, name in ["name", "id", "int", "tail "] { record.fields[i].name = name }
  expect declaration(record, record.fields) == :rename([
    "Rename a field called “name”, since that name is repeated.",
    "Rename the field “int”, since that isn't a legal name in C.",
    "Rename a field called “tail”, since that name is repeated.",
  ])
}

test "a link that was tampered with can't slip a field into the text" {
  var record = over(Sample.blank.record(), session)
  if each(true, false) {
    record.frame = Frame { opening: each("", "struct s \{ u8 extra;"), closing: "};" }
  } else if edit record.fields[0].source is some(source) {
    source.above = each("u8 extra;\n", "/*")
  }

  expect text_of(record) == "damaged"
}
