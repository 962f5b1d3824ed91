import ../rules/samples { Sample }
import ./tokens { tokens_of }

const machines = Sample.blank.record().machines

fn outcome(text: Str, answers: Answers = Answers {}) -> Text {
  found = read_struct(tokens_of(text), answers, machines) catch e { return "{e.line}: {e.why}" }
  found.members
    .map(member => {
      (left, right) = (member.shapes.left, member.shapes.right)
      "{member.name} {member.count} of {left.size}@{left.alignment} {right.size}@{right.alignment}"
    })
    .join(", ")
}

// Each member's name and count, and its size and alignment on both machines.
fn members(body: Str) -> Text { outcome("struct s \{ {body} };") }

test members {
  "u8 a, *b, c[2][3];"                 => "a 1 of 1@1 1@1, b 1 of 8@8 4@4, c 6 of 1@1 1@1"
  "char* a, b;"                        => "a 1 of 8@8 4@4, b 1 of 1@1 1@1"
  "long const unsigned long a;"        => "a 1 of 8@8 8@4"
  "volatile __le16 const a[010];"      => "a 8 of 2@2 2@2"
  "enum state a; enum \{ B = '}' } b;" => "a 1 of 4@4 4@4, b 1 of 4@4 4@4"
  "void __iomem *const *__rcu a[2];"   => "a 2 of 8@8 4@4"
  "char (*a)[16], *b[16];"             => "a 1 of 8@8 4@4, b 16 of 8@8 4@4"
  "u8 (__rcu *a[4])(int (*)(u8 b[]));" => "a 4 of 8@8 4@4"
  "u8 (*(*a)(int))[3];"                => "a 1 of 8@8 4@4"
  "unsigned u8; u16 size_t;"           => "u8 1 of 4@4 4@4, size_t 1 of 2@2 2@2"
  "u8 a[9999];"                        => "a 9999 of 1@1 1@1"
}

fn refused(line: Str) -> Text { outcome("struct s \{\n\tu8 a;\n\t{line}\n\tu8 z:1;\n};") }

test refused {
  "u8 b;"                        => "4: Bit fields aren't read."
  "u8 :3;"                       => "3: Bit fields aren't read."
  "u8 b[0];"                     => "3: Arrays of no length aren't read."
  "u8 b[2][];"                   => "3: Arrays of no length aren't read."
  "u8 b[100][100];"              => "3: A count is from 1 to 9,999."
  "u8 b[N][10000];"              => "3: A count is from 1 to 9,999."
  "u8 b[2][0x7fffffffffffffff];" => "3: A count is from 1 to 9,999."
  "u8 b[-1];"                    => "3: A count is from 1 to 9,999."
  "u8 b, *a;"                    => "3: The name “a” is repeated."
  "# define B"                   => "3: Lines that start with # aren't read."
  "int (*b)(\n#if B\n);"         => "4: Lines that start with # aren't read."
  "u8 b"                         => "3: A ; is missing at the end of this line."
  "void b;"                      => "3: A field can't be void."
  "short long b;"                => "3: C has no type “short long”."
  "int *b(void);"                => "3: “b(…)” is a function or a macro, not a field."
  "DECLARE(b);"                  => "3: “DECLARE(…)” looks like a macro, and macros aren't read."
  "DECLARE(*b);"                 => "3: “;” isn't understood. There should be a ( or a [ here."
  "MEMBERS;"                     => "3: “;” isn't understood. There should be a field's name here."
  "u8 b __read_mostly;"          => "3: “__read_mostly” isn't understood. There should be a ; here."
  "int (*b)(u8; u8 c);"          => "3: “;” isn't understood. There should be a ) here."
  "static u8 b;"                 => "3: “static” isn't understood. There should be a field or a } here."
  "u8\u{a0}b;"                   => "3: A no-break space isn't understood. There should be a field's name here."
  "/* b"                         => "3: This comment is never closed."
}

test "a macro with no semicolon is refused at its own line" {
  expect refused("HEADER\n{each("", "int b;", "struct c *b;", "c_t *b;", "}")}")
    == "3: “HEADER” looks like a macro, and macros aren't read."
}

test "packing is refused however it's written" {
  line = each("u32 b __packed;", "u32 b __attribute__((packed));", "enum \{ B } __packed b;")
  expect refused(line).starts_with("3: Packing isn't read")
}

fn whole(text: Str) -> Text { outcome(text) }

test whole {
  ""                                => "1: The text ends before “struct name \{”."
  "typedef struct \{ u8 a; } s;"    => "1: “typedef” isn't understood. There should be “struct name \{” here."
  "struct \{ u8 a; };"              => "1: “\{” isn't understood. There should be the struct's name here."
  "struct s \{\n};"                 => "2: There are no fields between the braces."
  "struct s \{\nu8 a;\n\n"          => "2: The text ends before a field or a }."
  "struct s \{ u8 a; }"             => "1: The text ends before a ;."
  "struct s \{ u8 a; } one;"        => "1: “one” isn't understood. There should be a ; here."
  "struct s \{ u8 a; };\nstruct t;" => "2: “struct” isn't understood. There should be nothing more here."
}

test "the sixty-fifth field is one too many" {
  lines = List.filled_by(64, i => "u8 f{i};\n").join("")
  expect outcome("struct s \{\n{lines}};").ends_with("f63 1 of 1@1 1@1")
  expect outcome("struct s \{\n{lines}u8 g;\nu8 h:1;\n};")
    == "66: A record has at most 64 fields, and this is one more."
}

test "each other type and length is asked once, unless it's only pointed to" {
  text = """
    struct s \{
      const struct list_head a, *b;
      struct page *c;
      u8 d[N + 1][2], e[N+1], (*f)[M];
      struct  list_head g[sizeof(long int)];
      double h;
    };
    """
  expect read_struct(tokens_of(text), Answers {}, machines).questions == [
    :shapes_of("struct list_head"),
    :length_of("N+1"),
    :length_of("sizeof(long int)"),
    :shapes_of("double"),
  ]
}

test "answers give sizes and counts, within the limits" {
  var answers = Answers {}
  answers.types["lock_t"] = Kind.u64.shapes()
  answers.lengths["N"] = 100
  expect outcome("struct s \{ lock_t a[N][3]; };", answers: answers) == "a 300 of 8@8 8@4"
  expect outcome("struct s \{ u8 a[N][N]; };", answers: answers) == "1: A count is from 1 to 9,999."
}

fn aligned(body: Str) -> Text { members(body) }

test aligned {
  "u32 a[4] ____cacheline_aligned;"            => "a 4 of 4@64 4@32"
  "u64 a __aligned(2), b __aligned(0x10), c;"  => "a 1 of 8@8 8@4, b 1 of 8@16 8@16, c 1 of 8@8 8@4"
  "u8 a ____cacheline_aligned __aligned(64);"  => "a 1 of 1@64 1@64"
  "u8 a __aligned(128) ____cacheline_aligned;" => "a 1 of 1@128 1@128"
  "void (*a)(void) __aligned(4096);"           => "a 1 of 8@4096 4@4096"
}

test "an alignment that the page can't hold is refused" {
  expect refused("u8 b __aligned({each("0", "3", "8192", "BYTES", "sizeof(long)", "")});")
    == "3: An alignment is a plain number: a power of two, up to 4,096."
}

fn inner(body: Str) -> Text { members(body) }

test inner {
  "union \{ u64 a; char b[9]; };"               => "a 1 of 16@8 12@4"
  "struct \{ u8 a; u64 b; u8 c; } d[2], *e;"    => "d 2 of 24@8 16@4, e 1 of 8@8 4@4"
  "union \{ struct \{ u8 a, b, c; }; u16 d; };" => "a 1 of 4@2 4@2"
  "u8 a; struct tag \{ u8 a, b; } b;"           => "a 1 of 1@1 1@1, b 1 of 2@1 2@1"
  "struct \{ u8 a, b __aligned(8); } c;"        => "c 1 of 16@8 16@8"
  "struct \{ u8 a; } b __aligned(8);"           => "b 1 of 1@8 1@8"
  "struct \{ u8 a; } __aligned(8) b;"           => "b 1 of 8@8 8@8"
  "struct \{ u8 a; } ____cacheline_aligned;"    => "a 1 of 64@64 32@32"
  "union \{ u8 a[9999], b[9999]; };"            => "a 1 of 9999@1 9999@1"
}

test "an inner body is refused at the first line that's wrong" {
  (text, start) = each(
    ("union \{\nu8 a;\nu8 b:1;\n};", "4: The name “a” is repeated."),
    ("union \{\nu8 a;\n#if B\n};", "4: The name “a” is repeated."),
    ("union \{ u8 b, c; };\nu8 c;", "4: The name “c” is repeated."),
    ("struct \{\nu8 b[9999];\nu8 c;\nu8 d:1;\n} e;", "5: A size is from 1 to 9,999 bytes"),
    ("struct \{ u16 b; u8 c[9997]; };", "3: A size is from 1 to 9,999 bytes"),
    ("struct \{ u8 b[9000];\n} __aligned(4096);", "4: A size is from 1 to 9,999 bytes"),
    ("struct \{\nu8 b;\n} __packed;", "5: Packing isn't read"),
    ("struct \{ u8 b; } ____cacheline_aligned_in_smp;", "3: “____cacheline_aligned_in_smp” isn't"),
    ("struct tag \{ u8 b; };", "3: “;” isn't understood."),
    ("struct \{ };", "3: There are no fields between the braces."),
  )
  expect refused(text).first_bytes(start.size) == start
}

test "bodies are read as deep as C promises, and no depth breaks the reader" {
  nested = "union \{ ".repeat(63) + "u8 a;" + " };".repeat(63)
  expect members(nested) == "a 1 of 1@1 1@1"
  expect members("union \{ ".repeat(5000)) == "1: This is nested too deeply to read."
}

test "an inner body counts as one field, however many members it has" {
  many = List.filled_by(64, i => "u8 f{i};").join("")
  expect members("struct \{ {many} u8 g; };") == "f0 1 of 65@1 65@1"
  expect members("{many}\nstruct \{\nu8 g:1; }{each("", " h")};")
    .starts_with("2: A record has at most")
}
