import random
import ../rules/kind { Kind }
import ../rules/record { Record }
import ../rules/samples { Sample }
import ./paste { questions_in }
import ./pasting { notes_of, over, text_of }

// Each field's text, and the fields whose definitions it needs. slow/against_gcc.py has gcc check
// that those are right.
const pool: [(Str, Str)] = [
  ("struct in \{ u64 q; } y;", ""),
  ("union un \{ long b; } *u;", ""),
  ("enum link \{ DOWN, UP = MAX(1, OUTSIDE) } wanted;", ""),
  ("enum \{ A = 1, B = A + 1, COUNT, } kind;", ""),
  ("union \{ struct deep \{ char z; } nest; enum \{ INNER = 2 } e; };", ""),
  ("struct \{ enum \{ OWN = 2 } k; char z[OWN]; } whole;", ""),
  ("enum \{ NEXT = COUNT + 1 } derived;", "kind"),
  ("struct in plain;", "y"),
  ("const struct in volatile many[2];", "y"),
  ("union un value;", "u"),
  ("struct deep buried;", "nest"),
  ("enum link actual;", "wanted"),
  ("enum link *to_enum;", "wanted"),
  ("void (*notify)(int, enum link);", "wanted"),
  ("struct in (*rows)[3];", "y"),
  ("void (*fill)(struct in all[], char b[COUNT]);", "y kind"),
  ("char seen[COUNT];", "kind"),
  ("char grid[2 * (UP + INNER)][NEXT];", "wanted nest derived"),
  ("char (*row)[B];", "kind"),
  ("char copy[sizeof(struct in)];", "y"),
  ("char part[sizeof(((struct in *)0)->q)];", "y"),
  ("enum \{ SIZE = sizeof(union un) } sized;", "u"),
  ("struct \{ struct in *p, v; } mixed;", "y"),
  ("union \{ char bytes[B]; struct deep whole_one; };", "kind nest"),
  ("struct in *next;", ""),
  ("union un const __rcu *const slots[2];", ""),
  ("struct \{ struct in *p, **pp; } pointers;", ""),
  ("struct in (*make)(void);", ""),
  ("struct in *(*table)[3];", ""),
  ("int (*call)(int COUNT, struct in *, int B);", ""),
  ("char word[sizeof(struct in *) + OUTSIDE];", ""),
  ("char member[sizeof(outside.A) + sizeof((&outside)->B)];", ""),
  ("int DOWN; /* enum link, UP, struct in */", ""),
  ("struct list_head in;", ""),
]

// The pool's fields, each with its position there as its id.
fn pool_record() -> Record {
  var record = Sample.blank.record()
  text = "struct s \{\n{pool.map(it => it.0).join("\n")}\n};"
  for question in questions_in(text, record) {
    match question {
      :shapes_of(name) => record.answers.types[name] = Kind.u64.shapes()
      :length_of(length) => record.answers.lengths[length] = 2
    }
  }

  over(record, text)
}

// A few of the fields are dragged, or else many are.
fn reordered(seed: Int) -> Record {
  var record = pool_record(), rng = random.new(seed)
  for _ in 0..if rng.chance(0.8) { rng.between(1, 3) } else { 40 } {
    record.move(rng.below(pool.size), rng.below(pool.size))
  }

  record
}

// The names that a note has in quotes.
fn names_in(note: Str) -> Text {
  note.split_text("“").list()[1..].map(part => copy part.cut_text("”").0).join(" ")
}

test "in any order, there's a note for just each field and each later one that it needs" (
  seed: Int,
) {
  record = reordered(seed)
  var expected = List<Text>()
  for position, field in record.fields {
    for later in record.fields[position + 1..] {
      if pool[field.id].1.words().list().has(later.name) {
        expected.push("{field.name} {later.name}")
      }
    }
  }

  expect notes_of(record).map(note => names_in(note)) == expected
}

fn pasted_alone(lines: Str) -> Record { over(pool_record(), "struct s \{ {lines} };") }

test "the notes go by the text that's given, and not by what was pasted" {
  var record = pasted_alone("char seen[COUNT]; enum link now; enum link \{ COUNT } wanted;")
  expect notes_of(record).map(note => names_in(note)) == ["seen wanted", "now wanted"]
  record.fields[0].count = 5
  record.fields[1].name = "actual"
  expect notes_of(record).map(note => names_in(note)) == ["actual wanted"]
  record.fields[1].shapes = Kind.u8.shapes()
  expect notes_of(record) == ["The page replaced the type of “actual”, so check it."]
}

test "a field that shared an enum needs the one that kept its body" {
  var record = pasted_alone("enum e \{ X } a, b;")
  record.move(1, 0)
  expect notes_of(record).map(note => names_in(note)) == ["b a"]
}

test "a definition that went with a replaced type is pointed out, if it's still needed" {
  var record = pasted_alone("enum link \{ B } wanted; struct \{ enum link a; char b[B]; } actual;")
  record.fields[0].shapes = Kind.u8.shapes()
  expect notes_of(record) == [
    "The page replaced the type of “wanted”, so check it.",
    "“actual” needs enum link and B, which “wanted” defined before its type was replaced. That definition has to move up, above the struct.",
  ]
}

test "text from a link that was tampered with can't break the notes" (marks: List<u8>) {
  words = ["\{", "}", "(", ")", "[", "]", ",", ";", "*", "struct", "enum", "a", "/*", "0"]
  var record = pasted_alone("u8 a;")
  if edit record.fields[0].source is some(source) {
    source.code = marks.map(mark => words[mark % 14]).join(" ")
  }

  record.fields[0].shapes.left.size = 3
  expect notes_of(record) == ["The page replaced the type of “a”, so check it."]
}

// For slow/against_gcc.py: a reordered Declaration, and then its notes.
fn for_gcc(seed: Int) -> List<Text> {
  record = reordered(seed)
  [text_of(record)] + notes_of(record)
}
