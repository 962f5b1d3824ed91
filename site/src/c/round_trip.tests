// The three rules that must hold for a paste, on drawn structs.
import json
import random { Rng }
import ../rules/answers { Answers }
import ../rules/field { Field, Shape }
import ../rules/kind { Kind }
import ../rules/layout { lay_out }
import ../rules/pair { Side, both }
import ../rules/record { Record }
import ./drawn { answered_record, drawn_struct, offsets_of }
import ./paste { pasted }
import ./pasting { notes_of, over, text_of }
import ./tokens { joined, tokens_of }

fn offsets(record: Record, side: Side) -> List<Int> {
  layout = lay_out(record.fields, side)
  layout.slots.map(slot => slot.offset) + [layout.size]
}

fn expect_to_paste_back(record: Record) {
  back = over(record, text_of(record))
  expect back.fields.map(it => (it.name, it.shapes, it.count))
    == record.fields.map(it => (it.name, it.shapes, it.count))
  expect text_of(back) == text_of(record)
}

test "a struct is shown with every member, at the offsets that C's rules give" (
  seed: Int,
  is_tidy: Bool,
) {
  drawn = drawn_struct(seed, is_tidy)
  record = over(answered_record(), drawn.text)
  expect record.fields.map(field => field.name) == drawn.names
  for side in Side.all {
    expect offsets(record, side) == offsets_of(drawn.rooms, side)
  }

  expect json.decode<Record>(json.encode(record)) == record
  if is_tidy { expect text_of(record) == drawn.text }
}

test "reordering moves each field's lines whole, and changes nothing else" (
  seed: Int,
  is_tidy: Bool,
) {
  drawn = drawn_struct(seed, is_tidy)
  var record = over(answered_record(), drawn.text), rng = random.new(seed)
  before = text_of(record)
  sources = record.fields.map(field => field.source else panic("it has no text"))
  for _ in 0..5 {
    record.move(rng.below(drawn.names.size), rng.below(drawn.names.size))
  }

  after = text_of(record)
  moved = record.fields.map(field => sources[field.id])
  expect after.contains(moved.map(it => "\n{it.above}{it.code}{it.after}").join("") + "\n")
  expect after.lines().sorted() == before.lines().sorted()
  for number in 1..=drawn.comments { expect after.count("<{number}>") == 1 }
  expect_to_paste_back(record)
}

fn edit_somehow(edit record: Record, edit rng: Rng, new_name: Str) {
  at = rng.below(record.fields.size)
  odd = Shape { size: rng.between(1, 20), alignment: 1 << rng.below(5) }
  match rng.below(7) {
    0 => record.fields[at].name = new_name
    1 => record.fields[at].count = rng.between(1, 4)
    2 => record.fields[at].shapes = Kind.all[rng.below(5)].shapes()
    3 => record.fields[at].shapes.right = odd
    4 => record.machines.left.line_size = 32 << rng.below(3)
    5 => record.move(record.fields[at].id, 0)
    else =>
      record.insert(at, Field { id: record.unused_id(), name: new_name, shapes: both(_ => odd) })
  }
}

test "after any edits, the Declaration has every comment and pastes back" (seed: Int) {
  set_time_limit(2m)
  drawn = drawn_struct(seed, false)
  var record = over(answered_record(), drawn.text), rng = random.new(seed)
  for round in 0..2 {
    for step in 0..6 { edit_somehow(edit record, edit rng, "new_{round}_{step}") }
    text = text_of(record)
    for number in 1..=drawn.comments { expect text.count("<{number}>") == 1 }
    expect_to_paste_back(record)
    record = over(record, text)
  }
}

test "a pasted field is named in a note just if the Declaration no longer has its text" (
  seed: Int,
) {
  var record = over(answered_record(), drawn_struct(seed, true).text), rng = random.new(seed)
  record.insert(0, Field { id: record.unused_id(), name: "by_hand", shapes: Kind.u16.shapes() })
  if rng.chance(0.5) { record.machines.right.line_size = 64 }
  for edit field in record.fields {
    if rng.chance(0.2) { field.shapes = Kind.all[rng.below(5)].shapes() }
    if rng.chance(0.1) { field.shapes.left.size = 3 }
  }

  (text, notes) = (text_of(record), notes_of(record))
  for field in record.fields {
    is_lost = field.source is some(source) and not text.contains(source.code)
    expect notes.any(note => note.contains("“{field.name}”")) == is_lost
  }
}

// A drawn struct in which one token is dropped, or has another put before it.
fn slipped(seed: Int) -> Text {
  var tokens = tokens_of(drawn_struct(seed, false).text), rng = random.new(seed)
  other = copy tokens[rng.below(tokens.size)].text
  edit token = tokens[rng.below(tokens.size)]
  token.text = if rng.chance(0.5) { "" } else { " {other} {token.text}" }
  joined(tokens)
}

test "a struct with a slip in it is refused at one of its lines, or else pastes back" (seed: Int) {
  text = slipped(seed)
  record = answered_record()
  found = pasted(text, record.answers, record) catch e {
    expect 1 <= e.line <= text.lines().size and e.why.ends_with(".")
    return
  }

  if found is some(shown) { expect_to_paste_back(shown) }
}

// For slow/against_gcc.py: a text that the page takes, and its Declaration after some edits, each
// followed by the page's offsets as assertions. An odd seed's text has a slip in it.
fn for_gcc(seed: Int) -> List<Text> {
  text = if seed % 2 == 0 { drawn_struct(seed, false).text } else { slipped(seed) }
  known = answered_record()
  var record = (pasted(text, known.answers, known) catch _ { none }) else return []
  as_pasted = text + assertions(record)

  var rng = random.new(seed)
  for edit field in record.fields {
    if rng.chance(0.3) { field.name += "_renamed" }
    if rng.chance(0.3) { field.count = rng.between(1, 4) }
  }

  [as_pasted, text_of(record) + assertions(record)]
}

fn assertions(record: Record) -> Text {
  (left, right) = (offsets(record, :left), offsets(record, :right))
  figures = record.fields.map(field => "__builtin_offsetof(struct {record.name}, {field.name})")
    + ["sizeof(struct {record.name})"]
  List.filled_by(figures.size, i => "\nIS({figures[i]}, {left[i]}, {right[i]});").join("")
}
