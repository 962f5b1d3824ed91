// Writes one field as C: in its own text if that still fits it, and otherwise afresh.
import ../rules/answers { Answers, Question }
import ../rules/field { Field, Shape }
import ../rules/kind { Kind }
import ../rules/pair { Pair, Side }
import ../rules/record { Record }
import ../rules/source { Source }
import ../wording { field_name, machine_name }
import ./reading { Reading, reading_of }
import ./tokens { Token, comments_in, joined, tokens_of }

// A field, and how the Declaration writes it.
pub data Entry { field: read Field, writing: Writing }

pub type Writing = kept(Kept) | afresh(is_signed: Bool)

// `names` are all that the text declares in the record, and `questions` what its sizes depend on.
pub data Kept { text: Text, names: List<Text>, questions: List<Question> }

pub fn entry_for(field: Field, record: Record) -> Entry {
  (some(source), some(reading)) = (field.source, reading_of(field, record))
    else return Entry { field, writing: :afresh(false) }

  // The int that stands in for a shared enum isn't what she pasted.
  is_signed = reading.found.members.any(member => member.is_signed) and not source.is_retyped
  kept = kept_text(field, source, reading, record.answers)
  Entry { field, writing: if kept is some(own) { :kept(own) } else { :afresh(is_signed) } }
}

// A pasted field's text, with its present name and count. It's none if the text no longer gives the
// field's sizes and alignments.
fn kept_text(field: Field, source: Source, take reading: Reading, answers: Answers) -> Kept? {
  var Reading { tokens, found } = take reading
  [member] = found.members else return none
  if member.shapes != field.shapes or not answers.cover(found.questions) { return none }

  (name, span) = (field_name(field), member.span)
  var names = member.names()
  if field.count > 1 and not member.inner_names.is_empty() {
    // An array of unions needs a name of its own.
    tokens[span.end - 1].text += " {name}[{field.count}]"
    names = [name]
  } else {
    tokens[span.name].text = name
    names[0] = name
    if field.count != member.count {
      set_count(edit tokens[span.name..span.lengths_end], field.count)
    }
  }

  text = source.above + joined(tokens[span.from..=span.end]) + source.after
  Kept { text, names, questions: found.questions }
}

// `tokens` are a name and its lengths. One number takes their place, and any comments there stay.
fn set_count(edit tokens: [Token], count: Int) {
  if tokens.size == 1 {
    tokens[0].text += "[{count}]"
    return
  }

  tokens[2].text = "{count}"
  for i in 3..tokens.size - 1 {
    tokens[i].text = ""
    if tokens[i].space.is_blank() { tokens[i].space = "" }
  }
}

pub fn kind_of(field: Field) -> Kind? {
  Kind.all.first_where(kind => kind.shapes() == field.shapes)
}

// A field's statement in a type that the page chose, which is `made_up` if no button fits.
pub fn fresh_code(field: Field, is_signed: Bool, made_up: Str, record: Record) -> Text {
  declarator = field_name(field) + if field.count > 1 { "[{field.count}]" } else { "" }
  kind =
    kind_of(field) else return "{made_up} {declarator}; {numbers_comment(field.shapes, record)}"

  "{type_for(kind, is_signed)}{declarator};"
}

table type_for(kind: Kind, is_signed: Bool) -> Str {
  :u8      | false => "u8 "
  :u16     | false => "u16 "
  :u32     | false => "u32 "
  :u64     | false => "u64 "
  :pointer | false => "void *"
  :u8      | true  => "s8 "
  :u16     | true  => "s16 "
  :u32     | true  => "s32 "
  :u64     | true  => "s64 "
  :pointer | true  => "long "
}

fn numbers_comment(shapes: Pair<Shape>, record: Record) -> Text {
  numbers = Side.all.map(side => {
    // A machine's name mustn't end the comment.
    machine = machine_name(record, side).replace("*/", "* /")
    "size {shapes.at(side).size}, align {shapes.at(side).alignment} on {machine}"
  })

  "/* {numbers.join("; ")} */"
}

// Puts the field's comments around fresh code. Those that were inside its old code go above.
pub fn with_comments(code: Str, field: Field) -> Text {
  source = field.source else return "\t{code}"
  inside = tokens_of(source.code).flat_map(token => comments_in(token.space))
  moved_up = inside.map(comment => "\t{comment}\n").join("")
  "{source.above}{moved_up}\t{code}{without_numbers(source.after)}"
}

// The page's own comment, if it was pasted back, gives numbers that are no longer true.
fn without_numbers(after: Str) -> Str {
  (comment, some(rest)) =
    (after.strip_prefix(" /* size ") else return after).cut_text(" */") else return after

  if comment.count(", align ") == 2 and comment.contains("; size ") { rest } else { after }
}
