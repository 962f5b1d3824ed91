// Gives a record back as C, to paste over the struct that it came from.
import ../rules/answers { Answers }
import ../rules/field { Field, Shape }
import ../rules/pair { Pair }
import ../rules/record { Record }
import ../wording { field_name, record_name }
import ./members { read_struct }
import ./notes { notes_on }
import ./tokens { joined, tokens_of }
import ./words { is_legal_name }
import ./writing { Entry, entry_for, fresh_code, kind_of, with_comments }

// `notes` say what she has to check or mend in the text. Only a link or a saved record that was
// edited by hand should be `damaged`.
pub type Declaration = text(code: Text, notes: List<Text>) | rename(sentences: List<Text>) | damaged

// A type that's named for a field that no button fits. `code` is that field's statement.
data MadeUp { name: Text, shapes: Pair<Shape>, code: Text }

data Draft { text: Text, names: List<Text>, made_up: List<MadeUp> }

pub fn declaration(record: Record, order: [Field]) -> Declaration {
  claim if result is :text(text, _) { pastes_back(text, record, order) }

  entries = order.map(field => entry_for(field, record))
  draft = draft_of(record, entries)
  sentences = renamings(record_name(record), draft.names)
  if not sentences.is_empty() { return :rename(sentences) }
  if not pastes_back(draft.text, record, order) { return :damaged }
  :text(draft.text, notes_on(entries))
}

// With the answers that come filled in, the text gives just these fields, in this order.
fn pastes_back(text: Str, record: Record, order: [Field]) -> Bool {
  answers = answers_for(text, record)
  found = read_struct(tokens_of(text), answers, record.machines) catch _ { return false }
  found.name == record_name(record)
    and answers.cover(found.questions)
    and found.members.map(member => (member.name, member.shapes, member.count))
      == order.map(field => (field_name(field), field.shapes, field.count))
}

// The answers that come filled in when this text is pasted: the record's own, and the numbers of
// each made-up type whose line the text has just as the Declaration gives it.
pub fn answers_for(text: Str, record: Record) -> Answers {
  var answers = record.answers
  entries = record.fields.map(field => entry_for(field, record))
  for made_up in draft_of(record, entries).made_up {
    if text.contains(made_up.code) { answers.types[made_up.name] = made_up.shapes }
  }

  answers
}

fn draft_of(record: Record, entries: [Entry]) -> Draft {
  var draft = Draft { text: "{opening_of(record)}\n", names: [], made_up: [] }
  for entry in entries {
    field = entry.field
    match entry.writing {
      :kept(own) => {
        draft.text += "{own.text}\n"
        draft.names.extend(own.names)
      }
      :afresh(is_signed) => {
        name = made_up_name(field, entries, record.answers)
        code = fresh_code(field, is_signed, name, record)
        draft.text += "{with_comments(code, field)}\n"
        draft.names.push(field_name(field))
        if kind_of(field) is none {
          draft.made_up.push(MadeUp { name, shapes: field.shapes, code })
        }
      }
    }
  }

  draft.text += record.frame?.closing else "};"
  draft
}

fn opening_of(record: Record) -> Text {
  var tokens = tokens_of(record.frame?.opening else "struct name \{")
  if edit tokens.get(1) is some(name) { name.text = record_name(record) }
  joined(tokens)
}

// One name can't have two sizes, so it gets a number if another field's text has a different use
// for it.
fn made_up_name(field: Field, entries: [Entry], answers: Answers) -> Text {
  var name = "{field_name(field)}_type", number = 1
  while answers.types.get(name) != field.shapes
      and entries.any(it => it.writing is :kept(other) and other.questions.has(:shapes_of(name))) {
    number += 1
    name = "{field_name(field)}_type{number}"
  }

  name
}

fn renamings(title: Str, names: [Text]) -> List<Text> {
  var sentences = Set<Text>(), seen = Set<Text>()
  if not is_legal_name(title) {
    _ = sentences.add("Rename the record, since “{title}” isn't a legal name in C.")
  }

  for name in names {
    if not is_legal_name(name) {
      _ = sentences.add("Rename the field “{name}”, since that isn't a legal name in C.")
    } else if not seen.add(name) {
      _ = sentences.add("Rename a field called “{name}”, since that name is repeated.")
    }
  }

  sentences.keys()
}
