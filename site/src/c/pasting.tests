// Pastes a struct and reads its Declaration, without the page.
import ../rules/record { Record }
import ./declaration { answers_for, declaration }
import ./paste { pasted }

// Pastes a struct over a record, with the answers that come filled in.
pub fn over(record: Record, text: Str) -> Record {
  pasted(text, answers_for(text, record), record) else panic("something has to be asked")
}

pub fn text_of(record: Record) -> Text { text_and_notes(record).0 }

pub fn notes_of(record: Record) -> List<Text> { text_and_notes(record).1 }

fn text_and_notes(record: Record) -> (Text, List<Text>) {
  :text(text, notes) = declaration(record, record.fields) else panic("there's no Declaration")
  (text, notes)
}
