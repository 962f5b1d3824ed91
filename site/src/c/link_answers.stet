// Which answers go out in a link, and what becomes of one's own when a link is opened.
import ../rules/answers { Answers, Question }
import ../rules/field { Field }
import ../rules/record { Record }
import ./reading { reading_of }

// The other answers are from earlier structs, whose names may be secret.
pub fn with_asked_answers(record: Record) -> Record {
  claim identical(result, Record { ..record, answers: result.answers })

  // It has every answer that some field's text asks for, and no other.
  claim every name: Text {
    result.answers.types.get(name)
      == if asks(record, :shapes_of(name)) { record.answers.types.get(name) } else { none }
  }

  claim every text: Text {
    result.answers.lengths.get(text)
      == if asks(record, :length_of(text)) { record.answers.lengths.get(text) } else { none }
  }

  asked = record.fields.flat_map(field => questions_of(field, record))
  types = record.answers.types.filter((name, _) => asked.has(:shapes_of(name)))
  lengths = record.answers.lengths.filter((text, _) => asked.has(:length_of(text)))
  Record { ..record, answers: Answers { types, lengths } }
}

spec fn asks(record: Record, question: Question) -> Bool {
  any field in record.fields { questions_of(field, record).has(question) }
}

// What a field's pasted text asks, even while the field is written afresh.
fn questions_of(field: Field, record: Record) -> List<Question> {
  reading_of(field, record)?.found.questions else []
}

// Her own answers still come filled in after she opens a link, unless it has others for them.
pub fn with_own_answers(take shared: Record, own: Answers) -> Record {
  for name, shapes in own.types { _ = shared.answers.types.get_or_insert(name, shapes) }
  for text, length in own.lengths { _ = shared.answers.lengths.get_or_insert(text, length) }
  shared
}
