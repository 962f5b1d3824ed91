// What a pasted struct does to the record that's being edited.
import ../rules/answers { Answers, Question }
import ../rules/field { Field }
import ../rules/record { Fields, Record }
import ../wording { field_name }
import ./members { read_struct }
import ./sources { sources_of }
import ./tokens { tokens_of }

// What has to be asked about this text. It's read with no answers, since an old one mustn't get it
// refused before that answer can be changed.
pub fn questions_in(text: Str, record: Record) -> List<Question> {
  read_struct(tokens_of(text), Answers {}, record.machines).questions
}

// It's none while a question has no answer, since nothing may be guessed.
pub fn pasted(text: Str, answers: Answers, record: Record) -> Record? {
  tokens = tokens_of(text)
  found = read_struct(tokens, answers, record.machines)
  if not answers.cover(found.questions) { return none }
  (frame, sources) = sources_of(tokens, found.members)
  fields = List.filled_by(found.members.size, id => {
    member = found.members[id]
    Field { id, name: member.name, shapes: member.shapes, count: member.count, source: sources[id] }
  })

  Record { ..with_fields(record, fields), name: found.name, answers, frame }
}

fn with_fields(record: Record, fields: Fields) -> Record {
  claim identical(result, Record { ..record, fields: result.fields, fixed: result.fixed })

  // Every field is there, in order, and has a flame just if one of that name had.
  claim result.fields.size == fields.size
  claim every i, field in result.fields {
    field == Field { ..fields[i], is_busy: field.is_busy }
      and field.is_busy
        == any was in record.fields { was.is_busy and field_name(was) == field.name }
  }

  // Pins stay as far as the leading names are unchanged, and no further.
  claim result.fixed <= record.fixed
  claim every i in 0..result.fixed { fields[i].name == field_name(record.fields[i]) }
  claim result.fixed == min(record.fixed, fields.size)
    or fields[result.fixed].name != field_name(record.fields[result.fixed])

  var fixed = 0
  while fixed < min(record.fixed, fields.size)
      and fields[fixed].name == field_name(record.fields[fixed]) {
    fixed += 1
  }

  flamed = fields.map(field => Field {
    ..field,
    is_busy: record.fields.any(was => was.is_busy and field_name(was) == field.name),
  })

  Record { ..record, fields: flamed, fixed }
}
