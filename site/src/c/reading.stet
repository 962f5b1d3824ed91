// Reads a pasted field's own text, as if it were a struct's only member.
import ../rules/field { Field }
import ../rules/record { Record }
import ./members { Struct, read_struct }
import ./tokens { Token, tokens_of }

// The spans in `found` are among these `tokens`.
pub data Reading { tokens: List<Token>, found: Struct }

// This goes by the record's present answers and line sizes. It's none if the field has no text, or
// if that can't be read with them.
pub fn reading_of(field: Field, record: Record) -> Reading? {
  tokens = tokens_of("struct s \{{(try field.source).code}};")
  found = read_struct(tokens, record.answers, record.machines) catch _ { return none }
  Reading { tokens, found }
}
