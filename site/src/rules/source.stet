// The text that a record was pasted as.
import json { Json }

// A field's own part. `above` is whole lines of comments and blanks, `code` runs from the start of
// a line to the semicolon, and `after` is the rest of that line. Edits to the field leave it as it
// is.
pub data Source is Json {
  above: Text,
  code: Text,
  after: Text,
  // Whether `code` has a stand-in for a type that the field shared with an earlier one.
  is_retyped: Bool = false,
}

// The lines before the first field, and those after the last.
pub data Frame is Json { opening: Text, closing: Text }
