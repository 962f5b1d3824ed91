// Cuts C into tokens, and loses nothing: each has the blanks and comments that come before it.

// A `mark` is any other single character. A fault is as far as the text can be cut.
pub type Sort = word | number | quoted | mark | end | fault(why: Text)

pub data Token { space: Text, text: Text, sort: Sort, line: Int }

const blanks = ascii_set(" \t\r\n\u{b}\u{c}")
pub const word_bytes = ascii_set_where(c => c is 'a'..='z' | 'A'..='Z' | '0'..='9' | '_')

// The last token is the end or a fault, and no other is. A fault isn't a failure, since a line
// above it may have to be refused first.
pub fn tokens_of(text: Str) -> List<Token> {
  var tokens = List<Token>(), at = 0, line = 1
  loop {
    start = past_space(text, at)
    (size, sort) = first_token(text[start..])
    line += text[at..start].count("\n")
    tokens.push(Token { space: text[at..start], text: text[start..start + size], sort, line })
    if sort is :end | :fault(_) { return tokens }
    at = start + size
  }
}

pub fn joined(tokens: [Token]) -> Text { tokens.map(token => token.space + token.text).join("") }

// Where each comment starts and ends, in text that has only comments and blanks.
fn comment_ranges(space: Str) -> List<(Int, Int)> {
  var ranges = List<(Int, Int)>(), at = space.bytes.skip(0, blanks)
  while comment_size(space[at..]) is some(size) {
    ranges.push((at, at + size))
    at = space.bytes.skip(at + size, blanks)
  }

  ranges
}

pub fn comments_in(space: Str) -> List<Text> {
  comment_ranges(space).map(((from, to)) => copy space[from..to])
}

// The positions of the newlines that aren't inside a comment.
pub fn line_breaks(space: Str) -> List<Int> {
  var breaks = List<Int>(), start = 0
  for (from, to) in comment_ranges(space) + [(space.size, space.size)] {
    for at in start..from {
      if space[at] == '\n' { breaks.push(at) }
    }

    start = to
  }

  breaks
}

fn past_space(text: Str, from: Int) -> Int {
  var at = text.bytes.skip(from, blanks)
  while comment_size(text[at..]) is some(size) { at = text.bytes.skip(at + size, blanks) }
  at
}

// The size of the comment that starts this text, if it's closed and no backslash moves its end.
fn comment_size(text: Str) -> Int? {
  if text.starts_with("//") {
    comment = text.cut('\n').0
    return if comment.trim_end().ends_with("\\") { none } else { comment.size }
  }

  (inside, some(_)) = (try text.strip_prefix("/*")).cut_text("*/") else return none
  if inside.contains("*\\\n/") { none } else { inside.size + 4 }
}

fn first_token(text: Str) -> (Int, Sort) {
  first = text.get(0) else return (0, :end)

  if text.starts_with("/*") and not text[2..].contains("*/") {
    return (text.size, :fault("This comment is never closed."))
  }

  if text.starts_with("/*") or text.starts_with("//") {
    return (text.size, :fault("A backslash joins a line of this comment to the next."))
  }

  if word_bytes.has(first) {
    return (text.bytes.skip(0, word_bytes), if first.is_digit() { :number } else { :word })
  }

  if first is '"' | '\'' {
    size = quoted_size(text) else return (text.size, :fault("This quote is never closed."))
    return (size, :quoted)
  }

  (text.first_chars(1).size, :mark)
}

fn quoted_size(text: Str) -> Int? {
  var at = 1, is_escaped = false
  while text.get(at) is some(byte) and byte != '\n' {
    at += 1
    if byte == text[0] and not is_escaped { return at }
    is_escaped = byte == '\\' and not is_escaped
  }

  none
}
