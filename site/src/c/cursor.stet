// Steps through tokens, and puts into words why one can't be read.
import ./tokens { Token }

pub data Refusal { line: Int, why: Text }

pub type Cursor { pub readonly tokens: List<Token>, pub readonly at: Size = 0 }

pub fn Cursor.new(take tokens: List<Token>) -> Cursor { Cursor { tokens } }

pub fn Cursor.next(self) -> Token { @tokens[@at] }

pub fn Cursor.sees(self, text: Str) -> Bool { @next().text == text }

// Passes one token, which mustn't be the last.
pub fn Cursor.step(edit self) { @at += 1 }

pub fn Cursor.eat(edit self, text: Str) -> Bool {
  is_seen = @sees(text)
  if is_seen { @step() }
  is_seen
}

pub fn Cursor.eat_any(edit self, texts: [Str]) -> Bool { texts.any(text => @eat(text)) }

pub fn Cursor.need(edit self, text: Str) {
  if not @eat(text) { fail @unexpected("a {text}") }
}

// A missing semicolon is the fault of the line that lacks it, and not of the next.
pub fn Cursor.need_semicolon(edit self) {
  if @eat(";") { return }
  line = @tokens[@at - 1].line
  if @next().line > line and why_never_read(@tokens[@at..]) is none {
    fail Refusal { line, why: "A ; is missing at the end of this line." }
  }

  fail @unexpected("a ;")
}

// Passes the bracket that's next, and all up to its partner. No field can hide in there, since a
// semicolon is refused.
pub fn Cursor.skip_group(edit self) {
  var closers = List<Text>()
  loop {
    if closer_of(@next().text) is some(closer) {
      closers.push(closer)
    } else if @next().text is ")" | "]" | "}" | ";" | "#" or @next().sort is :end | :fault(_) {
      closer = closers.pop() else panic("no bracket was opened")
      if not @sees(closer) { fail @unexpected("a {closer}") }
    }

    @step()
    if closers.is_empty() { return }
  }
}

table closer_of(opener: Str) -> Str? {
  "("  => ")"
  "["  => "]"
  "\{" => "}"
  else => none
}

pub fn Cursor.refusal(self, why: Str) -> Refusal { Refusal { line: @next().line, why } }

// `wanted` is what should have come in place of the next token.
pub fn Cursor.unexpected(self, wanted: Str) -> Refusal {
  if why_never_read(@tokens[@at..]) is some(why) { return @refusal(why) }
  if @next().sort is :end {
    return Refusal { line: @tokens[max(@at - 1, 0)].line, why: "The text ends before {wanted}." }
  }

  // A no-break space, as from a web page, would look like nothing between the quotes.
  found = if @sees("\u{a0}") { "A no-break space" } else { "“{@next().text}”" }
  @refusal("{found} isn't understood. There should be {wanted} here.")
}

fn why_never_read(rest: [Token]) -> Text? {
  if rest[0].sort is :fault(why) { return why }
  match rest[..min(rest.size, 4)].map(token => token.text) {
    ["#", ..] => "Lines that start with # aren't read."
    ["__packed", ..] | ["__attribute__", "(", "(", "packed" | "__packed__", ..] =>
      "Packing isn't read, since every field here starts on a multiple of its alignment."
    else => none
  }
}
