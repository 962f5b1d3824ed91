// Reads a struct's members, and sizes each as it goes, so that the first line that's wrong in any
// way is the one that's refused.
import ../rules/answers { Answers, Question }
import ../rules/field { Alignment, Count, Shape, alignment_sentence }
import ../rules/kind { Kind }
import ../rules/limits { Quantity }
import ../rules/machine { Machine }
import ../rules/pair { Pair, Side, both }
import ./body { Body, Member, Span }
import ./cursor { Cursor, Refusal }
import ./tokens { Token }
import ./words {
  Meaning, is_legal_name, meaning_of_typedef, meaning_of_words, plain_number, qualifiers,
  type_words,
}

// Whatever has no answer counts as 1, so a limit that's passed would be passed with any answer.
// `questions` has all that the text depends on, answered or not.
pub data Struct { name: Text, members: List<Member>, questions: List<Question> }

// The type that a statement starts with.
type Base = named(Meaning) | inner(Pair<Shape>)

type Reader {
  cursor: Cursor,
  answers: read Answers,
  machines: read Pair<Machine>,
  questions: Set<Question> = Set(),
}

pub fn read_struct(tokens: [Token], answers: Answers, machines: Pair<Machine>) -> Struct {
  var reader = Reader { cursor: Cursor(tokens), answers, machines }
  if not reader.cursor.eat("struct") { fail reader.cursor.unexpected("“struct name \{”") }
  name = reader.name("the struct's name")
  record = reader.fill(Body(:record, Set())) catch TooDeep(_) {
    fail reader.cursor.refusal("This is nested too deeply to read.")
  }

  reader.cursor.need_semicolon()
  if reader.cursor.next().sort is not :end { fail reader.cursor.unexpected("nothing more") }
  Struct { name, members: record.members, questions: reader.questions.keys() }
}

fn Reader.name(edit self, wanted: Str) -> Text {
  name: Text = @cursor.next().text
  if not is_legal_name(name) { fail @cursor.unexpected(wanted) }
  @cursor.step()
  name
}

// Reads a pair of braces, and the members between them.
fn Reader.fill(edit self, take body: Body) -> Body {
  max_depth 64  // C promises 63 bodies inside the outermost.

  @cursor.need("\{")
  if @cursor.sees("}") {
    fail @cursor.refusal("There are no fields between the braces.")
  }

  while not @cursor.eat("}") {
    @statement(edit body)
    @cursor.need_semicolon()
  }

  body
}

// Reads up to a semicolon, as in `u8 a, *b;`.
fn Reader.statement(edit self, edit body: Body) {
  from = @cursor.at
  while @cursor.eat_any(qualifiers) {}
  if @sees_nameless() { return @nameless(edit body, from) }
  base = @base(body)
  while @cursor.eat_any(qualifiers) {}
  type_end = @cursor.at
  loop {
    line = @cursor.next().line
    body.need_room(line)
    body.add(@declarator(base, body, from, type_end), line)
    if not @cursor.eat(",") { return }
  }
}

// Whether a union or a struct starts here that has no name before its body or after it.
fn Reader.sees_nameless(self) -> Bool {
  rest = @cursor.tokens[@cursor.at..]
  if rest[0].text is not "struct" | "union" or rest[1].text != "\{" { return false }
  var depth = 0
  for token in rest[1..] {
    if token.text == "\{" { depth += 1 } else if token.text == "}" { depth -= 1 }
    if depth == 0 and is_legal_name(token.text) { return false }
    if depth == 0 and token.text == ";" { return true }
  }

  false
}

fn Reader.nameless(edit self, edit outer: Body, from: Int) {
  (is_union, line) = (@cursor.sees("union"), @cursor.next().line)
  outer.need_room(line)
  @cursor.step()
  (members, shapes) = @inner(is_union, outer.taken)
  inner_names = members.flat_map(member => member.names())
  end = @cursor.at
  span = Span { ..members[0].span, from, type_end: end, declarator: end, end }
  outer.add(Member { name: members[0].name, shapes, span, inner_names }, line)
}

fn Reader.base(edit self, outer: Body) -> Base {
  first = copy @cursor.next()
  if type_words.has(first.text) { return :named(@run_of_words()) }
  if not @cursor.eat_any(["enum", "struct", "union"]) {
    name = @name("a field or a }")
    if @cursor.next().line > first.line and @sees_new_statement() {
      fail Refusal { line: first.line, why: "“{name}” looks like a macro, and macros aren't read." }
    }

    return :named(meaning_of_typedef(name))
  }

  tag = if @cursor.sees("\{") { "" } else { @name("the {first.text}'s name") }
  if first.text == "enum" {
    if @cursor.sees("\{") { @cursor.skip_group() }
    return :named(:usual(:u32))
  }

  if not @cursor.sees("\{") { return :named(:unknown("{first.text} {tag}")) }
  outer.need_room(first.line)
  :inner(@inner(first.text == "union", Set()).1)
}

// Whether what's next can't be the rest of a field, but could start another or end the body.
fn Reader.sees_new_statement(self) -> Bool {
  [first, second, ..] = @cursor.tokens[@cursor.at..] else return false
  type_words.has(first.text)
    or first.text is "enum" | "struct" | "union" | "}"
    or (is_legal_name(first.text) and (second.text == "*" or is_legal_name(second.text)))
}

// An alignment right after the closing brace is the type's own, so it pads the size too.
fn Reader.inner(edit self, is_union: Bool, taken: Set<Text>) -> (List<Member>, Pair<Shape>) {
  body = @fill(Body(if is_union { :inner_union } else { :inner_struct }, taken))
  line = @cursor.next().line
  (body.members, body.shapes(@least_alignments(), line))
}

// Reads any number of `__aligned(N)` and `____cacheline_aligned`, and gives the strictest.
fn Reader.least_alignments(edit self) -> Pair<Alignment> {
  var least = Pair<Alignment> { left: 1, right: 1 }
  loop {
    if @cursor.eat("____cacheline_aligned") {
      least = both(side => max(least.at(side), Alignment(@machines.at(side).line_size)))
    } else if @cursor.eat("__aligned") {
      @cursor.need("(")
      wrong = @cursor.refusal(alignment_sentence)
      wanted = Alignment.of(plain_number(@cursor.next().text) else fail wrong) else fail wrong
      @cursor.step()
      @cursor.need(")")
      least = both(side => max(least.at(side), wanted))
    } else {
      return least
    }
  }
}

fn Reader.run_of_words(edit self) -> Meaning {
  var words = List<Text>()
  line = @cursor.next().line
  loop {
    word = @cursor.next().text
    if @cursor.eat_any(type_words) {
      words.push(word)
    } else if not @cursor.eat_any(qualifiers) {
      break
    }
  }

  meaning_of_words(words) else fail Refusal { line, why: "C has no type “{words.join(" ")}”." }
}

// Reads one field, as in `*b[2]` or `(*close)(int)`. What's nearest its name says what it is: the
// lengths after it make an array, and then a star before it makes the items pointers.
fn Reader.declarator(edit self, base: Base, body: Body, from: Int, type_end: Int) -> Member {
  declarator = @cursor.at
  var is_pointer = @stars(), open_brackets = 0
  while @cursor.sees("(") {
    macro = @macro_refusal()
    @cursor.step()
    if not @stars() { fail macro }
    (is_pointer, open_brackets) = (true, open_brackets + 1)
  }

  @refuse_bit_field()
  (name_at, line) = (@cursor.at, @cursor.next().line)
  name = @name("a field's name")
  if body.taken.has(name) { fail Refusal { line, why: "The name “{name}” is repeated." } }

  if @cursor.sees("(") {
    fail @cursor.refusal("“{name}(…)” is a function or a macro, not a field.")
  }

  var shapes = if is_pointer { Kind.pointer.shapes() } else { @shapes_of(base, line) }
  var count: Count = 1
  while @cursor.sees("[") { count = @times_length(count) }
  lengths_end = @cursor.at

  // The rest is about what's pointed to, which takes no room here.
  for _ in 0..open_brackets {
    @cursor.need(")")
    if @cursor.next().text is not "(" | "[" { fail @cursor.unexpected("a ( or a [") }
    while @cursor.next().text is "(" | "[" { @cursor.skip_group() }
  }

  @refuse_bit_field()
  least = @least_alignments()
  for side in Side.all {
    shapes.at(side).alignment = max(shapes.at(side).alignment, least.at(side))
  }

  span = Span { from, type_end, declarator, name: name_at, lengths_end, end: @cursor.at }
  Member { name, shapes, count, span, is_signed: base is :named(:signed(_)) and not is_pointer }
}

// Passes any stars and qualifiers, and says whether there was a star.
fn Reader.stars(edit self) -> Bool {
  var has_star = false
  loop {
    if @cursor.eat("*") {
      has_star = true
    } else if not @cursor.eat_any(qualifiers) {
      return has_star
    }
  }
}

// For a bracket that no star follows.
fn Reader.macro_refusal(self) -> Refusal {
  before = @cursor.tokens[@cursor.at - 1].text
  if not is_legal_name(before) { return @cursor.unexpected("a field's name") }
  @cursor.refusal("“{before}(…)” looks like a macro, and macros aren't read.")
}

fn Reader.refuse_bit_field(self) {
  if @cursor.sees(":") { fail @cursor.refusal("Bit fields aren't read.") }
}

fn Reader.shapes_of(edit self, base: Base, line: Int) -> Pair<Shape> {
  match base {
    :inner(shapes) => shapes
    :named(:usual(kind) | :signed(kind)) => kind.shapes()
    :named(:void) => fail Refusal { line, why: "A field can't be void." }
    :named(:unknown(name)) => {
      _ = @questions.add(:shapes_of(name))
      @answers.types.get(name) else Kind.u8.shapes()
    }
  }
}

// Reads a length in its brackets, and multiplies the count by it.
fn Reader.times_length(edit self, count: Count) -> Count {
  (from, line) = (@cursor.at, @cursor.next().line)
  @cursor.skip_group()
  inside = copy @cursor.tokens[from + 1..@cursor.at - 1]
  beyond = Refusal { line, why: Quantity.count.sentence() }
  length: Int = match inside.map(token => token.sort) {
    [] => 0
    [:number] => plain_number(inside[0].text) else fail beyond
    [:mark, :number] if inside[0].text == "-" => fail beyond
    else => {
      text = without_blanks(inside)
      _ = @questions.add(:length_of(text))
      @answers.lengths.get(text) else 1
    }
  }

  if length == 0 {
    fail Refusal { line, why: "Arrays of no length aren't read." }
  }

  Count.of(length.checked_mul(count) else fail beyond) else fail beyond
}

// So `N+1` and `N + 1` are one question. Only a blank between two words stays.
fn without_blanks(tokens: [Token]) -> Text {
  var text = ""
  for i, token in tokens {
    if i > 0 and token.sort is not :mark and tokens[i - 1].sort is not :mark { text += " " }
    text += token.text
  }

  text
}
