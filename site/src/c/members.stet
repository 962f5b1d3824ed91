// Reads a struct's members, and sizes each as it goes, so that the first line that's wrong in any
// way is the one that's refused.
import ../rules/answers { Answers }
import ../rules/field { Count, Shape }
import ../rules/pair { Pair }
import ../rules/record { max_fields }
import ../rules/samples { Kind }
import ./cursor { Cursor, Refusal }
import ./tokens { Token }
import ./words {
  Meaning, is_legal_name, meaning_of_typedef, meaning_of_words, plain_number, qualifiers,
  type_words,
}

pub type Question = shapes_of(type_name: Text) | length_of(text: Text)

pub data Member { name: Text, shapes: Pair<Shape>, count: Count }

// Whatever has no answer counts as 1, so a limit that's passed would be passed with any answer.
// `questions` has all that the text depends on, answered or not.
pub data Struct { name: Text, members: List<Member>, questions: List<Question> }

type Reader { cursor: Cursor, answers: read Answers, questions: Set<Question> = Set() }

pub fn read_struct(tokens: [Token], answers: Answers) -> Struct {
  var reader = Reader { cursor: Cursor(tokens), answers }
  if not reader.cursor.eat("struct") { fail reader.cursor.unexpected("“struct name \{”") }
  name = reader.name("the struct's name")
  members = reader.body()
  reader.cursor.need_semicolon()
  if reader.cursor.next().sort is not :end { fail reader.cursor.unexpected("nothing more") }
  Struct { name, members, questions: reader.questions.keys() }
}

fn Reader.name(edit self, wanted: Str) -> Text {
  name: Text = @cursor.next().text
  if not is_legal_name(name) { fail @cursor.unexpected(wanted) }
  @cursor.step()
  name
}

fn Reader.body(edit self) -> List<Member> {
  var members = List<Member>()
  @cursor.need("\{")
  if @cursor.sees("}") {
    fail @cursor.refusal("There are no fields between the braces.")
  }

  while not @cursor.eat("}") { @statement(edit members) }
  members
}

// Reads up to a semicolon, as in `u8 a, *b;`.
fn Reader.statement(edit self, edit members: List<Member>) {
  base = @base()
  loop {
    if members.size == max_fields {
      fail @cursor.refusal("A record has at most {max_fields} fields, and this is one more.")
    }

    members.push(@declarator(base, members))
    if not @cursor.eat(",") { break }
  }

  @cursor.need_semicolon()
}

// The type that a statement starts with.
fn Reader.base(edit self) -> Meaning {
  while @cursor.eat_any(qualifiers) {}
  first = @cursor.next()
  base = if @cursor.eat("enum") {
    if not @cursor.sees("\{") { _ = @name("the enum's name") }
    if @cursor.sees("\{") { @cursor.skip_group() }
    Meaning.usual(:u32)
  } else if @cursor.eat_any(["struct", "union"]) {
    Meaning.unknown("{first.text} {@name("the {first.text}'s name")}")
  } else if type_words.has(first.text) {
    @run_of_words()
  } else {
    meaning_of_typedef(@name("a field or a }"))
  }

  while @cursor.eat_any(qualifiers) {}
  base
}

fn Reader.run_of_words(edit self) -> Meaning {
  var words = List<Text>()
  line = @cursor.next().line
  loop {
    word = @cursor.next().text
    if @cursor.eat_any(type_words) {
      words.push(word)
    } else if not @cursor.eat_any(qualifiers) {
      break
    }
  }

  meaning_of_words(words) else fail Refusal { line, why: "C has no type “{words.join(" ")}”." }
}

// Reads one field, as in `*b[2]` or `(*close)(int)`. What's nearest its name says what it is: the
// lengths after it make an array, and then a star before it makes the items pointers.
fn Reader.declarator(edit self, base: Meaning, earlier: [Member]) -> Member {
  var is_pointer = @stars(), open_brackets = 0
  while @cursor.sees("(") {
    macro = @macro_refusal()
    @cursor.step()
    if not @stars() { fail macro }
    (is_pointer, open_brackets) = (true, open_brackets + 1)
  }

  @refuse_bit_field()
  line = @cursor.next().line
  name = @name("a field's name")
  if earlier.any(member => member.name == name) {
    fail Refusal { line, why: "The name “{name}” is repeated." }
  }

  if @cursor.sees("(") {
    fail @cursor.refusal("“{name}(…)” is a function or a macro, not a field.")
  }

  shapes = if is_pointer { Kind.pointer.shapes() } else { @shapes_of(base, line) }
  var count: Count = 1
  while @cursor.sees("[") { count = @times_length(count) }

  // The rest is about what's pointed to, which takes no room here.
  for _ in 0..open_brackets {
    @cursor.need(")")
    if @cursor.next().text is not "(" | "[" { fail @cursor.unexpected("a ( or a [") }
    while @cursor.next().text is "(" | "[" { @cursor.skip_group() }
  }

  @refuse_bit_field()
  Member { name, shapes, count }
}

// Passes any stars and qualifiers, and says whether there was a star.
fn Reader.stars(edit self) -> Bool {
  var has_star = false
  loop {
    if @cursor.eat("*") {
      has_star = true
    } else if not @cursor.eat_any(qualifiers) {
      return has_star
    }
  }
}

// For a bracket that no star follows.
fn Reader.macro_refusal(self) -> Refusal {
  before = @cursor.tokens[@cursor.at - 1].text
  if not is_legal_name(before) { return @cursor.unexpected("a field's name") }
  @cursor.refusal("“{before}(…)” looks like a macro, and macros aren't read.")
}

fn Reader.refuse_bit_field(self) {
  if @cursor.sees(":") { fail @cursor.refusal("Bit fields aren't read.") }
}

fn Reader.shapes_of(edit self, base: Meaning, line: Int) -> Pair<Shape> {
  match base {
    :usual(kind) => kind.shapes()
    :void => fail Refusal { line, why: "A field can't be void." }
    :unknown(name) => {
      _ = @questions.add(:shapes_of(name))
      @answers.types.get(name) else Kind.u8.shapes()
    }
  }
}

// Reads a length in its brackets, and multiplies the count by it.
fn Reader.times_length(edit self, count: Count) -> Count {
  (from, line) = (@cursor.at, @cursor.next().line)
  @cursor.skip_group()
  inside = copy @cursor.tokens[from + 1..@cursor.at - 1]
  beyond = Refusal { line, why: "A count is from 1 to 9,999." }
  length: Int = match inside.map(token => token.sort) {
    [] => 0
    [:number] => plain_number(inside[0].text) else fail beyond
    [:mark, :number] if inside[0].text == "-" => fail beyond
    else => {
      text = without_blanks(inside)
      _ = @questions.add(:length_of(text))
      @answers.lengths.get(text) else 1
    }
  }

  if length == 0 {
    fail Refusal { line, why: "Arrays of no length aren't read." }
  }

  Count.of(length.checked_mul(count) else fail beyond) else fail beyond
}

// So `N+1` and `N + 1` are one question. Only a blank between two words stays.
fn without_blanks(tokens: [Token]) -> Text {
  var text = ""
  for i, token in tokens {
    if i > 0 and token.sort is not :mark and tokens[i - 1].sort is not :mark { text += " " }
    text += token.text
  }

  text
}
