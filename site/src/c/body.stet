// The members between a pair of braces, within the page's limits.
import ../rules/field { Alignment, Count, ItemSize, Shape }
import ../rules/layout { round_up }
import ../rules/limits { Quantity }
import ../rules/pair { Pair, Side, both }
import ../rules/record { max_fields }
import ./cursor { Refusal }

// Where a member is among the tokens. In `u8 a, *b[2];`, b's statement is `from` u8, its `type_end`
// is a, its `declarator` starts at the star, and its `lengths_end` and `end` are the semicolon.
pub data Span { from: Int, type_end: Int, declarator: Int, name: Int, lengths_end: Int, end: Int }

// `inner_names` are those of a nameless union's or struct's members, which C counts as the outer
// body's own. Any other member has none.
pub data Member {
  name: Text,
  shapes: Pair<Shape>,
  count: Count = 1,
  span: Span,
  inner_names: List<Text> = [],
  is_signed: Bool = false,
}

pub fn Member.names(self) -> List<Text> {
  if @inner_names.is_empty() { [@name] } else { @inner_names }
}

pub type Form = record | inner_struct | inner_union

pub type Body {
  form: Form,
  // The names that another member can't have.
  pub readonly taken: Set<Text>,
  pub readonly members: List<Member> = [],
  ends: Pair<Int> = Pair { left: 0, right: 0 },
  alignments: Pair<Alignment> = Pair { left: 1, right: 1 },
}

pub fn Body.new(form: Form, take taken: Set<Text>) -> Body { Body { form, taken } }

pub fn Body.need_room(self, line: Int) {
  if @form == :record and @members.size == max_fields {
    fail Refusal { line, why: "A record has at most {max_fields} fields, and this is one more." }
  }
}

pub fn Body.add(edit self, take member: Member, line: Int) {
  for side in Side.all {
    shape = member.shapes.at(side)
    offset = if @form == :inner_union { 0 } else { round_up(@ends.at(side), shape.alignment) }
    @ends.at(side) = max(@ends.at(side), offset + shape.size * member.count)
    @alignments.at(side) = max(@alignments.at(side), shape.alignment)
  }

  for name in member.names() { _ = @taken.add(name) }
  @members.push(member)
  if @form != :record { _ = @shapes(@alignments, line) }
}

// An inner body as one item. Its size is a multiple of its alignment, which is at least `least`.
pub fn Body.shapes(self, least: Pair<Alignment>, line: Int) -> Pair<Shape> {
  alignments = both(side => max(@alignments.at(side), least.at(side)))
  sizes = both(side => round_up(@ends.at(side), alignments.at(side)))
  (some(left), some(right)) = (ItemSize.of(sizes.left), ItemSize.of(sizes.right)) else {
    why = "{Quantity.size.rule}, and this takes the inner struct or union past that."
    fail Refusal { line, why }
  }

  Pair {
    left: Shape { size: left, alignment: alignments.left },
    right: Shape { size: right, alignment: alignments.right },
  }
}
