// Shares out a struct's text among its fields, so that each can be moved with its comments.
import ../rules/source { Frame, Source }
import ./body { Member }
import ./tokens { Token, comments_in, joined, line_breaks }

// The space before a field or the closing brace, cut into the end of the line before, the whole
// lines between, and the start of this one. There's no `lead` if it's all on one line.
data Gap { ending: Text, above: Text = "", lead: Text? = none }

fn gap_in(space: Str) -> Gap {
  breaks = line_breaks(space)
  (some(first), some(last)) = (breaks.first(), breaks.last())
    else return Gap { ending: space.trim_end() }

  Gap { ending: space[..first], above: space[first + 1..last + 1], lead: space[last + 1..] }
}

// There's a source for each member, in the same order.
pub fn sources_of(tokens: [Token], members: [Member]) -> (Frame, List<Source>) {
  var opening = joined(tokens[..members[0].span.from]), sources = List<Source>(), indent = "\t"

  // The first field on the present line, which takes that line's comments.
  var first_on_line: Int? = none
  for i, member in members {
    span = member.span
    is_first = i == 0 or members[i - 1].span.from != span.from
    start = if is_first { span.from } else { span.declarator }
    gap = gap_in(tokens[start].space)
    if first_on_line is some(at) { sources[at].after += gap.ending } else { opening += gap.ending }

    if is_first and gap.lead is some(lead) { indent = indent_of(lead) }
    shared = if is_first { TypeAgain {} } else { type_again(tokens[span.from..=span.type_end]) }
    var code = indent + (gap.lead else "").trim_start() + shared.text
    code += tokens[start].text + joined(tokens[start + 1..span.end]) + tokens[span.end].space + ";"
    sources.push(Source { above: gap.above, code, after: "", is_retyped: shared.is_stand_in })

    if i == 0 or gap.lead is not none or tokens[start].line < tokens[span.end].line {
      first_on_line = i
    }
  }

  brace = members[members.size - 1].span.end + 1
  gap = gap_in(tokens[brace].space)
  sources[first_on_line else panic("there are no members")].after += gap.ending
  closing = "{gap.above}{gap.lead else ""}}{joined(tokens[brace + 1..])}"
  (Frame { opening, closing }, sources)
}

fn indent_of(line: Str) -> Text { line[..line.size - line.trim_start().size] }

// `is_stand_in` says that C takes the text for another type than the first field's.
data TypeAgain { text: Text = "", is_stand_in: Bool = false }

// The type for a later field of `u8 a, b;`, given its tokens and one more. The first field has the
// comments, and C lets only that one define a tag or an enum's constants. So an enum goes by its
// tag alone, which is the same type. The stand-ins are int for an enum with no tag, and a copy of a
// struct's or union's body.
fn type_again(tokens: [Token]) -> TypeAgain {
  var text = "", is_stand_in = false, is_in_enum = false
  for i, token in tokens[..tokens.size - 1] {
    starts_body = tokens[i + 1].text == "\{"
    if is_in_enum
        or (token.text == "\{" and tokens[max(i - 2, 0)..i].any(it => it.text == "enum")) {
      is_in_enum = token.text != "}"
      if not is_in_enum and tokens[i + 1].space.is_empty() { text += " " }
    } else if not (starts_body and i > 0 and tokens[i - 1].text is "struct" | "union") {
      becomes_int = starts_body and token.text == "enum"
      text += without_comments(token.space)
      text += if becomes_int { "int" } else { token.text }
      if becomes_int or token.text == "\{" { is_stand_in = true }
    }
  }

  // Tabs that line the names up are kept.
  space = tokens[tokens.size - 1].space
  gap = if space.is_blank() and space != "" and not space.has('\n') { space } else { " " }
  TypeAgain { text: text.trim() + gap, is_stand_in }
}

fn without_comments(space: Str) -> Text {
  if comments_in(space).is_empty() { return space }
  if gap_in(space).lead is some(lead) { "\n{indent_of(lead)}" } else { " " }
}
