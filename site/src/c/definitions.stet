// Finds the structs, unions, enums and enum constants that a field's text defines, and those whose
// definitions have to come before it.
import ./tokens { Token, tokens_of }
import ./words { qualifiers }

// Each is as C spells it, such as `enum link` or `DOWN`. `needs` can have other words too, such as
// macros, which no field defines.
pub data Usage { defines: Set<Text> = Set(), needs: Set<Text> = Set() }

// What's between a pair of brackets.
type Inside = members | constants | length | parentheses

pub fn usage_of(text: Str) -> Usage {
  tokens = tokens_of(text)
  var usage = Usage {}, nesting = List<Inside>()
  for i, token in tokens {
    before = tokens[max(i - 2, 0)..i].map(it => it.text)
    inside = nesting.last() else :members
    match token.text {
      "\{" => nesting.push(if before.has("enum") { :constants } else { :members })
      "[" => nesting.push(:length)
      "(" => nesting.push(:parentheses)
      "}" | "]" | ")" => _ = nesting.pop()
      _ if token.sort is not :word => {}
      _ if before.last() is some(keyword) and keyword is "struct" | "union" | "enum" => {
        if tokens[i + 1].text == "\{" {
          usage.defines.add("{keyword} {token.text}")
        } else if keyword == "enum" or not is_only_pointed_to(tokens[i + 1..], inside) {
          usage.needs.add("{keyword} {token.text}")
        }
      }
      _ if inside == :constants and before is [.., "\{" | ","] => usage.defines.add(token.text)

      // Outside an expression, or after a dot or an arrow, a word isn't a constant.
      _ if before is [.., "."] | ["-", ">"] => {}
      else => if nesting.has(:length) or nesting.has(:constants) { usage.needs.add(token.text) }
    }
  }

  usage
}

// Whether a struct or a union can do without its definition, given what follows its tag. It can if
// it's pointed to or returned. The items of an array need theirs, even behind a pointer.
fn is_only_pointed_to(rest: [Token], inside: Inside) -> Bool {
  // This cast is there to reach a member, as in `sizeof(((struct s *)0)->a)`.
  if rest[..min(rest.size, 3)].map(it => it.text) is ["*", ")", "0" | "NULL"] { return false }

  outline = outline_of(rest)
  declarators = if inside == :members { outline[..] } else { outline.cut(',').0 }
  declarators.split(',').list().all(it => it.starts_with("*") or it.starts_with("(("))
}

// The rest of a statement or of what's in brackets, with no qualifiers, and with just the opening
// of each bracket. So `const *a, (*b)(int), c[2];` gives `*a,((,c[`.
fn outline_of(rest: [Token]) -> Text {
  var outline = "", depth = 0
  for token in rest {
    if token.text is "}" | "]" | ")" {
      depth -= 1
    } else if depth == 0 and token.text != ";" and not qualifiers.has(token.text) {
      outline += token.text
    }

    if token.text is "\{" | "[" | "(" { depth += 1 }
    if depth < 0 or token.text == ";" { break }
  }

  outline
}
