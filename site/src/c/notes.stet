// The notes above the Declaration, which say what she has to check or mend in it.
import ../rules/field { Field }
import ../wording { field_name }
import ./definitions { usage_of }
import ./writing { Kept }

// `kept` has each field's own text, or none if it's written afresh.
pub fn notes_on(order: [Field], kept: [Kept?]) -> List<Text> {
  on_replaced_types(order, kept) + on_definitions(order, kept)
}

fn on_replaced_types(order: [Field], kept: [Kept?]) -> List<Text> {
  var names = List<Text>()
  for i, field in order {
    if field.source is some(source) and (kept[i] is none or source.is_retyped) {
      names.push(quoted(field))
    }
  }

  match names.size {
    0 => []
    1 => ["The page replaced the type of {listed(names)}, so check it."]
    else => ["The page replaced the types of {listed(names)}, so check them."]
  }
}

fn on_definitions(order: [Field], kept: [Kept?]) -> List<Text> {
  usages =
    List.filled_by(order.size, i => usage_of(kept[i]?.text else (order[i].source?.code else "")))
  var notes = List<Text>()
  for i, field in order {
    if kept[i] is none { continue }
    needs = usages[i].needs.keys()
    for j, definer in order {
      needed = needs.filter(name => usages[j].defines.has(name))
      if needed.is_empty() { continue }
      start = "{quoted(field)} needs {listed(needed)}, which {quoted(definer)}"
      if kept[j] is none {
        notes.push(
          "{start} defined before its type was replaced. That definition has to move up, above the struct."
        )
      } else if j > i {
        notes.push("{start} defines further down. That definition has to move up.")
      }
    }
  }

  notes
}

fn quoted(field: Field) -> Text { "“{field_name(field)}”" }

// As in "a, b and c".
fn listed(items: [Text]) -> Text {
  last = items.size - 1
  if last == 0 { items[0] } else { "{items[..last].join(", ")} and {items[last]}" }
}
