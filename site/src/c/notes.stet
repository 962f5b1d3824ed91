// The notes above the Declaration, which say what she has to check or mend in it.
import ../rules/field { Field }
import ../wording { field_name }
import ./definitions { Usage, usage_of }
import ./writing { Entry }

pub fn notes_on(entries: [Entry]) -> List<Text> {
  on_replaced_types(entries) + on_definitions(entries)
}

fn on_replaced_types(entries: [Entry]) -> List<Text> {
  var names = List<Text>()
  for entry in entries {
    if entry.field.source is some(source) and (entry.writing is :afresh(_) or source.is_retyped) {
      names.push(quoted(entry.field))
    }
  }

  match names.size {
    0 => []
    1 => ["The page replaced the type of {listed(names)}, so check it."]
    else => ["The page replaced the types of {listed(names)}, so check them."]
  }
}

fn on_definitions(entries: [Entry]) -> List<Text> {
  usages = entries.map(entry => usage_in(entry))
  var notes = List<Text>()
  for i, user in entries {
    if user.writing is :afresh(_) { continue }
    needs = usages[i].needs.keys()
    for j, definer in entries {
      needed = needs.filter(name => usages[j].defines.has(name))
      if needed.is_empty() { continue }
      start = "{quoted(user.field)} needs {listed(needed)}, which {quoted(definer.field)}"
      if definer.writing is :afresh(_) {
        notes.push(
          "{start} defined before its type was replaced. That definition has to move up, above the struct."
        )
      } else if j > i {
        notes.push("{start} defines further down. That definition has to move up.")
      }
    }
  }

  notes
}

// A field that's written afresh defines nothing now, but its old text says what's been lost.
fn usage_in(entry: Entry) -> Usage {
  match entry.writing {
    :kept(own) => usage_of(own.text)
    :afresh(_) => usage_of(entry.field.source?.code else "")
  }
}

fn quoted(field: Field) -> Text { "“{field_name(field)}”" }

// As in "a, b and c".
fn listed(items: [Text]) -> Text {
  last = items.size - 1
  if last == 0 { items[0] } else { "{items[..last].join(", ")} and {items[last]}" }
}
