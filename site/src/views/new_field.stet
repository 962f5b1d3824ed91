// Tries out one more field, and says what it would cost before it's added.
import browser
import storage
import ../rules/field { Field }
import ../rules/kind { Kind }
import ../rules/layout { lay_out }
import ../rules/pair { Side }
import ../rules/placement { best_position, with_field }
import ../rules/record { Record, max_fields }
import ../wording { counted, field_name, machine_name, memory_between, straddle_warning }
import ../workspace
import ./field_boxes { FieldBoxes, Headings }
import ./number_box { HeldWhileRefusing }

pub view NewField(record: Record) {
  // Each tab has its own draft, which outlasts a reload.
  live saved =
    storage.slot("new_field", Field { id: 0, name: "", shapes: Kind.u16.shapes() }, area: :session)
  var draft = Field { ..@saved.value, id: record.unused_id() }
  var is_refusing = false
  live best = best_position(record, @draft)

  task save_draft {
    restart on @draft

    entered = Field { ..@draft, id: 0 }
    if entered != @saved.value { @saved.set(entered) }
  }

  // The draft shows the color that it will have, which goes by its id.
  task follow_ids {
    restart on record.unused_id()

    @draft.id = record.unused_id()
  }

  fn add(position: Size) {
    workspace.change(it => it.insert(position, Field {
      ..@draft,
      id: it.unused_id(),
      name: field_name(@draft),
    }))

    @draft.name = ""
  }

  <section class="panel new-field" aria-label="One more field" tabindex="-1">
    <h2>"One more field"</h2>
    if record.is_full() {
      <p class="muted">"This page holds {max_fields} fields. Remove one to add another."</p>
    } else {
      <div class="segmented" role="group" aria-label="Usual sizes">
        for kind in Kind.all {
          <button
            class="small"
            aria-pressed={@draft.shapes == kind.shapes()}
            on.click={@draft.shapes = kind.shapes()}
          >
            {kind.name}
          </button>
        }
      </div>
      // Enter presses the first button, so fields that are typed in one by one keep their order.
      <form
        on.submit={add(
          if submitted_by(event.handle) == "add-at-best" { @best } else { record.fields.size }
        )}
      >
        <div>
          <Headings/>
          <FieldBoxes field={edit @draft} subject="the new field" on.refuse={@is_refusing = value}/>
        </div>
        <HeldWhileRefusing is_refusing={@is_refusing}>
          <div class="places">
            <Place record={record} field={@draft} position={record.fields.size}/>
            if @best < record.fields.size {
              <Place record={record} field={@draft} position={@best} id="add-at-best"/>
            }
          </div>
        </HeldWhileRefusing>
      </form>
    }
  </section>
}

view Place(record: Record, field: Field, position: Size, ...button) {
  live grown = with_field(record.fields, field, position)

  <div class="place">
    <button ...><span>"Add {place_name(record, position)}"</span></button>
    for side in Side.all {
      (before, after) = (lay_out(record.fields, side).size, lay_out(@grown, side).size)
      <p class={if before == after { "success" } else { "warning" }}>
        <b>{machine_name(record, side)}</b> " {price(record, side, before, after)}"
        if straddle_warning(record, @grown, side) is some(warning) {
          <br/><span class="danger">{warning}</span>
        }
      </p>
    }
  </div>
}

// The id of the button that sent a form. Noting that in a var at the click won't do, since a click
// that changes the page clears a bad number from its box, and the form is then sent after all.
fn submitted_by(handle: EventHandle) -> Text? {
  submit = try (try browser.event_of(handle)).as<SubmitEvent>()
  (try submit.submitter).id
}

fn place_name(record: Record, position: Size) -> Text {
  if position == record.fields.size { return "at the end" }
  if position == 0 { "at the start" } else { "after {field_name(record.fields[position - 1])}" }
}

fn price(record: Record, side: Side, before: Int, after: Int) -> Text {
  if before == after { return "free: it uses padding" }
  "+{counted(after - before, "byte")}, +{memory_between(before, after, record, side)}"
}
