// The record's fields, to edit, reorder, fix in place and remove.
import icons { Icon }
import extra/sortable { Sortable }
import ../rules/field { Field }
import ../wording { field_name }
import ../workspace
import ./field_boxes { FieldBoxes, Headings }
import ./number_box { NumberBox }
import ./spotlight

pub view FieldList() {
  <section class="panel" aria-label="The record" tabindex="-1">
    <RecordHeading/>
    if workspace.record.fields.is_empty() {
      <p class="empty">"This record has no fields yet."</p>
    } else {
      <div>
        <div class="above-rows"><Headings/></div>
        <Sortable
          class="fields"
          items={workspace.record.fields}
          id={field => field.id}
          name={field => field_name(field)}
          label="Fields"
          by_handle_only
          on.move={workspace.change(it => it.move(value.id, value.to.index))}
        >
          view row(field) { <FieldRow field={field}/> }
        </Sortable>
      </div>
      <small>
        "Sizes are in bytes. A field starts on a multiple of its alignment. Pin the leading fields that a suggestion mustn't move."
      </small>
    }
  </section>
}

view RecordHeading() {
  <header>
    <label>
      "Record"
      <input
        maxlength="40"
        spellcheck="false"
        value={workspace.record.name}
        on.input={workspace.type_in(it => it.name = copy value)}
      />
    </label>
    <label>
      "Copies in memory"
      <NumberBox
        aria-label="Copies in memory"
        number={workspace.record.copies}
        quantity={:copies}
        on.enter={workspace.type_in(it => it.copies = value)}
      />
    </label>
  </header>
}

view FieldRow(field: Field) {
  // The boxes edit a copy, since only the workspace may change the record.
  var draft = field
  live name = field_name(field)
  live is_fixed = workspace.record.position_of(field.id) is some(at) and at < workspace.record.fixed

  task follow_record {
    restart on field

    @draft = field
  }

  <div
    class="field-row"
    class.lit={spotlight.is_lit(field.id)}
    on.pointerenter={spotlight.light(field.id)}
    on.pointerleave={spotlight.clear()}
  >
    <FieldBoxes field={edit @draft} subject={@name} on.revise={workspace.set_field(@draft)}/>
    <div class="row-buttons">
      <button
        class="ghost icon toggle pin"
        aria-label="Fixed: {@name}"
        aria-pressed={@is_fixed}
        data-tip={
          if @is_fixed {
            "Let this field and those below it move"
          } else {
            "Fix this field and those above it in place"
          }
        }
        on.click={workspace.change(it => it.toggle_fixed(field.id))}
      >
        <Icon name={icons.pin}/>
      </button>
      <button
        class="ghost icon toggle"
        aria-label="Remove {@name}"
        data-tip="Remove"
        on.click={workspace.change(it => it.remove(field.id))}
      >
        <Icon name={icons.x}/>
      </button>
    </div>
  </div>
}
