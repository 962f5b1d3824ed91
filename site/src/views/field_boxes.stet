// The boxes in which one field is entered, and their headings.
import icons { Icon }
import ../rules/field { Field }
import ../rules/pair { Side }
import ../wording { machine_name }
import ../workspace
import ./number_box { NumberBox }
import ./shape_boxes { ShapeBoxes, filled_with }
import ./tint { hue_of }

// Each box has a full label of its own, so a screen reader doesn't need these.
pub view Headings() {
  <div class="boxes headings" aria-hidden="true">
    <span class="name">"Name"</span>
    <span>"Count"</span>
    for side in Side.all {
      <div class="shape">
        <b>{machine_name(workspace.record, side)}</b>
        <span>"Size"</span>
        <span>"Align"</span>
      </div>
    }
  </div>
}

// `subject` is what the labels call the field, and `on.revise` comes after each change to it.
// `on.refuse` says whether a box is refusing what's typed in it.
pub view FieldBoxes(edit field: Field, subject: Str, on.revise, on.refuse: Bool) {
  <div
    class="boxes"
    role="presentation"
    on.input={on.revise()}
    on.change={on.revise()}
    on.keydown.up={on.revise()}
    on.keydown.down={on.revise()}
  >
    <input
      class="name tinted"
      style.--hue={hue_of(@field)}
      aria-label="Name of {subject}"
      placeholder="name"
      maxlength="40"
      spellcheck="false"
      autocapitalize="off"
      value={edit @field.name}
    />
    <NumberBox
      aria-label="Count of {subject}"
      number={@field.count}
      quantity={:count}
      on.enter={@field.count = value}
      on.refuse={on.refuse(value)}
    />
    for side in Side.all {
      <div class="shape">
        <ShapeBoxes
          shape={filled_with(@field.shapes.at(side))}
          subject={subject}
          side={side}
          on.enter={if value.full() is some(shape) { @field.shapes.at(side) = shape }}
          on.refuse={on.refuse(value)}
        />
      </div>
    }
    <button
      type="button"
      class="ghost icon toggle busy"
      aria-label="Busy: {subject}"
      aria-pressed={@field.is_busy}
      data-tip="Busy: used so often that it should stay within one cache line"
      on.click={
        @field.is_busy = not @field.is_busy
        on.revise()
      }
    >
      <Icon name={icons.flame}/>
    </button>
  </div>
}
