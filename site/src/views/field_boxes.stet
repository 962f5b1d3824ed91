// The boxes in which one field is entered, and their headings.
import icons { Icon }
import ../rules/field { Alignment, Field, Shape }
import ../rules/pair { Side }
import ../wording { machine_name }
import ../workspace
import ./tint { hue_of }

const alignments: [Alignment] = [1, 2, 4, 8, 16, 32, 64, 128, 256, 512, 1024, 2048, 4096]

// Each box has a full label of its own, so a screen reader doesn't need these.
pub view Headings() {
  <div class="boxes headings" aria-hidden="true">
    <span class="name">"Name"</span>
    <span>"Count"</span>
    for side in Side.all {
      <div class="shape">
        <b>{machine_name(workspace.record, side)}</b>
        <span>"Size"</span>
        <span>"Align"</span>
      </div>
    }
  </div>
}

// `subject` is what the labels call the field, and `on.revise` comes after each change to it.
pub view FieldBoxes(edit field: Field, subject: Str, on.revise) {
  <div class="boxes" on.input={on.revise()} on.change={on.revise()}>
    <input
      class="name tinted"
      style.--hue={hue_of(@field)}
      aria-label="Name of {subject}"
      placeholder="name"
      maxlength="40"
      spellcheck="false"
      autocapitalize="off"
      value={edit @field.name}
    />
    <input
      type="number"
      min="1"
      max="9999"
      aria-label="Count of {subject}"
      value={edit @field.count}
    />
    <ShapeBoxes shape={edit @field.shapes.left} subject={subject} side={:left}/>
    <ShapeBoxes shape={edit @field.shapes.right} subject={subject} side={:right}/>
    <button
      type="button"
      class="ghost icon toggle busy"
      aria-label="Busy: {subject}"
      aria-pressed={@field.is_busy}
      data-tip="Busy: used so often that it should stay within one cache line"
      on.click={
        @field.is_busy = not @field.is_busy
        on.revise()
      }
    >
      <Icon name={icons.flame}/>
    </button>
  </div>
}

view ShapeBoxes(edit shape: Shape, subject: Str, side: Side) {
  live whose = "{subject} on {machine_name(workspace.record, side)}"

  <div class="shape">
    <input type="number" min="1" max="9999" aria-label="Size of {@whose}" value={edit @shape.size}/>
    <select aria-label="Alignment of {@whose}" value={edit @shape.alignment}>
      for alignment in alignments { <option value="{alignment}">"{alignment}"</option> }
    </select>
  </div>
}
