// Keeps both machines in sight while fields are edited, on a screen too narrow for their maps.
import ../rules/field { Field }
import ../rules/layout { lay_out }
import ../rules/pair { Side }
import ../rules/record { Record }
import ../wording { machine_name }
import ./preview_badge { PreviewBadge }
import ./tint { hue_of }

pub view SummaryBar(record: Record, fields: [Field]) {
  <aside class="summary-bar" aria-label="Summary">
    for side in Side.all {
      layout = lay_out(fields, side)
      <div>
        <p>
          <b>{machine_name(record, side)}</b>
          " {layout.size.with_commas()} B, {layout.padding().with_commas()} wasted"
        </p>
        <div class="strip">
          for i, slot in layout.slots key i {
            <span style.flex-grow={slot.hole}></span>
            <span
              class="tinted"
              style.flex-grow={slot.end - slot.offset}
              style.--hue={hue_of(fields[i])}
            ></span>
          }
          <span style.flex-grow={layout.tail}></span>
        </div>
      </div>
    }
    <PreviewBadge/>
  </aside>
}
