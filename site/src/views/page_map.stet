// Draws a memory page as a tile for each record, and lists the busy fields that straddle in it.
import ../rules/cache { Straddler, straddlers, straddles }
import ../rules/field { Field }
import ../rules/layout { Layout }
import ../rules/machine { LineSize, Machine, Slab, slab_for }
import ../wording { counted, field_name }

// Records' places in a line repeat within this many, so more tiles would show nothing new.
const max_tiles = 256

// `shown` is the record that's in the byte map, counted from 0.
pub view PageMap(
  fields: [Field],
  layout: Layout,
  machine: Machine,
  name: Str,
  shown: Int,
  on.show: Int,
) {
  live slab = slab_for(layout.size, machine.page_size)
  live found = straddlers(fields, layout, machine)

  <div class="page-map">
    <h3>{summary(@slab)}</h3>
    // RecordPicker does for the keyboard what the tiles do for a pointer.
    <div class="tiles" aria-hidden="true">
      for nth in 0..min(@slab.records, max_tiles) {
        start = nth * layout.size
        <button
          class="plain tile"
          class.split={@found.any(
            it => straddles(layout.slots[it.index], start, machine.line_size)
          )}
          class.shown={nth == shown}
          tabindex="-1"
          aria-label="Record {nth} on {name}"
          on.click={on.show(nth)}
        ></button>
      }
      if @slab.records > max_tiles {
        <small>"and {(@slab.records - max_tiles).with_commas()} more"</small>
      }
      if @slab.spare > 0 { <span class="spare"></span> }
    </div>
    <ul class="straddlers">
      for straddler in @found key straddler.index {
        <li class="danger">
          <b>{field_name(fields[straddler.index])}</b>
          " {complaint(straddler, layout, @slab, machine.line_size)}"
        </li>
      }
      if @found.is_empty() {
        <li class="success">"No busy field straddles a line in any record."</li>
      }
    </ul>
  </div>
}

pub view RecordPicker(records: Int, record_size: Int, name: Str, shown: Int, on.show: Int) {
  <div class="picker">
    <span>"Record {shown}, at byte {(shown * record_size).with_commas()}"</span>
    <input
      type="range"
      aria-label="Record to map on {name}"
      min="0"
      max={records - 1}
      disabled={records == 1}
      value={shown}
      on.input={on.show(value)}
    />
  </div>
}

fn summary(slab: Slab) -> Text {
  pages = if slab.pages == 1 { "A page" } else { counted(slab.pages, "page") }
  "{pages}: {counted(slab.records, "record")}, {counted(slab.spare, "byte")} spare"
}

fn complaint(straddler: Straddler, layout: Layout, slab: Slab, line_size: LineSize) -> Text {
  slot = layout.slots[straddler.index]
  if slot.end - slot.offset > line_size { return "is longer than a line, so it always straddles." }
  if straddler.records == slab.records { return "straddles a line in every record." }
  "straddles a line in {straddler.records.with_commas()} of {counted(slab.records, "record")}."
}
