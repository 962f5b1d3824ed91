// A layout as plain text, to paste into a commit message.
import ./rules/cache { straddlers }
import ./rules/field { Field }
import ./rules/layout { lay_out }
import ./rules/machine { slab_for }
import ./rules/pair { Side }
import ./rules/record { Record }
import ./wording { counted, field_name, machine_name, record_name }

pub fn report(record: Record, fields: [Field], side: Side) -> Text {
  machine = record.machines.at(side)
  layout = lay_out(fields, side)
  found = straddlers(fields, layout, machine)
  var lines: List<Text> = ["{record_name(record)} on {machine_name(record, side)}", "offset  bytes"]
  for index, slot in layout.slots {
    if slot.hole > 0 {
      lines.push(entry(slot.offset - slot.hole, slot.offset, "(hole)"))
    }

    var label = field_name(fields[index])
    if found.first_where(it => it.index == index) is some(straddler) {
      records = slab_for(layout.size, machine.page_size).records
      label += " (straddles in {straddler.records} of {records})"
    }

    lines.push(entry(slot.offset, slot.end, label))
  }

  if layout.tail > 0 {
    lines.push(entry(layout.size - layout.tail, layout.size, "(tail padding)"))
  }

  lines.push("{counted(layout.size, "byte")}, with {layout.padding().with_commas()} of padding")
  lines.join("\n")
}

fn entry(from: Int, to: Int, label: Str) -> Text {
  (offset, bytes) = ("{from}", "{to - from}")
  "{offset.pad_start(6)} {bytes.pad_start(6)}  {label}"
}
