// A layout as plain text, to paste into a commit message.
import ./rules/cache { straddlers }
import ./rules/field { Field }
import ./rules/layout { lay_out }
import ./rules/machine { slab_for }
import ./rules/pair { Side }
import ./rules/record { Record }
import ./wording { counted, field_name, machine_name, record_name }

pub fn report(record: Record, fields: [Field], side: Side) -> Text {
  machine = record.machines.at(side)
  layout = lay_out(fields, side)
  found = straddlers(fields, layout, machine)
  var rows = List<Row>()
  for index, slot in layout.slots {
    if slot.hole > 0 {
      rows.push(row_for(slot.offset - slot.hole, slot.offset, "(hole)"))
    }

    var label = field_name(fields[index])
    if found.first_where(it => it.index == index) is some(straddler) {
      records = slab_for(layout.size, machine.page_size).records
      label += " (straddles in {straddler.records} of {records})"
    }

    rows.push(row_for(slot.offset, slot.end, label))
  }

  if layout.tail > 0 {
    rows.push(row_for(layout.size - layout.tail, layout.size, "(tail padding)"))
  }

  title = "{record_name(record)} on {machine_name(record, side)}"
  total = "{counted(layout.size, "byte")}, with {layout.padding().with_commas()} of padding"
  "{title}\n{in_columns(rows)}\n{total}"
}

data Row { offset: Text, bytes: Text, label: Text }

fn row_for(from: Int, to: Int, label: Str) -> Row {
  Row { offset: "{from}", bytes: "{to - from}", label }
}

fn in_columns(rows: [Row]) -> Text {
  var offset_width = 6, bytes_width = 6
  for row in rows {
    offset_width = max(offset_width, row.offset.size)
    bytes_width = max(bytes_width, row.bytes.size)
  }

  var text = "{"offset".pad_start(offset_width)} {"bytes".pad_start(bytes_width)}"
  for row in rows {
    text += "\n{row.offset.pad_start(offset_width)} {row.bytes.pad_start(bytes_width)}  {row.label}"
  }

  text
}
