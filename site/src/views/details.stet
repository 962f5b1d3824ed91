// Every field's numbers, as a table, as text or as C.
import fields { Fields }
import extra/code_view
import extra/data_table { column }
import widgets/tabs
import ../c/declaration { declaration }
import ../report { report }
import ../rules/field { Field }
import ../rules/layout { lay_out }
import ../rules/pair { Side }
import ../rules/record { Record, max_fields }
import ../wording { field_name, machine_name, record_name }
import ./preview_badge { PreviewBadge }
import ./tint { hue_of }

table Form | title: Str {
  offsets  | "Offsets"
  text     | "Text for a commit message"
  c        | "Declaration"
}

data Row {
  id: Int,
  name: Text,
  hue: Int,
  left_offset: Int,
  left_bytes: Int,
  left_padding: Int,
  right_offset: Int,
  right_bytes: Int,
  right_padding: Int,
}

Row is Fields

pub view Details(record: Record, order: [Field]) {
  var shown = Form.offsets

  <section class="panel" aria-label="Details">
    <PreviewBadge/>
    <tabs.Tabs
      id="details"
      aria-label="Details"
      items={Form.all}
      selected={@shown}
      on.select={@shown = value}
    >
      view label(tab) { {tab.title} }
    </tabs.Tabs>
    <tabs.Panel id="details">
      match @shown {
        :offsets => <Offsets record={record} order={order}/>
        :text => <div class="reports">
          for side in Side.all {
            <code_view.Code
              text={report(record, order, side)}
              title={machine_name(record, side)}
              line_numbers={false}
            />
          }
        </div>
        :c => <Declaration record={record} order={order}/>
      }
    </tabs.Panel>
  </section>
}

view Declaration(record: Record, order: [Field]) {
  <div class="declaration">
    match declaration(record, order) {
      :text(text, notes) => {
        for note in notes { <p class="alert warning">{note}</p> }
        <code_view.Code
          text={text}
          language="c"
          title="struct {record_name(record)}"
          line_numbers={false}
        />
      }
      :rename(sentences) => for sentence in sentences { <p class="alert warning">{sentence}</p> }
      :damaged => <p class="alert warning">
        "The text that's kept with this record doesn't match its fields. Paste the struct again."
      </p>
    }
  </div>
}

view Offsets(record: Record, order: [Field]) {
  var query = data_table.Query { page_size: max_fields }
  live columns = [column("name", "Field")] + Side.all.flat_map(side => columns_for(record, side))
  live offsets =
    data_table.table(rows_of(order), row => "{row.id}", @columns, @query, on.query: @query = value)

  <data_table.Table table={@offsets} label="Offsets" class="offsets pin-first" cards={false}>
    view cell(row, name) {
      text = @offsets.cell_text(row, name)
      match name {
        "name" => <span class="tag tinted" style.--hue={row.hue}>{text}</span>
        "left_padding" | "right_padding" => <span
          class={if text == "0" { "muted" } else { "tag wasted" }}
        >
          {text}
        </span>
        else => "{text}"
      }
    }
  </data_table.Table>
}

fn columns_for(record: Record, side: Side) -> List<data_table.Column> {
  [
    column("{side.name}_offset", "{machine_name(record, side)} offset", numeric: true),
    column("{side.name}_bytes", "Bytes", numeric: true),
    column("{side.name}_padding", "Padding after", numeric: true),
  ]
}

fn rows_of(order: [Field]) -> List<Row> {
  (left, right) = (lay_out(order, :left), lay_out(order, :right))
  List.filled_by(order.size, i => Row {
    id: order[i].id,
    name: field_name(order[i]),
    hue: hue_of(order[i]),
    left_offset: left.slots[i].offset,
    left_bytes: order[i].bytes(:left),
    left_padding: left.slots.get(i + 1)?.hole else left.tail,
    right_offset: right.slots[i].offset,
    right_bytes: order[i].bytes(:right),
    right_padding: right.slots.get(i + 1)?.hole else right.tail,
  })
}
