// Draws one record's bytes, eight to a row, in a box for each cache line.
import icons { Icon }
import ../rules/byte_map { Line, Piece, Row, byte_map, row_size }
import ../rules/cache { straddles }
import ../rules/field { Field }
import ../rules/layout { Layout, Slot }
import ../rules/machine { LineSize }
import ../wording { counted, field_name }
import ./spotlight
import ./tint { hue_of }

// A piece that stands for more rows than this is drawn shorter than it is.
const tallest_piece = 3

pub view ByteMap(fields: [Field], layout: Layout, start: Int, line_size: LineSize, label: Str) {
  last_address = "{start + layout.size}"

  <div class="byte-map" role="img" aria-label={label} style.--digits={max(last_address.size, 4)}>
    <div class="ruler">
      <span></span>
      for byte in 0..row_size { <span>"+{byte}"</span> }
    </div>
    for i, line in byte_map(layout, start, line_size) key i {
      <div class="cache-line">
        <span class="line-name">{line_name(line)}</span>
        for j, row in line.rows key j {
          <div class="byte-row" style.--rows={min(rows_in(row), tallest_piece)}>
            <span class="address">"{row.from}"</span>
            for k, piece in row.pieces key k {
              match piece.owner {
                :field(index) => <FieldPiece
                  piece={piece}
                  field={fields[index]}
                  slot={layout.slots[index]}
                  is_split={straddles(layout.slots[index], start, line_size)}
                />
                :hole => <Padding piece={piece} tip="A hole, so that the next field is aligned"/>
                :tail => <Padding
                  piece={piece}
                  tip="Tail padding, so that the next record is aligned"
                />
                :neighbor => <span class="neighbor" style.--span={columns_in(piece)}></span>
              }
            }
          </div>
        }
      </div>
    }
  </div>
}

view FieldPiece(piece: Piece, field: Field, slot: Slot, is_split: Bool) {
  length = piece.to - piece.from

  <span
    class="piece tinted"
    class.lit={spotlight.is_lit(field.id)}
    class.one-byte={length == 1}
    class.straddling={field.is_busy and is_split}
    style.--span={columns_in(piece)}
    style.--hue={hue_of(field)}
    data-tip="{field_name(field)}: {counted(slot.end - slot.offset, "byte")} at offset {slot.offset}"
    on.pointerenter={spotlight.light(field.id)}
    on.pointerleave={spotlight.clear()}
  >
    if field.is_busy { <Icon name={icons.flame}/> }
    <span>{field_name(field)}</span>
    if length > tallest_piece * row_size { <small>" ⋮ {counted(length, "byte")}"</small> }
  </span>
}

view Padding(piece: Piece, tip: Str) {
  <span class="piece padding" style.--span={columns_in(piece)} data-tip={tip}>
    <b>"{(piece.to - piece.from).with_commas()}"</b>
  </span>
}

fn columns_in(piece: Piece) -> Int { min(piece.to - piece.from, row_size) }

fn rows_in(row: Row) -> Int { (row.to - row.from) / row_size }

fn line_name(line: Line) -> Text {
  if line.first == line.last { "line {line.first}" } else { "lines {line.first}–{line.last}" }
}
