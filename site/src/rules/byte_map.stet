// Cuts a record into the rectangles of its byte map: pieces, in rows, in cache lines.
import ./layout { Layout, round_up }
import ./machine { LineSize }

pub const row_size = 8

// A neighbor's bytes aren't the record's, and only fill out its first and last rows.
pub type Owner = field(index: Int) | hole | tail | neighbor

// `from` and `to` are addresses within the page.
pub data Piece { owner: Owner, from: Int, to: Int }

// A row is `row_size` bytes, unless one piece fills it. Then it may stand for several rows.
pub data Row { from: Int, to: Int, pieces: List<Piece> }

// In the same way, one Line stands for several if a single piece fills them all.
pub data Line { first: Int, last: Int, rows: List<Row> }

// Maps the record that starts at the address `start`.
pub fn byte_map(layout: Layout, start: Int, line_size: LineSize) -> List<Line> {
  var lines = List<Line>()
  for row in rows_of(runs(layout, start).flat_map(run => cut(run, line_size))) {
    if lines.is_empty() or row.from % line_size == 0 {
      lines.push(Line { first: row.from / line_size, last: (row.to - 1) / line_size, rows: [] })
    }

    lines[lines.size - 1].rows.push(row)
  }

  lines
}

// Each owner's bytes, uncut. Some may be empty.
fn runs(layout: Layout, start: Int) -> List<Piece> {
  var found: List<Piece> = [Piece { owner: :neighbor, from: start - start % row_size, to: start }]
  for index, slot in layout.slots {
    from = start + slot.offset
    found.push(Piece { owner: :hole, from: from - slot.hole, to: from })
    found.push(Piece { owner: :field(index), from, to: start + slot.end })
  }

  end = start + layout.size
  found.push(Piece { owner: :tail, from: end - layout.tail, to: end })
  found.push(Piece { owner: :neighbor, from: end, to: round_up(end, row_size) })
  found
}

// However long a run is, it makes at most five pieces.
fn cut(run: Piece, line_size: LineSize) -> List<Piece> {
  var pieces = List<Piece>(), from = run.from
  while from < run.to {
    left = run.to - from
    length = if from % row_size != 0 or left < row_size {
      min(left, row_size - from % row_size)
    } else if from % line_size != 0 or left < line_size {
      min(left - left % row_size, line_size - from % line_size)
    } else {
      left - left % line_size
    }

    pieces.push(Piece { owner: run.owner, from, to: from + length })
    from += length
  }

  pieces
}

fn rows_of(pieces: [Piece]) -> List<Row> {
  var rows = List<Row>()
  for piece in pieces {
    if piece.from % row_size == 0 {
      rows.push(Row { from: piece.from, to: piece.to, pieces: [] })
    }

    edit row = rows[rows.size - 1]
    row.pieces.push(piece)
    row.to = piece.to
  }

  rows
}
