// Cuts a record into the rectangles of its byte map: pieces, in rows, in cache lines.
import ./layout { Layout, end_of, round_up }
import ./machine { LineSize }

pub const row_size = 8

// A neighbor's bytes aren't the record's, and only fill out its first and last rows.
pub type Owner = field(index: Int) | hole | tail | neighbor

// `from` and `to` are addresses within the page.
pub data Piece { owner: Owner, from: Int, to: Int }

// A row is `row_size` bytes, unless one piece fills it. Then it may stand for several rows.
pub data Row { from: Int, to: Int, pieces: List<Piece> }

// In the same way, one Line stands for several if a single piece fills them all.
pub data Line { first: Int, last: Int, rows: List<Row> }

// Whether all of the piece's bytes are its owner's, when the record starts at the address `start`.
spec fn is_rightly_owned(piece: Piece, layout: Layout, start: Int) -> Bool {
  (from, to) = (piece.from - start, piece.to - start)
  match piece.owner {
    :field(index) => 0 <= index < layout.slots.size
      and layout.slots[index].offset <= from
      and to <= layout.slots[index].end
    :hole => any slot in layout.slots { slot.offset - slot.hole <= from and to <= slot.offset }
    :tail => layout.size - layout.tail <= from and to <= layout.size
    :neighbor => to <= 0 or layout.size <= from
  }
}

// Whether the pieces run from `from` to `to`, and each starts just where the last one ended.
spec fn tiles(pieces: [Piece], from: Int, to: Int) -> Bool {
  if pieces.is_empty() { return from == to }
  pieces[0].from == from
    and pieces[pieces.size - 1].to == to
    and every i in 1..pieces.size { pieces[i].from == pieces[i - 1].to }
}

// Whether the pieces tile all the rows that the record has a byte in.
spec fn covers_record(pieces: [Piece], layout: Layout, start: Int) -> Bool {
  tiles(pieces, start / row_size * row_size, (start + layout.size).ceil_div(row_size) * row_size)
}

// Whether a piece can be drawn as one rectangle: it's within one block, or is whole blocks.
spec fn fits(from: Int, to: Int, block: Int) -> Bool {
  require block > 0

  to <= from - from % block + block or (from % block == 0 and to % block == 0)
}

spec fn is_drawable(piece: Piece, line_size: LineSize) -> Bool {
  0 <= piece.from < piece.to
    and fits(piece.from, piece.to, row_size)
    and fits(piece.from, piece.to, line_size)
}

// A row's label is the address of its first piece, and only a lone piece runs past its eighth byte.
spec fn is_rightly_labeled(row: Row) -> Bool {
  0 <= row.from < row.to
    and row.from % row_size == 0
    and row.pieces.size > 0
    and row.from == row.pieces[0].from
    and row.to == row.pieces[row.pieces.size - 1].to
    and (row.to <= row.from + row_size or row.pieces.size == 1)
}

spec fn rows_in(lines: [Line]) -> [Row] { lines.flat_map(line => line.rows) }

spec fn pieces_in(rows: [Row]) -> [Piece] { rows.flat_map(row => row.pieces) }

// Maps the record that starts at the address `start`.
pub fn byte_map(layout: Layout, start: Int, line_size: LineSize) -> List<Line> {
  require start >= 0

  // Each byte of the record's rows is shown once, in order, as its owner's.
  spec pieces = pieces_in(rows_in(result))
  claim covers_record(pieces, layout, start)
  claim every piece in pieces {
    piece.from < piece.to and is_rightly_owned(piece, layout, start)
  }

  // Each piece is in the row, and each row in the cache lines, that its addresses call for.
  claim every row in rows_in(result) { is_rightly_labeled(row) }
  claim every line in result {
    every row in line.rows {
      line.first == row.from / line_size and line.last == (row.to - 1) / line_size
    }
  }

  // A cache line is never drawn as two boxes, where a safe field would seem to straddle.
  claim every i in 1..result.size { result[i].first == result[i - 1].last + 1 }
  claim every line in result { line.rows.size > 0 }

  rows = rows_of(pieces_of(layout, start, line_size), proof_only(line_size))
  var lines = List<Line>()
  for at, row in rows {
    invariant identical(rows_in(lines), rows[..at])
    invariant if at == 0 {
      lines.is_empty()
    } else {
      lines.size > 0
        and lines[lines.size - 1].first == rows[at - 1].from / line_size
        and lines[lines.size - 1].last == (rows[at - 1].to - 1) / line_size
    }

    if lines.is_empty() or row.from % line_size == 0 {
      lines.push(Line { first: row.from / line_size, last: (row.to - 1) / line_size, rows: [] })
    }

    lines[lines.size - 1].rows.push(row)
  }

  lines
}

fn pieces_of(layout: Layout, start: Int, line_size: LineSize) -> List<Piece> {
  require start >= 0
  claim covers_record(result, layout, start)
  claim every piece in result {
    piece.from < piece.to and is_rightly_owned(piece, layout, start)
  }

  claim every piece in result { is_drawable(piece, line_size) }

  uncut = runs(layout, start)
  var pieces = List<Piece>()
  for at, run in uncut {
    invariant tiles(pieces, uncut[0].from, if at == 0 { uncut[0].from } else { uncut[at - 1].to })

    pieces.append(cut(run, line_size))
  }

  pieces
}

// Each owner's bytes, uncut. Some may be empty.
fn runs(layout: Layout, start: Int) -> List<Piece> {
  require start >= 0
  claim covers_record(result, layout, start)
  claim every run in result {
    0 <= run.from <= run.to and is_rightly_owned(run, layout, start)
  }

  var found: List<Piece> = [Piece { owner: :neighbor, from: start - start % row_size, to: start }]
  for index, slot in layout.slots {
    invariant tiles(found, start / row_size * row_size, start + end_of(layout.slots, index))

    from = start + slot.offset
    found.push(Piece { owner: :hole, from: from - slot.hole, to: from })
    found.push(Piece { owner: :field(index), from, to: start + slot.end })
  }

  end = start + layout.size
  found.push(Piece { owner: :tail, from: end - layout.tail, to: end })
  found.push(Piece { owner: :neighbor, from: end, to: round_up(end, row_size) })
  found
}

// However long a run is, it makes at most five pieces.
fn cut(run: Piece, line_size: LineSize) -> List<Piece> {
  require 0 <= run.from <= run.to
  claim tiles(result, run.from, run.to)
  claim every piece in result {
    piece.owner == run.owner and run.from <= piece.from < piece.to <= run.to
  }

  claim every piece in result { is_drawable(piece, line_size) }

  var pieces = List<Piece>(), from = run.from
  while from < run.to {
    left = run.to - from
    length = if from % row_size != 0 or left < row_size {
      min(left, row_size - from % row_size)
    } else if from % line_size != 0 or left < line_size {
      min(left - left % row_size, line_size - from % line_size)
    } else {
      left - left % line_size
    }

    pieces.push(Piece { owner: run.owner, from, to: from + length })
    from += length
  }

  pieces
}

fn rows_of(pieces: [Piece], line_size: ProofOnly<LineSize>) -> List<Row> {
  proved require every piece in pieces { is_drawable(piece, line_size) }
  proved require every i in 1..pieces.size { pieces[i].from == pieces[i - 1].to }
  claim identical(pieces_in(result), pieces)
  claim every row in result {
    is_rightly_labeled(row) and fits(row.from, row.to, line_size)
  }

  claim every i in 1..result.size { result[i].from == result[i - 1].to }

  var rows = List<Row>()
  for at, piece in pieces {
    invariant identical(pieces_in(rows), pieces[..at])
    invariant every row in rows { fits(row.from, row.to, row_size) }
    invariant if at == 0 {
      rows.is_empty()
    } else {
      rows.size > 0 and rows[rows.size - 1].to == pieces[at - 1].to
    }

    if piece.from % row_size == 0 {
      rows.push(Row { from: piece.from, to: piece.to, pieces: [] })
    }

    edit row = rows[rows.size - 1]
    row.pieces.push(piece)
    row.to = piece.to
  }

  rows
}

// No byte of the record is left out or shown twice.
pub proof fn each_byte_is_shown_once(
  layout: Layout,
  start: Size,
  line_size: LineSize,
  address: Int,
) {
  require start <= address < start + layout.size

  spec pieces = pieces_in(rows_in(byte_map(layout, start, line_size)))
  claim times_shown(pieces, address) == 1

  tiles_show_once(
    pieces,
    start / row_size * row_size,
    (start + layout.size).ceil_div(row_size) * row_size,
    address,
  )
}

spec fn times_shown(pieces: [Piece], address: Int) -> Int {
  pieces.count(piece => piece.from <= address < piece.to)
}

proof fn tiles_show_once(pieces: [Piece], from: Int, to: Int, address: Int) {
  require tiles(pieces, from, to) and every piece in pieces { piece.from < piece.to }
  claim from <= to and times_shown(pieces, address) == Int(from <= address < to)

  if pieces.size > 0 {
    tiles_show_once(pieces[..pieces.size - 1], from, pieces[pieces.size - 1].from, address)
  }
}
