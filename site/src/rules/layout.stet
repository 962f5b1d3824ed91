// Places a record's fields in memory, as a C compiler would.
import ./field { Alignment, Field }
import ./pair { Side }

// Where one field lies. `hole` is the padding just before it.
pub data Slot { hole: Int, offset: Int, end: Int }

// There's a slot for each field, in the same order. `tail` is the padding after the last.
pub type Layout {
  pub readonly slots: List<Slot>,
  pub readonly tail: Int,
  pub readonly size: Int,
  pub readonly alignment: Alignment,
}
  // Holes and fields take turns, with nothing between them, and then comes the tail.
  claim every i, slot in @slots {
    slot.offset == end_of(@slots, i) + slot.hole and 0 <= slot.hole <= slot.offset < slot.end
  }
  claim @size == end_of(@slots, @slots.size) + @tail and @tail >= 0

pub fn Layout.padding(self) -> Int { @slots.sum(slot => slot.hole) + @tail }

pub fn round_up(offset: Int, alignment: Alignment) -> Int {
  require offset >= 0
  claim result % alignment == 0 and offset <= result < offset + alignment

  past = offset % alignment
  if past == 0 { offset } else { offset + alignment - past }
}

// A record is aligned as strictly as its strictest field.
pub fn record_alignment(fields: [Field], side: Side) -> Alignment {
  claim every field in fields { field.alignment(side) <= result }
  claim result == 1 or any field in fields { field.alignment(side) == result }

  var strictest: Alignment = 1
  for field in fields {
    if field.alignment(side) > strictest { strictest = field.alignment(side) }
  }

  strictest
}

// Where the first `count` slots end.
pub spec fn end_of(slots: [Slot], count: Int) -> Int {
  if count == 0 { 0 } else { slots[count - 1].end }
}

pub fn lay_out(fields: [Field], side: Side) -> Layout {
  // Every field gets all of its bytes, inside the record.
  claim result.slots.size == fields.size
  claim every i, slot in result.slots { slot.end == slot.offset + fields[i].bytes(side) }
  claim every slot in result.slots { 0 <= slot.offset and slot.end <= result.size }

  // Fields never overlap.
  claim every later, slot in result.slots {
    every earlier in 0..later { result.slots[earlier].end <= slot.offset }
  }

  // Each starts on a multiple of its alignment, and on the first one that's free.
  claim every i, slot in result.slots { slot.offset % fields[i].alignment(side) == 0 }
  claim every i, slot in result.slots { slot.offset == end_of(result.slots, i) + slot.hole }
  claim every i, slot in result.slots { 0 <= slot.hole < fields[i].alignment(side) }

  // Fields plus padding equal the total size exactly.
  claim fields.sum(field => field.bytes(side)) + result.padding() == result.size

  // The tail is just enough to align the next record.
  claim result.alignment == record_alignment(fields, side)
  claim result.size == end_of(result.slots, fields.size) + result.tail
  claim result.size % result.alignment == 0 and 0 <= result.tail < result.alignment

  var slots = List<Slot>(), end = 0
  for at, field in fields {
    invariant end == fields[..at].sum(it => it.bytes(side)) + slots.sum(slot => slot.hole)

    offset = round_up(end, field.alignment(side))
    slots.push(Slot { hole: offset - end, offset, end: offset + field.bytes(side) })
    end = offset + field.bytes(side)
  }

  alignment = record_alignment(fields, side)
  size = round_up(end, alignment)
  Layout { slots, tail: size - end, size, alignment }
}

// A misaligned field would fault in any copy of the record, and not only in the first.
pub proof fn every_copy_is_aligned(fields: [Field], side: Side, nth: Size, i: Size) {
  require i < fields.size

  spec layout = lay_out(fields, side)
  claim (nth * layout.size + layout.slots[i].offset) % fields[i].alignment(side) == 0

  stays_aligned(
    layout.slots[i].offset,
    fields[i].alignment(side),
    layout.size,
    layout.alignment,
    nth,
  )
}

proof fn stays_aligned(
  offset: Int,
  alignment: Alignment,
  size: Int,
  strictest: Alignment,
  nth: Size,
) {
  require offset >= 0 and offset % alignment == 0
  require size >= 0 and size % strictest == 0 and alignment <= strictest
  claim (nth * size + offset) % alignment == 0

  // Both alignments are powers of two, so the smaller divides the larger.
  prove size % alignment == 0

  if nth > 0 { stays_aligned(offset, alignment, size, strictest, nth - 1) }
}
