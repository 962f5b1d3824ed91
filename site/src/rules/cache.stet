// Finds the busy fields that straddle a cache line. A field can be safe in a page's first record
// and straddle in its second, since records start at different places in a line.
import ./field { Field }
import ./layout { Layout, Slot, lay_out }
import ./machine { LineSize, Machine, slab_for }
import ./pair { Side }

// Whether the field has bytes in two cache lines, when its record starts at the address `start`.
pub fn straddles(slot: Slot, start: Int, line_size: LineSize) -> Bool {
  require start >= 0 and 0 <= slot.offset < slot.end
  claim result == ((start + slot.offset) / line_size != (start + slot.end - 1) / line_size)

  (start + slot.offset) % line_size + (slot.end - slot.offset) > line_size
}

spec fn is_split(slot: Slot, start: Int, line_size: LineSize) -> Bool {
  (start + slot.offset) / line_size != (start + slot.end - 1) / line_size
}

// Looks at each of a slab's records in turn.
spec fn times_split(slot: Slot, record_size: Int, records: Int, line_size: LineSize) -> Int {
  range_list(0, records).count(nth => is_split(slot, nth * record_size, line_size))
}

// Only a busy field's straddles count.
spec fn straddles_of(index: Int, fields: [Field], layout: Layout, machine: Machine) -> Int {
  if not (0 <= index < min(fields.size, layout.slots.size) and fields[index].is_busy) { return 0 }
  records = max(machine.page_size / layout.size, 1)
  times_split(layout.slots[index], layout.size, records, machine.line_size)
}

// A busy field that straddles a line in `records` of a slab's records.
pub data Straddler { index: Int, records: Int }

pub fn straddlers(fields: [Field], layout: Layout, machine: Machine) -> List<Straddler> {
  require layout.slots.size == fields.size

  // It lists just the busy fields that straddle, once each, with the right counts.
  claim every it in result {
    it.records > 0 and it.records == straddles_of(it.index, fields, layout, machine)
  }

  claim every index in 0..fields.size {
    straddles_of(index, fields, layout, machine) == 0 or any it in result { it.index == index }
  }

  claim every i in 1..result.size { result[i - 1].index < result[i].index }
  claim result.sum(it => it.records)
    == range_list(0, fields.size).sum(index => straddles_of(index, fields, layout, machine))

  var found = List<Straddler>()
  for index, field in fields {
    invariant found.sum(it => it.records)
      == range_list(0, index).sum(i => straddles_of(i, fields, layout, machine))

    if not field.is_busy { continue }
    records = records_straddling(layout.slots[index], layout.size, machine)
    if records > 0 { found.push(Straddler { index, records }) }
  }

  found
}

pub fn straddles_in_page(fields: [Field], side: Side, machine: Machine) -> Int {
  claim if lay_out(fields, side) returns layout {
    result == range_list(0, fields.size).sum(index => straddles_of(index, fields, layout, machine))
  }

  straddlers(fields, lay_out(fields, side), machine).sum(straddler => straddler.records)
}

fn records_straddling(slot: Slot, record_size: Int, machine: Machine) -> Int {
  require record_size >= 1 and 0 <= slot.offset < slot.end
  claim result
    == times_split(slot, record_size, max(machine.page_size / record_size, 1), machine.line_size)

  records = slab_for(record_size, machine.page_size).records

  // After `period` records, one starts on a line again, and the pattern repeats.
  var period = 1
  while period * record_size % machine.line_size != 0 { period *= 2 }

  var total = 0
  for nth in 0..min(period, records) {
    invariant total == splits_before(nth, period, slot, record_size, records, machine.line_size)

    proof next_place(nth, period, slot, record_size, records, machine.line_size)
    if straddles(slot, nth * record_size, machine.line_size) {
      total += (records - nth).ceil_div(period)
    }
  }

  total
}

// Counts just the records that come before `place` in their period.
spec fn splits_before(
  place: Int,
  period: Int,
  slot: Slot,
  size: Int,
  records: Int,
  line_size: LineSize,
) -> Int {
  require period >= 1

  range_list(0, records)
    .count(nth => nth % period < place and is_split(slot, nth * size, line_size))
}

proof fn next_place(
  place: Int,
  period: Int,
  slot: Slot,
  size: Int,
  records: Int,
  line_size: LineSize,
) {
  require 0 <= place < period and records >= 0 and size >= 1 and 0 <= slot.offset < slot.end
  require period * size % line_size == 0
  claim splits_before(place + 1, period, slot, size, records, line_size)
    == splits_before(place, period, slot, size, records, line_size)
      + if is_split(slot, place * size, line_size) {
        (records - place + period - 1) / period
      } else {
        0
      }

  if records > 0 {
    next_place(place, period, slot, size, records - 1, line_size)
    pattern_repeats(records - 1, period, slot, size, line_size)
    one_more_at_place(records - 1, place, period)
  }
}

proof fn pattern_repeats(nth: Int, period: Int, slot: Slot, size: Int, line_size: LineSize) {
  require nth >= 0 and period >= 1 and size >= 1 and 0 <= slot.offset < slot.end
  require period * size % line_size == 0
  claim is_split(slot, nth * size, line_size) == is_split(slot, nth % period * size, line_size)

  if nth >= period {
    pattern_repeats(nth - period, period, slot, size, line_size)
    prove (nth - period) % period == nth % period
    whole_lines_later(slot, (nth - period) * size, period * size, line_size)
  }
}

proof fn whole_lines_later(slot: Slot, start: Int, distance: Int, line_size: LineSize) {
  require start >= 0 and distance >= 0 and distance % line_size == 0 and 0 <= slot.offset < slot.end
  claim is_split(slot, start + distance, line_size) == is_split(slot, start, line_size)
}

proof fn one_more_at_place(nth: Int, place: Int, period: Int) {
  require nth >= 0 and 0 <= place < period
  claim (nth - place + period) / period
    == (nth - place + period - 1) / period + Int(nth % period == place)
}
