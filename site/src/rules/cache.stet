// Finds the busy fields that straddle a cache line. A field can be safe in a page's first record
// and straddle in its second, since records start at different places in a line.
import ./field { Field }
import ./layout { Layout, Slot, lay_out }
import ./machine { LineSize, Machine, slab_for }
import ./pair { Side }

// Whether the field has bytes in two cache lines, when its record starts at the address `start`.
pub fn straddles(slot: Slot, start: Int, line_size: LineSize) -> Bool {
  require start >= 0 and 0 <= slot.offset < slot.end
  claim result == ((start + slot.offset) / line_size != (start + slot.end - 1) / line_size)

  (start + slot.offset) % line_size + (slot.end - slot.offset) > line_size
}

// A busy field that straddles a line in `records` of a slab's records.
pub data Straddler { index: Int, records: Int }

pub fn straddlers(fields: [Field], layout: Layout, machine: Machine) -> List<Straddler> {
  var found = List<Straddler>()
  for index, field in fields {
    if not field.is_busy { continue }
    records = records_straddling(layout.slots[index], layout.size, machine)
    if records > 0 { found.push(Straddler { index, records }) }
  }

  found
}

pub fn straddles_in_page(fields: [Field], side: Side, machine: Machine) -> Int {
  straddlers(fields, lay_out(fields, side), machine).sum(straddler => straddler.records)
}

fn records_straddling(slot: Slot, record_size: Int, machine: Machine) -> Int {
  records = slab_for(record_size, machine.page_size).records

  // After `period` records, one starts on a line again, and the pattern repeats.
  var period = 1
  while period * record_size % machine.line_size != 0 { period *= 2 }

  var total = 0
  for nth in 0..min(period, records) {
    if straddles(slot, nth * record_size, machine.line_size) {
      total += (records - nth).ceil_div(period)
    }
  }

  total
}
