// How names and numbers are put into words.
import ./rules/field { Field }
import ./rules/machine { memory_for, slab_for }
import ./rules/pair { Side }
import ./rules/record { Record }
import ./rules/straddle_rates { raised_rates }

// A name is blank for a moment whenever it's retyped, so each has a stand-in.
pub fn field_name(field: Field) -> Text { name_or(field.name, "field_{field.id}") }

pub fn record_name(record: Record) -> Text { name_or(record.name, "record") }

pub fn machine_name(record: Record, side: Side) -> Text {
  name_or(record.machines.at(side).name, "Machine {Int(side) + 1}")
}

fn name_or(name: Str, stand_in: Str) -> Text {
  if name.is_blank() { stand_in } else { name.trim() }
}

pub fn counted(count: Int, noun: Str) -> Text {
  if count == 1 { "1 {noun}" } else { "{count.with_commas()} {noun}s" }
}

// Names the busy fields that would suffer if the record had these fields, if there are any.
pub fn straddle_warning(record: Record, fields: [Field], side: Side) -> Text? {
  raised = raised_rates(record.fields, fields, side, record.machines.at(side))
  if raised.is_empty() { return none }
  named = raised.map(rate => {
    (straddling, records) = (rate.straddling.with_commas(), rate.records.with_commas())
    "{field_name(rate.field)} ({straddling} of {records})"
  })

  "Straddling more often: {named.join(", ")}"
}

// How much more memory the copies take at one size than at another. If it's none, this says why.
pub fn memory_between(smaller: Int, larger: Int, record: Record, side: Side) -> Text {
  page_size = record.machines.at(side).page_size
  taken = memory_for(record.copies, larger, page_size)
  more = taken - memory_for(record.copies, smaller, page_size)
  if more > 0 { return memory(more) }

  (tight, loose) = (slab_for(smaller, page_size), slab_for(larger, page_size))
  reason = if loose.pages == 1 and loose.records == tight.records {
    "{loose.records.with_commas()} per page"
  } else if loose.pages > 1 and loose.pages == tight.pages {
    "{counted(loose.pages, "page")} each"
  } else {
    "{counted(taken / page_size, "page")} in all"
  }

  "0 B (still {reason})"
}

pub fn memory(bytes: Int) -> Text {
  if bytes < 1024 { return "{bytes} B" }
  var amount = F64(bytes) / 1024.0
  for unit in ["KiB", "MiB", "GiB", "TiB", "PiB"] {
    if amount < 1023.95 { return "{amount.to_fixed(1)} {unit}" }
    amount /= 1024.0
  }

  "{amount.to_fixed(1)} EiB"
}

expect [counted(0, "byte"), counted(1, "byte"), counted(4096, "byte")]
  == ["0 bytes", "1 byte", "4,096 bytes"]

expect [memory(1023), memory(1536), memory(1_048_575)] == ["1023 B", "1.5 KiB", "1.0 MiB"]
