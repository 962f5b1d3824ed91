// Chooses which searches a record gets. Nothing here is proved, so suggestion.stet checks the order
// that comes out.
import ./budget { Budget }
import ./busy_first { in_tiers, is_in_tiers }
import ./field { Field }
import ./locks { is_usual_but_for_locks, sweep_around_locks }
import ./measures { sizes_of, total }
import ./moves { moved_ids }
import ./polish { polish }
import ./record { Record }
import ./search { Found, smallest_order, usual_steps }
import ./shortest_patch { shortest_patch }
import ./small_holes { sweep_small_holes }

// The steps that the two exact searches may take. One is for the fewest bytes, and the other, which
// a long record doesn't get, is for the fewest moves.
data Steps { for_bytes: Int, for_moves: Int? }

const no_limit = Int.max_value()

// With up to eight free fields, both run to their end, so the choice is exact. With up to sixteen,
// it's worth trying for that, for as long as a key can wait.
table steps_for(free_fields: Int) -> Steps {
  0..=8  => Steps { for_bytes: no_limit, for_moves: no_limit }
  9..=16 => Steps { for_bytes: usual_steps, for_moves: 10_000 }
  else   => Steps { for_bytes: usual_steps, for_moves: none }
}

pub fn propose(record: Record) -> Found {
  steps = steps_for(record.fields.size - record.fixed)

  // Bytes come first.
  var best = smallest_order(
    record.fields,
    record.fixed,
    max_steps: steps.for_bytes,
    is_busy_first: record.is_busy_first,
  )

  // If that search was cut short, the polish may save more. If it found nothing better, the polish
  // may find fewer straddles.
  if not best.is_smallest or best.fields == record.fields {
    best.fields = with_few_straddles(record, best.fields)
  }

  // If no way was found to put the busy fields first without growing, nothing is offered.
  sizes = sizes_of(best.fields)
  budget = Budget(record.fields).at_most(total(sizes))
  if not budget.allows(sizes) { return Found { ..best, fields: record.fields } }

  // If the order neither saves bytes nor puts the busy fields first, it's for straddles alone.
  if sizes == sizes_of(record.fields) and is_in_tiers(record.fields, record) { return best }

  // The rest looks for as small an order in fewer moves. A short record gets the exact search.
  if steps.for_moves is some(most) and shortest_patch(record, budget, most) is some(exact) {
    return Found { ..best, fields: exact }
  }

  // Closing the small holes may save bytes that the search missed, so then it can't wait.
  if not best.is_smallest { best.fields = with_small_holes_closed(record, best.fields) }

  // A record with a few locks has sweeps of its own.
  if is_usual_but_for_locks(record) and with_locks_placed(record, best.fields) is some(shorter) {
    return Found { ..best, fields: shorter }
  }

  // Any other has its small holes closed, if that's still to be done.
  if best.is_smallest { best.fields = with_small_holes_closed(record, best.fields) }
  best
}

// The better of the record's own order and the search's, once each is polished for fewer straddles.
fn with_few_straddles(record: Record, found: [Field]) -> List<Field> {
  own = polish(record, in_tiers(record.fields, record), :few_straddles)
  if found == record.fields { return own.fields }

  // A few moves from the present order often do as well as the search's thorough shuffle.
  shuffled = polish(record, found, :few_straddles)
  if shuffled.cost < own.cost { shuffled.fields } else { own.fields }
}

// The sweep for small holes can fail around a lock. So it has two rivals: `tight`, and the record's
// own order after each single move that saves bytes.
fn with_small_holes_closed(record: Record, tight: [Field]) -> List<Field> {
  var best = polish(record, in_tiers(record.fields, record), :few_moves)
  best.consider(tight, record)
  if sweep_small_holes(record, as_small_as(tight, record)) is some(swept) {
    best.consider(swept, record)
  }

  polish(record, best.fields, :few_moves).fields
}

// An order that's as small as `rival`, in fewer moves.
fn with_locks_placed(record: Record, rival: [Field]) -> List<Field>? {
  moves = moved_ids(record.fields, rival).size
  swept = try sweep_around_locks(record, as_small_as(rival, record), moves - 1)
  polish(record, swept, :few_moves).fields
}

fn as_small_as(order: [Field], record: Record) -> Budget {
  Budget(record.fields).at_most(total(sizes_of(order)))
}
