// The sweep that suits holes of a few bytes. It takes a lock for any other field, so it can fail
// around one.
import ./budget { Budget }
import ./cuts { best_cuts }
import ./field { Field }
import ./grouping { grouped, usual_groups }
import ./moves { moved_ids }
import ./pair { both }
import ./record { Record }
import ./sweep { Weights, sweep }

// An order that's within the budget, in few moves, if it finds one.
pub fn sweep_small_holes(record: Record, budget: Budget) -> List<Field>? {
  orders = best_cuts(record).filter_map(cut => {
    // Whole multiples of the record's alignment change no hole.
    grouping = grouped(cut.fields, budget.alignments)
    sweep(record, cut, grouping, weights_for(grouping.groups.size), budget, record.fields.size)
  })

  orders.min_by(order => moved_ids(record.fields, order).size)
}

// These numbers did best on drawn records. A move counts 16, and a byte of padding 1. One that's
// half made counts 12, since its other half may yet close a hole. A patch's work grows with the
// groups, so with more of them than usual, fewer patches go on.
fn weights_for(groups: Int) -> Weights {
  Weights {
    per_edit: 8,
    per_unmatched: 4,
    per_lock_in_hand: 0,
    per_byte: both(_ => 1),
    width: 64 * usual_groups.pow(2) / max(groups, usual_groups).pow(2),
    narrowing: 2,
  }
}
