// A sweep goes down one tier's fields, and then the other's. In any patch, the unmoved fields of
// the first tier all lie before some cut, and those of the second after it. This picks the cuts.
import ./busy_first { tier_of }
import ./field { Field }
import ./record { Record }

// Each cut takes a sweep of its own, and more than this seldom saved a move.
const max_cuts = 3

// `fields` are the free ones, in the order that they're swept, and there's a run for each tier.
pub data Cut { fields: List<Field>, runs: List<Run> }

// How many fields a tier has. The `lifted` ones come first. They have to move, since they're on the
// wrong side of the cut.
pub data Run { lifted: Int, others: Int }

// The cuts that force the fewest moves. If the fields keep to their tiers already, there's one,
// which forces none.
pub fn best_cuts(record: Record) -> List<Cut> {
  free = record.fields[record.fixed..]
  tiers = free.map(field => tier_of(field, record.is_busy_first))
  var places = List<Int>()
  for place in 0..=free.size {
    // Moving such a cut along by one would spare that field, and force no other to move.
    if (place > 0 and tiers[place - 1] == 1) or (place < free.size and tiers[place] == 0) {
      continue
    }

    places.push(place)
  }

  places.sort_by(place => tiers[..place].count(it => it == 1) + tiers[place..].count(it => it == 0))
  places.truncate(max_cuts)
  places.map(place => cut_at(place, free, tiers))
}

fn cut_at(place: Int, free: [Field], tiers: [Int]) -> Cut {
  var cut = Cut { fields: [], runs: [] }
  for tier in 0..2 {
    members = List.filled_by(free.size, i => i).filter(i => tiers[i] == tier)
    lifted = members.filter(i => (i < place) != (tier == 0))
    others = members.filter(i => (i < place) == (tier == 0))
    for i in lifted + others { cut.fields.push(free[i]) }
    cut.runs.push(Run { lifted: lifted.size, others: others.size })
  }

  cut
}
