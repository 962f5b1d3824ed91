// Sorts fields into groups that leave the same holes wherever they go, so that a sweep can drop in
// any one of a group without trying each.
import ./field { Alignment, Field }
import ./pair { Pair, both }

// Integers, pointers and their arrays make at most this many groups, if whole multiples of the
// strictest alignment among them don't count.
pub const usual_groups = 15

// Each mark is the one before it times the multiplier, modulo a prime, so that different handfuls
// of marks seldom have the same sum. The prime is the largest below 2²⁶, which keeps the product
// below 2⁵³, where a page's numbers are quick. Any large multiplier would scramble them as well.
const mark_prime = 67_108_859
const mark_multiplier = 22_925_485

// `mark` is a scrambled number that stands for the group. `is_lock` tells a sweep to keep a cache
// line for each of its fields.
pub data Group { bytes: Pair<Int>, alignments: Pair<Alignment>, mark: Int, is_lock: Bool = false }

// `group_of` has each field's position in `groups`.
pub data Grouping { groups: List<Group>, group_of: List<Int> }

// Bytes count modulo any `periods`.
pub fn grouped(fields: [Field], periods: Pair<Alignment>?) -> Grouping {
  var groups = Map<(Pair<Int>, Pair<Alignment>), Group>(), group_of = List<Int>(), mark = 1
  for field in fields {
    bytes = both(side => if periods is some(period) {
      field.bytes(side) % period.at(side)
    } else {
      field.bytes(side)
    })

    alignments = both(side => field.alignment(side))
    mark = mark * mark_multiplier % mark_prime
    group_of.push(groups.position_or_insert((bytes, alignments), Group { bytes, alignments, mark }))
  }

  Grouping { groups: groups.values(), group_of }
}
