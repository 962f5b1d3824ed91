// Looks for the order whose two sizes have the smallest sum, with neither larger than it is now.
// Sorting by alignment isn't enough: the machines may disagree about which field is stricter, and
// the fixed fields may end anywhere. So this is a depth-first search, which tries the snuggest
// field first and gives up on any start that can't beat the best order so far.
import ./budget { Budget }
import ./busy_first { tier_of }
import ./field { Field }
import ./layout { round_up }
import ./measures { bytes_of, ends_after, ends_of }
import ./pair { Pair, both }

// With this many steps, the search is quick enough to run at every key.
pub const usual_steps = 3000

// `is_smallest` is false if the search ran out of steps, so that a smaller order may exist. The
// fields are in their present order if it found none that's better.
pub data Found { fields: List<Field>, is_smallest: Bool }

// Fields with the same tier, bytes and alignments are interchangeable, so the search picks among
// groups.
type Group { fields: List<Field>, tier: Int, placed: Int = 0 }

type Search {
  groups: List<Group>,
  // It allows only orders that are better than `best`.
  budget: Budget,
  order: List<Field>,
  best: List<Field>,
  steps_left: Int,
  seen: Set<(List<Int>, Int, Int)> = Set(),
}

pub fn smallest_order(
  fields: [Field],
  fixed: Size,
  max_steps: Int = usual_steps,
  is_busy_first: Bool = false,
) -> Found {
  budget = Budget(fields)
  is_allowed = fields[fixed..].is_sorted_by(field => tier_of(field, is_busy_first))
  var search = Search {
    groups: groups_of(fields[fixed..], is_busy_first),
    // If the busy fields have yet to be put first, an order needn't save bytes to be better.
    budget: if is_allowed { budget.tighter_than(ends_of(fields)) } else { budget },
    order: fields[..fixed],
    best: fields,
    steps_left: max_steps,
  }

  search.extend(ends_of(fields[..fixed]), bytes_of(fields[fixed..]))
  Found { fields: search.best, is_smallest: search.steps_left >= 0 }
}

fn groups_of(fields: [Field], is_busy_first: Bool) -> List<Group> {
  var groups = Map<(Int, Pair<(Int, Int)>), Group>()
  for field in fields {
    outline = both(side => (field.bytes(side), Int(field.alignment(side))))
    tier = tier_of(field, is_busy_first)
    groups.get_or_insert((tier, outline), Group { fields: [], tier }).fields.push(field)
  }

  groups.values()
}

// Tries the ways to finish `order`, which ends at `ends` and has `unplaced` bytes of fields to
// come.
fn Search.extend(edit self, ends: Pair<Int>, unplaced: Pair<Int>) {
  if not @budget.allows(both(side => ends.at(side) + unplaced.at(side))) { return }
  if unplaced.left == 0 {
    @best = @order
    @budget = @budget.tighter_than(ends)
    return
  }

  if not @seen.add((@groups.map(group => group.placed), ends.left, ends.right)) { return }
  @steps_left -= 1
  if @steps_left < 0 { return }

  for index in @snuggest_first(ends) {
    field = copy @groups[index].fields[@groups[index].placed]
    @groups[index].placed += 1
    @order.push(field)
    @extend(ends_after(field, ends), both(side => unplaced.at(side) - field.bytes(side)))
    _ = @order.pop()
    @groups[index].placed -= 1
  }
}

// The groups with a field that may come next, by the holes that it would leave, and then strictest
// first.
// A long record has too few steps to take back an early choice. So a field that would run past a
// good place for the strictest one comes last, or else those would pile up at the end, with nothing
// left to put between them.
fn Search.snuggest_first(self, ends: Pair<Int>) -> List<Int> {
  leader = @strictest_in_lowest_tier()
  strictest = leader.fields[0]
  (wasted_now, most_strict) = (holes_before(strictest, ends), strictness(strictest))
  var ranked = List<Rank>()
  for index, group in @groups {
    if group.tier != leader.tier { continue }
    field = group.fields.get(group.placed) else continue
    holes = holes_before(field, ends)
    wasted_later = holes + holes_before(strictest, ends_after(field, ends))
    laxness = most_strict - strictness(field)
    ranked.push(Rank {
      overshoots: laxness > 0 and wasted_later > wasted_now,
      holes,
      laxness,
      wasted_later,
      index,
    })
  }

  ranked.sorted().map(rank => rank.index)
}

// Less is better, and the fields are in order of importance.
data Rank { overshoots: Bool, holes: Int, laxness: Int, wasted_later: Int, index: Int }
Rank is Ordered

// Of the groups that have a field left.
fn Search.strictest_in_lowest_tier(self) -> read Group {
  @groups.max_by(it => (it.placed < it.fields.size, -it.tier, strictness(it.fields[0])))
    else panic("no field is left")
}

fn strictness(field: Field) -> Int { field.alignment(:left) + field.alignment(:right) }

fn holes_before(field: Field, ends: Pair<Int>) -> Int {
  holes = both(side => round_up(ends.at(side), field.alignment(side)) - ends.at(side))
  holes.left + holes.right
}
