import random
import ./busy_first { in_tiers }
import ./drawn { usual_record }
import ./helpers {
  both_sizes, expected_straddles, is_scattered, record_of, straddle_tolerance, usual,
}
import ./layout { lay_out }
import ./moves { moved_ids }
import ./pair { Pair, Side }
import ./record { with_move }
import ./search { smallest_order }
import ./shortest_patch { shortest_patch }
import ./suggestion { suggest }

// A slow model of the fewest moves, for integers, pointers and arrays of them. It goes down the
// record, and at each field tries leaving it, taking it out, and putting any field before it.
// Unlike the sweep, it gives up on nothing that could still succeed. A move takes two edits.
//
// With no locks, the holes repeat every 8 bytes, so it keeps only remainders and has few places to
// remember. That's why it can be sure of 64 fields, where the model in locks.tests has to give up,
// and also why it's no use for a record with a lock.
type Model {
  // Each different pair of bytes, modulo the period, and alignment, and whether it has to lead.
  outlines: List<(Pair<(Int, Int)>, Bool)>,
  free: List<Int>,
  // The holes that an order may have in all.
  allowed: Set<Pair<Int>>,
  failed: Map<(Spot, List<Int>), Int> = Map(),
  hopes: Map<(Spot, Int), Bool> = Map(),
}

// `next` is the first free field that hasn't been left or taken out, and `ends` are modulo the
// period. `leaders` counts the busy fields that have to be put before any other.
data Spot { next: Int, ends: Pair<Int>, holes: Pair<Int>, leaders: Int }

// Whether some allowed order has sizes that add up to `bytes` or less, in `moves` or fewer.
fn can_reach(record: Record, bytes: Int, moves: Int) -> Bool {
  var model = Model { outlines: [], free: [], allowed: Set() }
  for field in record.fields[record.fixed..] {
    shapes = both(side => (field.bytes(side) % period(side), Int(field.alignment(side))))
    outline = (shapes, record.is_busy_first and field.is_busy)
    model.outlines.push_unique(outline)
    model.free.push(model.outlines.find(outline) else panic("it was just added"))
  }

  start = both(side => lay_out(record.fields[..record.fixed], side).slots.last()?.end else 0)
  least = both(side => start.at(side) + record.fields[record.fixed..].sum(it => it.bytes(side)))
  now = both(side => lay_out(record.fields, side))
  for left in least.left..=now.left.size {
    for right in least.right..=now.right.size {
      if round_up(left, now.left.alignment) + round_up(right, now.right.alignment) <= bytes {
        model.allowed.add(Pair { left: left - least.left, right: right - least.right })
      }
    }
  }

  var taken_out = List.filled(model.outlines.size, 0)
  leaders = model.free.count(outline => model.outlines[outline].1)
  spot = Spot { next: 0, ends: start, holes: both(_ => 0), leaders }
  model.can_finish(spot, edit taken_out, 2 * moves)
}

// No field is aligned more strictly than this, so the holes repeat.
fn period(side: Side) -> Int {
  if side == :left { 8 } else { 4 }
}

// It's none if that would put a busy field and another out of turn.
fn Model.put(self, outline: Int, spot: Spot, next: Int) -> Spot? {
  (shapes, leads) = @outlines[outline]
  if leads != (spot.leaders > 0) { return none }
  holes = both(side => (-spot.ends.at(side)).floor_mod(shapes.at(side).1))
  Spot {
    next,
    ends: both(side => (spot.ends.at(side) + holes.at(side) + shapes.at(side).0) % period(side)),
    holes: both(side => spot.holes.at(side) + holes.at(side)),
    leaders: spot.leaders - Int(leads),
  }
}

// `taken_out` has, for each outline, the fields that were taken out less those that were put in.
fn Model.can_finish(edit self, reached: Spot?, edit taken_out: List<Int>, edits: Int) -> Bool {
  spot = reached else return false
  owed = taken_out.sum(count => count.abs())
  if owed > edits or not @has_hope(spot, edits) { return false }
  if spot.next == @free.size and owed == 0 { return true }
  for outline, count in taken_out {
    if count < 0 and @free[spot.next..].count(it => it == outline) < -count { return false }
  }

  if (@failed.get((spot, taken_out)) else -1) >= edits { return false }
  @failed[(spot, taken_out)] = edits

  if spot.next < @free.size {
    outline = @free[spot.next]
    if @can_finish(@put(outline, spot, spot.next + 1), edit taken_out, edits) { return true }
    taken_out[outline] += 1
    if @can_finish(Spot { ..spot, next: spot.next + 1 }, edit taken_out, edits - 1) { return true }
    taken_out[outline] -= 1
  }

  for outline in 0..@outlines.size {
    taken_out[outline] -= 1
    if @can_finish(@put(outline, spot, spot.next), edit taken_out, edits - 1) { return true }
    taken_out[outline] += 1
  }

  false
}

// The same, if what's put in needn't be what's taken out. That's quick, and rules most starts out.
fn Model.has_hope(edit self, reached: Spot?, edits: Int) -> Bool {
  spot = reached else return false
  if edits < 0 or not @allowed.has(spot.holes) { return false }
  if spot.next == @free.size { return true }
  if @hopes.get((spot, edits)) is some(known) { return known }

  var hope = @has_hope(@put(@free[spot.next], spot, spot.next + 1), edits)
    or @has_hope(Spot { ..spot, next: spot.next + 1 }, edits - 1)
  for outline in 0..@outlines.size {
    hope = hope or @has_hope(@put(outline, spot, spot.next), edits - 1)
  }

  @hopes[(spot, edits)] = hope
  hope
}

// How many more moves the suggestion takes than it needs to, counted no further than `most`.
fn extra_moves(record: Record, most: Int) -> Int {
  order = suggest(record).fields
  if both_sizes(order) == both_sizes(record.fields)
      and not (record.is_busy_first and is_scattered(record.fields, record.fixed)) {
    return 0
  }

  moves = moved_ids(record.fields, order).size
  var extra = 0
  while extra < most and can_reach(record, both_sizes(order), moves - extra - 1) { extra += 1 }
  extra
}

test "the model agrees with the exact search on ten fields" (seed: u16) {
  record = usual_record(seed, 10)
  bytes = both_sizes(suggest(record).fields)
  exact = shortest_patch(record, Budget(record.fields).at_most(bytes), Int.max_value())
    else panic("no order")
  moves = moved_ids(record.fields, exact).size
  expect can_reach(record, bytes, moves) and not can_reach(record, bytes, moves - 1)
}

test "with 9 to 40 fields, nearly every patch is the shortest, and none is two moves longer" {
  set_time_limit(5m)
  var missed = 0
  for length in 9..=40 {
    for seed in 0..10 {
      extra = extra_moves(usual_record(seed, length), 2)
      expect extra <= 1
      missed += extra
    }
  }

  // That's one in fifty.
  expect missed <= 6
}

// Here the model can take minutes to tell whether a patch is the very shortest.
test "with up to 64 fields, no patch is two moves longer than the shortest" {
  set_time_limit(5m)
  length = each(41..=64)
  for seed in 0..4 {
    record = usual_record(seed, length)
    order = suggest(record).fields
    expect both_sizes(order) <= both_sizes(smallest_order(record.fields, record.fixed).fields)
    expect not can_reach(record, both_sizes(order), moved_ids(record.fields, order).size - 2)
  }
}

test "no field of a long record's patch could go elsewhere, for as few moves and fewer straddles" {
  set_time_limit(120s)
  record = usual_record(each(0..12), 36)
  order = suggest(record).fields
  moved = moved_ids(record.fields, order)
  straddles = expected_straddles(order, record.machines)
  for from, field in order {
    if not moved.has(field.id) { continue }
    for to in record.fixed..order.size {
      rival = with_move(order, from, to)
      if both_sizes(rival) > both_sizes(order) { continue }
      if moved_ids(record.fields, rival).size > moved.size { continue }
      expect straddles < expected_straddles(rival, record.machines) + straddle_tolerance
    }
  }
}

test "where bytes and pointers take turns, the patch is long, but none is shorter" {
  fields = List.filled_by(64, id => {
    Field { ..usual("f{id}", if id % 2 == 0 { :u8 } else { :pointer }), id }
  })

  // Four of the 32 bytes can stay, each with seven others beside it.
  record = record_of(fields)
  expect moved_ids(fields, suggest(record).fields).size <= 28
  expect extra_moves(record, 1) == 0
}

// From a tenth to a half of the fields are busy.
fn ticked_record(seed: Int, length: Int) -> Record {
  var record = Record { ..usual_record(seed, length), is_busy_first: true }, rng = random.new(seed)
  for i in 0..length { record.fields[i].is_busy = rng.below(10) <= seed % 5 }
  record
}

test "with the box ticked too, the model agrees with the exact search on ten fields" (seed: u16) {
  record = ticked_record(seed, 10)
  bytes = both_sizes(suggest(record).fields)
  exact = shortest_patch(record, Budget(record.fields).at_most(bytes), Int.max_value()) else {
    expect not can_reach(record, bytes, 10)
    return
  }

  moves = moved_ids(record.fields, exact).size
  expect can_reach(record, bytes, moves) and not can_reach(record, bytes, moves - 1)
}

test "with 9 to 32 fields, the busy ones go first in the fewest bytes, and nearly the fewest moves" {
  set_time_limit(5m)
  start = each("as drawn", "busy first", "tightened")
  var missed = 0
  for length in 9..=32 {
    for seed in 0..10 {
      var record = ticked_record(seed, length)
      if start == "busy first" { record.fields = in_tiers(record.fields, record) }
      if start == "tightened" {
        record.fields = suggest(Record { ..record, is_busy_first: false }).fields
      }

      order = suggest(record).fields
      if is_scattered(order, record.fixed) {
        expect order == record.fields and not can_reach(record, both_sizes(order), length)
        continue
      }

      expect not can_reach(record, both_sizes(order) - 1, length)
      extra = extra_moves(record, 2)
      expect extra <= 1
      missed += extra
    }
  }

  // That's one in twenty.
  expect missed <= 12
}

test "with 64 fields, putting the busy ones first moves few besides those" {
  set_time_limit(120s)
  record = ticked_record(each(0..20), 64)
  suggestion = suggest(record)
  expect suggestion.is_smallest and not is_scattered(suggestion.fields, record.fixed)

  // The rival moves the busy fields up as they are, and then tightens the record.
  gathered = Record { ..record, fields: in_tiers(record.fields, record) }
  expect moved_ids(record.fields, suggestion.fields).size
    <= moved_ids(record.fields, gathered.fields).size
      + moved_ids(gathered.fields, suggest(gathered).fields).size
}
