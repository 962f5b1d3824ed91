// How close the patch comes to the fewest moves, where some fields each start a cache line.
import ./budget { Budget }
import ./drawn { record_with_locks }
import ./helpers { both_sizes, is_scattered }
import ./layout { lay_out }
import ./moves { moved_ids }
import ./pair { Pair, Side, both }
import ./record { Record }
import ./shortest_patch { shortest_patch }
import ./suggestion { suggest }

// A slow model of the fewest moves. It goes down the record, and at each field tries leaving it,
// taking it out, and putting any field before it. It rules out nothing that could still succeed.
//
// The model in sweep.tests takes the holes to repeat every 8 bytes, which a lock's don't. This one
// follows whole offsets, so it's right for any record, but it can run out of steps on a long one.
// That would loosen the tests of records with no locks, so they keep their own.
type Model {
  outlines: List<Outline>,
  free: List<Int>,
  // For each outline, the fields that were taken out less those that were put in.
  taken_out: List<Int>,
  // The record's alignments, and the most that its sizes may be.
  periods: Pair<Int>,
  limits: Pair<Int>,
  bytes: Int,
  moves: Int,
  steps_left: Int,
  failed: Map<(Int, Pair<Int>, List<Int>), Int> = Map(),
  known_holes: List<Int?>,
}

// `leads` is for a busy field that has to come before the others.
data Outline { bytes: Pair<Int>, alignments: Pair<Int>, leads: Bool }

// `next` is the first free field that hasn't been left or taken out. `least` is where the record
// would end with no more holes. `takes` and `puts` are the halves of moves that are left.
data Spot { next: Int, ends: Pair<Int>, least: Pair<Int>, leaders: Int, takes: Int, puts: Int }

// Whether some allowed order has sizes that add up to `bytes` or less, in `moves` or fewer. If the
// steps run out, it says that one has, so any doubt counts against the page.
fn can_reach(record: Record, bytes: Int, moves: Int, max_steps: Int = Int.max_value()) -> Bool {
  if moves < 0 { return false }
  (pinned, free) = (record.fields[..record.fixed], record.fields[record.fixed..])
  var model = Model {
    outlines: [],
    free: [],
    taken_out: List.filled(free.size, 0),
    periods: both(side => Int(lay_out(record.fields, side).alignment)),
    limits: both(side => lay_out(record.fields, side).size),
    bytes,
    moves,
    steps_left: max_steps,
    known_holes: List.filled((moves + 1) * (moves + 1) * 64 * 8 * 2, none),
  }

  for field in free {
    outline = Outline {
      bytes: both(side => field.bytes(side) % model.periods.at(side)),
      alignments: both(side => Int(field.alignment(side))),
      leads: record.is_busy_first and field.is_busy,
    }

    model.outlines.push_unique(outline)
    model.free.push(model.outlines.find(outline) else panic("it was just added"))
  }

  model.taken_out.truncate(model.outlines.size)
  ends = both(side => lay_out(pinned, side).slots.last()?.end else 0)
  model.can_finish(Spot {
    next: 0,
    ends,
    least: both(side => ends.at(side) + free.sum(field => field.bytes(side))),
    leaders: model.free.count(outline => model.outlines[outline].leads),
    takes: moves,
    puts: moves,
  })
}

fn Model.can_finish(edit self, spot: Spot) -> Bool {
  if not @has_hope(spot) { return false }
  (in_hand, owed) = (@taken_out.sum(it => max(it, 0)), @taken_out.sum(it => max(-it, 0)))
  if in_hand > spot.puts or owed > spot.takes { return false }
  if spot.next == @free.size and in_hand + owed == 0 { return true }
  for outline, count in @taken_out {
    if count < 0 and @free[spot.next..].count(it => it == outline) < -count { return false }
  }

  if (@failed.get((spot.next, spot.least, @taken_out)) else -1) >= spot.takes { return false }
  @failed[(spot.next, spot.least, @taken_out)] = spot.takes
  @steps_left -= 1
  if @steps_left < 0 { return true }

  if spot.next < @free.size {
    (outline, past) = (@free[spot.next], Spot { ..spot, next: spot.next + 1 })
    if @can_finish_after(outline, past) { return true }
    @taken_out[outline] += 1
    if spot.takes > 0 and @can_finish(Spot { ..past, takes: spot.takes - 1 }) { return true }
    @taken_out[outline] -= 1
  }

  if spot.puts == 0 { return false }
  for outline in 0..@outlines.size {
    @taken_out[outline] -= 1
    if @can_finish_after(outline, Spot { ..spot, puts: spot.puts - 1 }) { return true }
    @taken_out[outline] += 1
  }

  false
}

fn Model.can_finish_after(edit self, outline: Int, spot: Spot) -> Bool {
  field = copy @outlines[outline]
  if field.leads != (spot.leaders > 0) { return false }
  holes = both(side => (-spot.ends.at(side)).floor_mod(field.alignments.at(side)))
  @can_finish(Spot {
    ..spot,
    ends: both(side => spot.ends.at(side) + holes.at(side) + field.bytes.at(side)),
    least: both(side => spot.least.at(side) + holes.at(side)),
    leaders: spot.leaders - Int(field.leads),
  })
}

fn Model.has_hope(edit self, spot: Spot) -> Bool {
  var sum = 0
  for side in Side.all {
    holes = @fewest_holes(side, spot.next, spot.ends.at(side) % 8, spot.takes, spot.puts)
    size = (spot.least.at(side) + holes).ceil_div(@periods.at(side)) * @periods.at(side)
    if size > @limits.at(side) { return false }
    sum += size
  }

  sum <= @bytes
}

// The holes to come on one machine, if no field were aligned to more than 8 bytes, and what's put
// in needn't be what's taken out. No real patch leaves fewer.
fn Model.fewest_holes(edit self, side: Side, next: Int, end: Int, takes: Int, puts: Int) -> Int {
  if next == @free.size { return 0 }
  key = (((takes * (@moves + 1) + puts) * 64 + next) * 8 + end) * 2 + Int(side)
  if @known_holes[key] is some(known) { return known }

  (hole, after) = @outlines[@free[next]].loosely_placed(side, end)
  var fewest = hole + @fewest_holes(side, next + 1, after, takes, puts)
  if takes > 0 {
    fewest = min(fewest, @fewest_holes(side, next + 1, end, takes - 1, puts))
  }

  for outline in 0..if puts > 0 { @outlines.size } else { 0 } {
    (its_hole, its_end) = @outlines[outline].loosely_placed(side, end)
    fewest = min(fewest, its_hole + @fewest_holes(side, next, its_end, takes, puts - 1))
  }

  @known_holes[key] = fewest
  fewest
}

fn Outline.loosely_placed(self, side: Side, end: Int) -> (Int, Int) {
  hole = (-end).floor_mod(min(@alignments.at(side), 8))
  (hole, (end + hole + @bytes.at(side)) % 8)
}

// The most moves by which the suggestion may be too long. It's none if it isn't an offer that goes
// by its moves.
fn extra_moves(record: Record, max_steps: Int) -> Int? {
  order = suggest(record).fields
  (bytes, moves) = (both_sizes(order), moved_ids(record.fields, order).size)
  is_gathering = record.is_busy_first and is_scattered(record.fields, record.fixed)
  if moves == 0 or (bytes == both_sizes(record.fields) and not is_gathering) { return none }
  var fewest = 0
  while fewest < moves and not can_reach(record, bytes, fewest, max_steps: max_steps) {
    fewest += 1
  }

  moves - fewest
}

test "the model agrees with the exact search on nine fields" (seed: u16, is_busy_first: Bool) {
  set_time_limit(120s)
  record = Record { ..record_with_locks(seed, 9), is_busy_first }
  bytes = both_sizes(suggest(record).fields)
  exact = shortest_patch(record, Budget(record.fields).at_most(bytes), Int.max_value()) else {
    expect not can_reach(record, bytes, 9)
    return
  }

  moves = moved_ids(record.fields, exact).size
  expect can_reach(record, bytes, moves) and not can_reach(record, bytes, moves - 1)
}

// For each of these records that's offered a patch, how many moves too long it may be.
fn extras_for(
  lengths: (Int, Int),
  seeds: Int,
  is_busy_first: Bool = false,
  max_steps: Int = Int.max_value(),
) -> List<Int> {
  var extras = List<Int>()
  for length in lengths.0..=lengths.1 {
    for seed in 0..seeds {
      record = Record { ..record_with_locks(seed, length), is_busy_first }
      if extra_moves(record, max_steps) is some(extra) { extras.push(extra) }
    }
  }

  extras
}

fn percent_within(most: Int, extras: [Int]) -> Int {
  100 * extras.count(extra => extra <= most) / extras.size
}

test "with 9 to 32 fields, nearly every patch is the shortest, and none is two moves longer" {
  set_time_limit(5m)
  extras = extras_for((9, 32), 10)
  expect extras.size >= 200
  expect percent_within(0, extras) >= 95 and percent_within(1, extras) == 100
}

test "that's so with the busy fields first too, up to 24 fields" {
  set_time_limit(5m)
  extras = extras_for((9, 24), 10, is_busy_first: true)
  expect extras.size >= 150
  expect percent_within(0, extras) >= 95 and percent_within(1, extras) == 100
}

// Here the model could take hours to be sure, so some of these patches are better than it can say.
test "with 33 to 64 fields, most patches are the shortest or one move longer, and none is far off" {
  set_time_limit(10m)
  extras = extras_for((33, 64), 3, max_steps: 400_000)
  expect extras.size >= 90
  expect percent_within(0, extras) >= 60 and percent_within(1, extras) >= 85
  expect percent_within(4, extras) == 100
}

// These were recorded before the patch took any notice of locks.
test "a shorter patch costs no bytes" {
  set_time_limit(120s)
  (length, recorded) = each((12, 22_912), (24, 38_400), (40, 61_184), (64, 94_496))
  sizes = List.filled_by(50, seed => both_sizes(suggest(record_with_locks(seed, length)).fields))
  expect sizes.sum() <= recorded
}
