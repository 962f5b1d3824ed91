// Draws structs at random, and works out where C puts their members without the page's code.
import random { Rng }
import ../rules/answers { Answers }
import ../rules/field { Shape }
import ../rules/pair { Pair, Side, both }
import ../rules/record { Record }
import ../rules/samples { Sample }

// A member's bytes and alignment on each machine.
pub data Room { bytes: Pair<Int>, alignments: Pair<Int> }
pub data Drawn { text: Text, names: List<Text>, rooms: List<Room>, comments: Int }

// Each has its size and alignment on Heron, and then on Wren.
const types: [(Str, [Int; 4])] = [
  ("char", [1, 1, 1, 1]),
  ("const bool", [1, 1, 1, 1]),
  ("__s8", [1, 1, 1, 1]),
  ("unsigned short int", [2, 2, 2, 2]),
  ("__be16 volatile", [2, 2, 2, 2]),
  ("unsigned", [4, 4, 4, 4]),
  ("atomic_t", [4, 4, 4, 4]),
  ("enum state", [4, 4, 4, 4]),
  ("uint32_t", [4, 4, 4, 4]),
  ("long signed long", [8, 8, 8, 4]),
  ("u64", [8, 8, 8, 4]),
  ("long", [8, 8, 4, 4]),
  ("size_t", [8, 8, 4, 4]),
  ("struct list_head", [16, 8, 8, 4]),
  ("long double", [16, 16, 12, 4]),
]

const lengths: [(Str, Int)] = [("1", 1), ("0x2", 2), ("3U", 3), ("010", 8), ("N", 5), ("N - 3", 2)]

// An empty record, with an answer for all that a drawn struct can ask.
pub fn answered_record() -> Record {
  var answers = Answers {}
  for (name, numbers) in types[types.size - 2..] {
    answers.types[name] =
      both(side => Shape { size: numbers[2 * Int(side)], alignment: numbers[2 * Int(side) + 1] })
  }

  answers.lengths["N"] = 5
  answers.lengths["N-3"] = 2
  Record { ..Sample.blank.record(), answers }
}

// Each member's offset, and then the size of the whole.
pub fn offsets_of(rooms: [Room], side: Side) -> List<Int> {
  var offsets = List<Int>(), at = 0
  for room in rooms {
    while at % room.alignments.at(side) != 0 { at += 1 }
    offsets.push(at)
    at += room.bytes.at(side)
  }

  while rooms.any(room => at % room.alignments.at(side) != 0) { at += 1 }
  offsets + [at]
}

// Names and comments are numbered, so that no two are alike.
type Pen { rng: Rng, is_tidy: Bool, text: Text = "", names: Int = 0, comments: Int = 0 }

// A tidy struct has each field on lines of its own.
pub fn drawn_struct(seed: Int, is_tidy: Bool) -> Drawn {
  var pen = Pen { rng: random.new(seed), is_tidy }
  pen.write("struct drawn")
  members = pen.body(0)
  pen.write(";")
  pen.text += pen.gap()
  Drawn {
    text: pen.text,
    names: members.map(member => member.0),
    rooms: members.map(member => member.1),
    comments: pen.comments,
  }
}

fn Pen.comment(edit self) -> Text {
  @comments += 1
  "<{@comments}>"
}

fn Pen.gap(edit self) -> Text {
  match @rng.below(24) {
    0 => " /* {@comment()} u8 x; } */ "
    1 => "/* {@comment()}\n * it's é */"
    2 => "\t// {@comment()} /* \"\n\t"
    3 => "\n\n  "
    4..=12 => ""
    else => " "
  }
}

fn Pen.write(edit self, tokens: Str) {
  for token in tokens.words() {
    gap = @gap()
    would_join = gap == ""
      and not "*,;()[]\{}-".contains(token)
      and not ["*", ",", ";", "(", ")", "[", "]", "\{", "}"].any(mark => @text.ends_with(mark))
    @text += (if would_join { " " } else { gap }) + token
  }
}

fn Pen.end_line(edit self) {
  if @is_tidy or @rng.chance(0.6) { @text += "{@gap()}\n\t" }
}

fn Pen.name(edit self) -> Text {
  @names += 1
  "f{@names}"
}

fn Pen.body(edit self, depth: Int) -> List<(Text, Room)> {
  var members = List<(Text, Room)>()
  @write("\{")
  for _ in 0..=@rng.below(if depth == 0 { 10 } else { 2 }) {
    @end_line()
    members.append(@statement(depth))
    @write(";")
  }

  @end_line()
  @write("}")
  members
}

fn Pen.statement(edit self, depth: Int) -> List<(Text, Room)> {
  var item = Room { bytes: both(_ => 4), alignments: both(_ => 4) }
  match @rng.below(if depth < 2 { 10 } else { 7 }) {
    0 => @write("enum {if @rng.chance(0.5) { @name() } else { "" }} \{ {@name()} , {@name()} }")
    1..=6 => {
      (words, numbers) = types[@rng.below(types.size)]
      @write(words)
      item = Room {
        bytes: both(side => numbers[2 * Int(side)]),
        alignments: both(side => numbers[2 * Int(side) + 1]),
      }
    }
    else => {
      (is_union, is_nameless) = (@rng.chance(0.5), @rng.chance(0.5))
      @write(if is_union { "union" } else { "struct" })
      if not is_nameless and @rng.chance(0.3) { @write(@name()) }
      inner = @body(depth + 1)
      item = whole_of(inner.map(member => member.1), is_union, @alignments())
      if is_nameless { return [(inner[0].0, item)] }
    }
  }

  var members: List<(Text, Room)> = [@declarator(item)]
  while not @is_tidy and members.size < 3 and @rng.chance(0.25) {
    @write(",")
    members.push(@declarator(item))
  }

  members
}

fn whole_of(rooms: [Room], is_union: Bool, least: Pair<Int>) -> Room {
  var whole = Room { bytes: both(_ => 0), alignments: least }
  for side in Side.all {
    for room in rooms {
      whole.alignments.at(side) = max(whole.alignments.at(side), room.alignments.at(side))
      whole.bytes.at(side) = max(whole.bytes.at(side), room.bytes.at(side))
    }

    if not is_union { whole.bytes.at(side) = offsets_of(rooms, side)[rooms.size] }
    while whole.bytes.at(side) % whole.alignments.at(side) != 0 { whole.bytes.at(side) += 1 }
  }

  whole
}

fn Pen.declarator(edit self, item: Room) -> (Text, Room) {
  (before, after) = match @rng.below(12) {
    0 => ("*", "")
    1 => ("__rcu * const *", "")
    2 => ("* ( *", ") ( struct drawn * , int ( * ) ( void ) )")
    3 => ("( *", ") [ 7 ]")
    else => ("", "")
  }

  pointer = Pair<Int> { left: 8, right: 4 }
  var room = if before == "" { item } else { Room { bytes: pointer, alignments: pointer } }
  name = @name()
  @write("{before} {name}")
  while room.bytes.left < 40 and @rng.chance(0.25) {
    (written, length) = lengths[@rng.below(lengths.size)]
    @write("[ {written} ]")
    room.bytes = both(side => room.bytes.at(side) * length)
  }

  @write(after)
  least = @alignments()
  (name, Room { ..room, alignments: both(side => max(room.alignments.at(side), least.at(side))) })
}

// Now and then writes an attribute, and gives the alignments that it asks for.
fn Pen.alignments(edit self) -> Pair<Int> {
  match @rng.below(16) {
    0 => {
      @write("____cacheline_aligned")
      Pair { left: 64, right: 32 }
    }
    1 | 2 => {
      alignment = 1 << @rng.below(6)
      @write("__aligned ( {alignment} )")
      both(_ => alignment)
    }
    else => both(_ => 1)
  }
}
