// Long records that are drawn from a seed. The tests have recorded figures for them, so a change to
// any draw, or to the order of the draws, changes what those figures mean.
import random { Rng }
import ./field { Field, Shape }
import ./helpers { record_of }
import ./kind { Kind }
import ./pair { Pair }
import ./record { Record }

// As long as real records are, so that the limits on steps and work come into play.
pub type Length = Int where 20 <= it <= 64

// Integers and pointers, a quarter of them busy. `arrays` is the chance that one is an array. Some
// figures were recorded with each field's kind drawn before its count, and some the other way.
fn draw_fields(
  edit rng: Rng,
  length: Int,
  arrays: F64,
  is_kind_first: Bool = false,
) -> List<Field> {
  List.filled_by(length, id => {
    early: Int? = if is_kind_first { rng.below(Kind.all.size) } else { none }
    count = if rng.chance(arrays) { rng.between(2, 20) } else { 1 }
    kind = Kind.all[early else rng.below(Kind.all.size)]
    Field { id, name: "f{id}", shapes: kind.shapes(), count, is_busy: rng.chance(0.25) }
  })
}

// Pins up to half of the fields, or else up to three.
fn draw_pins(edit rng: Rng, fields: [Field], has_many: Bool) -> Record {
  record_of(fields, fixed: rng.below(if has_many { fields.size / 2 } else { 4 }))
}

pub fn usual_fields(seed: Int, length: Length) -> List<Field> {
  var rng = random.new(seed)
  draw_fields(edit rng, length, 0.2, is_kind_first: true)
}

// A small lock that starts a cache line.
pub const lock = Pair {
  left: Shape { size: 4, alignment: 64 },
  right: Shape { size: 4, alignment: 32 },
}

// The same fields, with a lock in place of the sixth and then one in every `spacing`.
pub fn locked_fields(seed: Int, length: Length, spacing: Int = 6) -> List<Field> {
  var fields = usual_fields(seed, length)
  for position in 5..length by spacing {
    fields[position] = Field { ..fields[position], shapes: lock, count: 1 }
  }

  fields
}

pub fn usual_record(seed: Int, length: Int) -> Record {
  var rng = random.new(seed * 100 + length)
  fields = draw_fields(edit rng, length, 0.2)
  draw_pins(edit rng, fields, seed % 3 == 0)
}

// One to three of its fields start a line, and keep their sizes.
pub fn record_with_locks(seed: Int, length: Int) -> Record {
  var rng = random.new(seed * 100 + length)
  var fields = draw_fields(edit rng, length, 0.25)
  for position in rng.sample(List.filled_by(length, i => i), 1 + seed % 3) {
    fields[position].shapes.left.alignment = lock.left.alignment
    fields[position].shapes.right.alignment = lock.right.alignment
  }

  draw_pins(edit rng, fields, seed % 5 == 0)
}
