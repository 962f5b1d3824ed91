import json { Json }
import ./limits { max_count, max_item_size }
import ./pair { Pair, Side }
import ./source { Source }

pub type ItemSize = Int where 1 <= it <= max_item_size
pub type Count = Int where 1 <= it <= max_count

pub type Alignment = Int
  where it is 1 | 2 | 4 | 8 | 16 | 32 | 64 | 128 | 256 | 512 | 1024 | 2048 | 4096

pub const all_alignments: [Alignment] = [1, 2, 4, 8, 16, 32, 64, 128, 256, 512, 1024, 2048, 4096]
pub const alignment_sentence = "An alignment is a plain number: a power of two, up to 4,096."

// What one of a field's items looks like on one machine.
pub data Shape is Json { size: ItemSize, alignment: Alignment }

pub data Field is Json {
  key id: Int,
  name: Text,
  shapes: Pair<Shape>,
  count: Count = 1,
  is_busy: Bool = false,
  // A pasted field carries its text, so whatever moves a field whole moves that too.
  source: Source? = none,
}

// An array's items lie end to end, so only the field as a whole is aligned.
pub fn Field.bytes(self, side: Side) -> Int {
  claim result == @count * (if side == :left { @shapes.left.size } else { @shapes.right.size })
  claim result >= 1

  @shapes.at(side).size * @count
}

pub fn Field.alignment(self, side: Side) -> Alignment {
  claim result == if side == :left { @shapes.left.alignment } else { @shapes.right.alignment }

  @shapes.at(side).alignment
}
