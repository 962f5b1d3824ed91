import json { Json }
import ./pair { Pair, Side }
import ./source { Source }

// These limits keep the memory of a billion records within an Int.
pub type ItemSize = Int where 1 <= it <= 9999, "A size is from 1 to 9,999 bytes."
pub type Count = Int where 1 <= it <= 9999, "A count is from 1 to 9,999."

pub type Alignment = Int
  where it is 1 | 2 | 4 | 8 | 16 | 32 | 64 | 128 | 256 | 512 | 1024 | 2048 | 4096

// What one of a field's items looks like on one machine.
pub data Shape is Json { size: ItemSize, alignment: Alignment }

pub data Field is Json {
  key id: Int,
  name: Text,
  shapes: Pair<Shape>,
  count: Count = 1,
  is_busy: Bool = false,
  // A pasted field carries its text, so whatever moves a field whole moves that too.
  source: Source? = none,
}

// An array's items lie end to end, so only the field as a whole is aligned.
pub fn Field.bytes(self, side: Side) -> Int {
  claim result == @count * (if side == :left { @shapes.left.size } else { @shapes.right.size })
  claim result >= 1

  @shapes.at(side).size * @count
}

pub fn Field.alignment(self, side: Side) -> Alignment {
  claim result == if side == :left { @shapes.left.alignment } else { @shapes.right.alignment }

  @shapes.at(side).alignment
}
