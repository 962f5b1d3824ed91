// The most that each number may be, and the words in which a box or a paste refuses another.

// These keep the memory of all the copies within an Int.
pub const max_item_size = 9999
pub const max_count = 9999
pub const max_copies = 1_000_000_000

// A rule has no full stop, so that a sentence can go on after it.
pub table Quantity | most: Int     | rule: Str {
  size             | max_item_size | "A size is from 1 to 9,999 bytes"
  count            | max_count     | "A count is from 1 to 9,999"
  copies           | max_copies    | "There can be from 1 to a billion copies"
}

pub fn Quantity.sentence(self) -> Text { "{@rule}." }
