// How large an order may be: no larger than the record is now on either machine, and no more than
// some number of bytes in sum. Every search goes by this. The check in suggestion.stet doesn't, so
// that it would catch a slip here.
import ./field { Alignment, Field }
import ./layout { record_alignment, round_up }
import ./measures { sizes_of, total }
import ./pair { Pair, both }

pub type Budget { pub readonly alignments: Pair<Alignment>, limits: Pair<Int>, bytes: Int }

// Allows any order of these fields that grows neither machine.
pub fn Budget.new(fields: [Field]) -> Budget {
  limits = sizes_of(fields)
  Budget { alignments: both(side => record_alignment(fields, side)), limits, bytes: total(limits) }
}

// The same, if the two sizes also add up to `bytes` or less.
pub fn Budget.at_most(self, bytes: Int) -> Budget { Budget { ..self, bytes } }

// The same, if the order is also smaller in sum than one whose last field ends there.
pub fn Budget.tighter_than(self, ends: Pair<Int>) -> Budget { @at_most(total(@sizes_at(ends)) - 1) }

// Whether the record's last field may end there. A finished order's sizes will do for `ends` too.
pub fn Budget.allows(self, ends: Pair<Int>) -> Bool {
  left = round_up(ends.left, @alignments.left)
  right = round_up(ends.right, @alignments.right)
  left <= @limits.left and right <= @limits.right and left + right <= @bytes
}

// The padding that each machine could take on top of `ends`, if the other took none.
pub fn Budget.spare_after(self, ends: Pair<Int>) -> Pair<Int> {
  least = @sizes_at(ends)
  both(side => {
    most = min(@limits.at(side), least.at(side) + @bytes - total(least))
    most - most % @alignments.at(side) - ends.at(side)
  })
}

fn Budget.sizes_at(self, ends: Pair<Int>) -> Pair<Int> {
  both(side => round_up(ends.at(side), @alignments.at(side)))
}
