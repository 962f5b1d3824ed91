// How large an order may be, while a short patch is being looked for.
import ./field { Alignment }
import ./layout { lay_out, record_alignment, round_up }
import ./pair { Pair, both }
import ./record { Record }

pub type Budget { pub readonly alignments: Pair<Alignment>, limits: Pair<Int>, bytes: Int }

// The two sizes may add up to `bytes`, and neither may be larger than it is now.
pub fn Budget.new(record: Record, bytes: Int) -> Budget {
  Budget {
    alignments: both(side => record_alignment(record.fields, side)),
    limits: both(side => lay_out(record.fields, side).size),
    bytes,
  }
}

// Whether the record's last field may end there.
pub fn Budget.allows(self, ends: Pair<Int>) -> Bool {
  left = round_up(ends.left, @alignments.left)
  right = round_up(ends.right, @alignments.right)
  left <= @limits.left and right <= @limits.right and left + right <= @bytes
}

// The padding that each machine could take on top of `ends`, if the other took none.
pub fn Budget.spare_after(self, ends: Pair<Int>) -> Pair<Int> {
  least = both(side => round_up(ends.at(side), @alignments.at(side)))
  both(side => {
    most = min(@limits.at(side), least.at(side) + @bytes - least.left - least.right)
    most - most % @alignments.at(side) - ends.at(side)
  })
}
