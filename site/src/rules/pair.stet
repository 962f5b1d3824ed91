// The page compares two machines, so most things come in twos.
import json { Json }

pub type Side = left | right
pub data Pair<T> { left: T, right: T }

pub Pair<T: Json> is Json

pub fn Pair.at(self, side: Side) -> edit T {
  match side {
    :left => @left
    :right => @right
  }
}

pub fn both<T>(value_at: fn(Side) -> T) -> Pair<T> {
  Pair { left: value_at(:left), right: value_at(:right) }
}
