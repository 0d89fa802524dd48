// There are always exactly two hospitals, so whatever each of them has is kept in a Both.
import json { Json }

pub type Side = first | second
Side is Json

pub fn Side.other(self) -> Side {
  if self == :first { :second } else { :first }
}

pub data Both<T> { first: T, second: T }
Both<T: Json> is Json

pub fn Both.at(self, side: Side) -> edit T {
  if side == :first { @first } else { @second }
}

pub fn both<T>(make: fn(Side) -> T) -> Both<T> {
  Both { first: make(:first), second: make(:second) }
}
