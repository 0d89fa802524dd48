// There are always exactly two hospitals, so whatever each of them has is kept in a Both.
import json { Json }

pub type Side = first | second
Side is Json

pub fn Side.other(self) -> Side {
  claim result != self

  if self == :first { :second } else { :first }
}

pub data Both<T> { first: T, second: T }
Both<T: Json> is Json

pub fn Both.at(self, side: Side) -> edit T {
  if side == :first { @first } else { @second }
}

pub fn both<T>(make: fn(Side) -> T) -> Both<T> {
  Both { first: make(:first), second: make(:second) }
}

// Most claims reach a hospital through `at`, as the code does, so a slip in it would be in both.
pub proof fn each_side_has_its_own(first: Int, second: Int) {
  claim Both { first, second }.at(:first) == first and Both { first, second }.at(:second) == second
}
