// What the caller says about the lowest value that can occur.
import ./distribution { Finite }

pub type Minimum = absent | known(F64)

// Returns the number that the caller gave, if there is one.
pub fn Minimum.given(self) -> Finite? {
  if self is :known(value) { Finite.of(value) } else { none }
}
