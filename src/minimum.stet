// What the caller says about the lowest value that can occur.
import ./family { Family }
import ./numbers { Finite }

pub type Minimum = absent | known(F64) | estimated

// Returns the number that the caller gave, if there is one.
pub fn Minimum.given(self) -> Finite? {
  if self is :known(value) { Finite.of(value) } else { none }
}

pub fn Minimum.is_estimated_for(self, family: Family) -> Bool {
  claim result == (self is :estimated and family is not :normal | :logistic | :gumbel)

  self is :estimated and family.support != :any_number
}

// Returns how many parameters a criterion charges for.
pub fn Minimum.parameter_count(self, family: Family) -> Size {
  family.parameter_count + Int(@is_estimated_for(family))
}
