// The ranges of floats that parameters, options and shares are limited to.

pub type Finite = F64 where it.is_finite()
pub type Positive = F64 where 0.0 < it <= F64.max_value()
pub type NonNegative = F64 where 0.0 <= it <= F64.max_value()
pub type Share = F64 where 0.0 < it < 1.0
