// The catalog of families, and the values that each can produce.

pub type Kind = continuous | discrete

// The counts are 0, 1, 2 and so on.
pub type Support = any_number | above_zero | zero_or_above | counts

pub table Family    | support: Support | parameter_count: Size {
  normal            | :any_number      | 2
  logistic          | :any_number      | 2
  gumbel            | :any_number      | 2
  lognormal         | :above_zero      | 2
  loglogistic       | :above_zero      | 2
  weibull           | :above_zero      | 2
  gamma             | :above_zero      | 2
  exponential       | :zero_or_above   | 1
  poisson           | :counts          | 1
  geometric         | :counts          | 1
  negative_binomial | :counts          | 2
}

pub fn Family.kind(self) -> Kind {
  claim (result == :discrete) == (self is :poisson | :geometric | :negative_binomial)

  if @support == :counts { :discrete } else { :continuous }
}

// Returns the number that none of the family's values are below.
pub fn Family.bottom(self, minimum: F64?) -> F64 {
  minimum else if @support == :any_number { -F64.infinity() } else { 0.0 }
}

// Lists the simpler families that this one includes.
pub fn Family.special_cases(self) -> List<Family> {
  match self {
    :weibull | :gamma => [:exponential]
    :negative_binomial => [:poisson, :geometric]
    else => []
  }
}

// Lists the whole catalog of one kind.
pub fn Kind.families(self) -> List<Family> { Family.all.filter(family => family.kind() == self) }

// Says whether a family of this kind can have this minimum.
pub fn Kind.can_start_at(self, minimum: F64) -> Bool {
  minimum.is_finite() and (self == :continuous or (minimum >= 0.0 and minimum == minimum.floor()))
}
