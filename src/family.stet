// The catalog of families, and the values that each can produce.

pub type Support = any_number | above_zero | zero_or_above

pub table Family | support: Support | parameter_count: Size {
  normal         | :any_number      | 2
  logistic       | :any_number      | 2
  gumbel         | :any_number      | 2
  lognormal      | :above_zero      | 2
  loglogistic    | :above_zero      | 2
  weibull        | :above_zero      | 2
  gamma          | :above_zero      | 2
  exponential    | :zero_or_above   | 1
}
