import ./distribution { Distribution }
import ./family { Family }
import ./observation { Observation, Value }

// Says whether a number is within this fraction of the expected one.
pub fn agrees(actual: F64, expected: F64, tolerance: F64) -> Bool {
  actual == expected or actual.is_near(expected, tolerance * expected.abs())
}

pub fn seen(value: Value, count: Int = 1) -> Observation { Observation { value, count } }

pub fn exactly(values: [F64]) -> List<Observation> { values.map(x => seen(:exact(x))) }

// One distribution of each family.
pub const typical: List<Distribution> = [
  :normal(10.0, 2.0),
  :logistic(-3.0, 2.0),
  :gumbel(3.0, 2.0),
  :lognormal(1.0, 0.5),
  :loglogistic(3.0, 4.0),
  :weibull(1.5, 6.0),
  :gamma(2.5, 2.0),
  :exponential(4.0),
  :poisson(6.0),
  :geometric(0.2),
  :negative_binomial(8.0, 0.5),
]

expect typical.map(distribution => distribution.family()) == Family.all.list()
