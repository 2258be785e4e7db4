// Small helpers and fixed samples that any test may use.
import random
import ../../src/distribution { Distribution }
import ../../src/family { Family, Kind }
import ../../src/likelihood { log_likelihood }
import ../../src/observation { Observation, Value }

// Says whether a number is within this fraction of the expected one.
pub fn agrees(actual: F64, expected: F64, tolerance: F64) -> Bool {
  actual == expected or actual.is_near(expected, tolerance * expected.abs())
}

pub fn is_close(found: Distribution, expected: Distribution, tolerance: F64 = 1e-6) -> Bool {
  (a, b) = (found.parameters(), expected.parameters())
  found.family() == expected.family() and every i in 0..a.size { agrees(a[i].1, b[i].1, tolerance) }
}

pub fn seen(value: Value, count: Int = 1) -> Observation { Observation { value, count } }

pub fn exactly(values: [F64]) -> List<Observation> { values.map(x => seen(:exact(x))) }

pub fn ln_chance(distribution: Distribution, value: Value) -> F64 {
  log_likelihood(distribution, [seen(value)])
}

// Makes an observation of each rounded value, with the count that goes with it.
pub fn tally(values: [F64], step: F64, counts: [Int]) -> List<Observation> {
  List.filled_by(values.size, at => seen(:rounded(values[at], step), counts[at]))
}

// The minutes that five jobs took, where each needs 30 to set up.
pub const jobs: List<Observation> = exactly([31.0, 32.0, 34.0, 37.0, 41.0])

// Counts that are far from 0. A Poisson's most likely minimum for them is 14.
pub const high_counts: List<Observation> =
  [16, 17, 17, 18, 18, 19, 19, 20, 21, 25].map(n => seen(:exact(F64(n)), 3))

// One distribution of each family.
pub const typical: List<Distribution> = [
  :normal(10.0, 2.0),
  :logistic(-3.0, 2.0),
  :gumbel(3.0, 2.0),
  :lognormal(1.0, 0.5),
  :loglogistic(3.0, 4.0),
  :weibull(1.5, 6.0),
  :gamma(2.5, 2.0),
  :exponential(4.0),
  :poisson(6.0),
  :geometric(0.2),
  :negative_binomial(8.0, 0.5),
]

expect typical.map(distribution => distribution.family()) == Family.all.list()

// More distributions of each kind, including some with extreme parameters.
pub const varied_continuous: List<Distribution> = [
  :normal(3.0, 2.0),
  :logistic(-3.0, 2.0),
  :gumbel(3.0, 2.0),
  :lognormal(1.0, 0.5),
  :loglogistic(3.0, 2.0),
  :weibull(0.7, 2.0),
  :gamma(0.3, 2.0),
  :gamma(1e6, 2.0),
  :exponential(4.0),
]

pub const varied_discrete: List<Distribution> = [
  :poisson(0.1),
  :poisson(1e9),
  :geometric(0.3),
  :negative_binomial(40.0, 3.0),
  :negative_binomial(1e9, 1e-9),
]

pub fn draw(distribution: Distribution, size: Size, edit rng: random.Rng) -> List<F64> {
  List.filled_by(size, _ => distribution.quantile(rng.float()))
}

// Small samples with every kind of observation. Their fits were also worked out with mpmath, by
// solving for where the textbook likelihood is flat.
pub fn mixed_sample(kind: Kind) -> List<Observation> {
  match kind {
    :continuous => exactly([1.2, 2.9, 2.9, 3.4, 7.1]) + [
      seen(:rounded(4.0, 1.0), 3),
      seen(:between(1.0, 6.0), 2),
      seen(:at_least(8.0), 2),
      seen(:at_most(2.0)),
    ]
    :discrete => exactly([0.0, 0.0, 0.0, 1.0, 1.0, 4.0, 4.0, 11.0])
      + [seen(:between(2.0, 6.0), 2), seen(:at_least(8.0), 2), seen(:at_most(2.0))]
  }
}
