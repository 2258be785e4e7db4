// A range's probability has to keep its digits, however narrow the range is. The searches allow
// for little rounding error, and take many times as long if there's more.
import math
import random
import ../distfit { Distribution }
import ../tests/support/helpers { agrees, ln_chance, seen, typical }
import ../tests/support/textbook { Model, model_of }
import ./likelihood { log_likelihood }

test "a finely rounded value has its density times its step" {
  distribution = each(typical.filter(each => each.family().kind() == :continuous))
  step = F64(1).ldexp(each(-24, -45))
  expected = distribution.density(3.0) * step
  expect agrees(ln_chance(distribution, :rounded(3.0, step)).exp(), expected, 1e-12)
}

test "a narrow range of huge counts has the sum of their probabilities" {
  geometric = Distribution.geometric(1e-14)
  expected = [1e14, 1e14 + 1.0, 1e14 + 2.0].sum(count => geometric.density(count))
  expect agrees(ln_chance(geometric, :between(1e14, 1e14 + 2.0)).exp(), expected, 1e-12)
}

// mpmath gives the expected number.
test "a range far out in either tail is unlikely, but not impossible" {
  expect agrees(ln_chance(:normal(0.0, 1.0), :between(100.0, 101.0)), -5005.524208694205, 1e-14)
  expect agrees(ln_chance(:normal(0.0, 1.0), :between(-101.0, -100.0)), -5005.524208694205, 1e-14)
}

test "a wide range may hold very little of a far wider distribution" {
  lognormal = Distribution.lognormal(0.0, 1e6)
  expected = lognormal.cumulative(1e9) - lognormal.cumulative(1000.0)
  expect agrees(ln_chance(lognormal, :between(1000.0, 1e9)).exp(), expected, 1e-9)
}

// Integrates the textbook's density, by Gauss's three-point rule on each of many slices.
fn slow_share(model: Model, low: F64, high: F64) -> F64 {
  (slice, offset) = ((high - low) / 400.0, F64(0.15).sqrt())
  parts = List.filled_by(400, at => {
    [(-offset, 5.0), (0.0, 8.0), (offset, 5.0)].sum(((shift, weight)) => {
      weight / 18.0 * model.chance(:exact(low + (F64(at) + 0.5 + shift) * slice))
    })
  })

  slice * math.exact_sum(parts)
}

test "a range of any width has the integral of its density, to 13 digits" (seed: u32) {
  var rng = random.new(seed)
  bases = typical + [Distribution.gamma(0.3, 2.0), :weibull(0.5, 3.0), :lognormal(1.0, 2.0)]
  for base in bases.filter(each => each.family().kind() == :continuous) {
    is_cut = base.family().support == :any_number and rng.below(2) == 0
    distribution: Distribution = if is_cut {
      :cut_off(base, base.quantile(rng.float()))
    } else {
      base
    }

    tail = F64(1e-6).pow(rng.float())
    low = distribution.quantile([tail, 1.0 - tail][rng.below(2)])
    widest = if base.family().support == :any_number { 1.0 } else { low / 2.0 }
    high = low + widest * F64(1e-12).pow(rng.float().powi(3))

    expected = slow_share(model_of(distribution), low, high).ln()
    expect log_likelihood(distribution, [seen(:bin(low, high))]).is_near(expected, 1e-13)
  }
}

test "a range of any number of counts has the sum of their probabilities" (seed: u32) {
  var rng = random.new(seed)
  mean = F64(1e7).pow(rng.float())
  dispersion = [0.0, 1.0, 5.0 * F64(1e-7).pow(rng.float())][rng.below(3)]
  distribution = Distribution.moved(:negative_binomial(mean, dispersion), F64(rng.below(40)))
  low = distribution.quantile(rng.float())
  width = Int(F64(3000).pow(rng.float()).ceil())

  // Each count's own probability has an error that grows with the square root of the mean.
  var error = 1e-13 + 2e-15 * min(mean, 1.0 / dispersion).sqrt()

  // A large Poisson's wide range comes from Temme's expansion, which is smooth but has 11 digits.
  if dispersion == 0.0 and mean > 9500.0 and F64(width) > mean.sqrt() / 10.0 { error = 1e-11 }

  expected = math.exact_sum(List.filled_by(width, at => distribution.density(low + F64(at)))).ln()
  expect log_likelihood(distribution, [seen(:bin(low, low + F64(width)))]).is_near(expected, error)
}
