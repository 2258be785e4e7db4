// Each family's textbook formulas, to judge the package by. It shares no arithmetic with the
// package, and has to stay that way. It's slow, and only accurate for everyday numbers.
import math { tau }
import ../../distfit { Distribution, Family, Kind, Observation, Value }

// A family and its parameters, in the README's order. One that can't be negative is kept as its
// logarithm, and a probability as the logarithm of its odds, so that any numbers will do.
pub data Model { family: Family, numbers: [F64; 2], minimum: F64? = none }

pub fn model_of(distribution: Distribution) -> Model {
  family = distribution.family()
  var numbers = [0.0, 0.0]
  for at, (_, value) in distribution.parameters() { numbers[at] = number_for(family, at, value) }
  Model { family, numbers, minimum: distribution.minimum() }
}

pub fn number_for(family: Family, at: Int, parameter: F64) -> F64 {
  match family {
    :normal | :logistic | :gumbel | :lognormal if at == 0 => parameter
    :geometric => (parameter / (1.0 - parameter)).ln()
    else => parameter.ln()
  }
}

pub fn Model.changed(self, at: Int, number: F64) -> Model {
  var numbers = @numbers
  numbers[at] = number
  Model { ..self, numbers }
}

pub fn Model.log_likelihood(self, observations: [Observation]) -> F64 {
  observations.sum(each => if each.count == 0 {
    0.0
  } else {
    F64(each.count) * @chance(each.value).ln()
  })
}

// Returns the numbers that a value stands for, from the first up to but not including the second.
// A continuous family's exact value has the same two.
pub fn ends_of(value: Value, kind: Kind) -> (F64, F64) {
  past = if kind == :discrete { 1.0 } else { 0.0 }
  match value {
    :exact(x) => (x, x + past)
    :rounded(given, step) => {
      ticks = (given / step + 0.5).floor()
      is_on_tick = kind == :continuous and (given / step - ticks).abs().round_to(12) <= 0.01
      x = if is_on_tick { ticks * step } else { given }
      (x - step / 2.0, x + step / 2.0)
    }
    :between(low, high) => (low, if past > 0.0 { high.floor() + past } else { high })
    :bin(low, high) => (low, high)
    :at_least(x) => (x, F64.infinity())
    :at_most(x) => ends_of(:between(-F64.infinity(), x), kind)
  }
}

// Returns a value's probability, or for an exact one of a continuous family, its density.
pub fn Model.chance(self, value: Value) -> F64 {
  is_discrete = @family.kind() == :discrete
  match value {
    :exact(x) => if is_discrete { @chance(:between(x, x)) } else { @density(x) }
    :between(low, high) if is_discrete => @share(low, high.floor() + 1.0)
    :between(low, high) => if low == high { @density(low) } else { @share(low, high) }
    :bin(low, high) => @share(low, high)
    :rounded(_, _) => {
      (low, high) = ends_of(value, @family.kind())
      @share(low, high)
    }
    :at_least(x) => @share(x, F64.infinity())
    :at_most(x) => @chance(:between(-F64.infinity(), x))
  }
}

// Returns the probability of a value that's at least `low` and below `high`.
pub fn Model.share(self, low: F64, high: F64) -> F64 {
  if @minimum is some(minimum) {
    base = Model { ..self, minimum: none }
    if not @is_cut_off() { return base.share(low - minimum, high - minimum) }
    if @is_far_normal(minimum) {
      return @far_normal_above(minimum, max(low, minimum))
        - @far_normal_above(minimum, max(high, minimum))
    }

    return base.share(max(low, minimum), max(high, minimum)) / base.kept(minimum)
  }

  if @family.kind() == :discrete { return @share_of_counts(low, high) }

  (start, end) = (@sides(low), @sides(high))
  if end.0 < 0.5 { end.0 - start.0 } else { start.1 - end.1 }
}

fn Model.is_cut_off(self) -> Bool { @family is :normal | :logistic | :gumbel }

// Returns the share that a cut leaves, or NaN if that's too near underflow to divide by.
fn Model.kept(self, minimum: F64) -> F64 {
  share = @share(minimum, F64.infinity())
  if share > 1e-100 { share } else { F64.nan() }
}

// A normal's tail underflows long before it has turned into an exponential.
fn Model.is_far_normal(self, minimum: F64) -> Bool {
  @family == :normal and minimum - @numbers[0] > 12.0 * @numbers[1].exp()
}

// The density divided by the tail, from Abramowitz and Stegun's series 26.2.12.
fn Model.far_normal_hazard(self, x: F64) -> F64 {
  z = (x - @numbers[0]) / @numbers[1].exp()
  var term = 1.0, series = 0.0
  for n in 0..20 {
    series += term
    term *= -F64(2 * n + 1) / (z * z)
  }

  z / series / @numbers[1].exp()
}

fn Model.far_normal_above(self, minimum: F64, x: F64) -> F64 {
  [a, b] = @numbers
  (-(x - minimum) * ((x + minimum) / 2.0 - a) / (2.0 * b).exp()).exp() * @far_normal_hazard(minimum)
    / @far_normal_hazard(x)
}

fn Model.density(self, x: F64) -> F64 {
  if @minimum is some(minimum) {
    base = Model { ..self, minimum: none }
    if not @is_cut_off() { return base.density(x - minimum) }
    if x < minimum { return 0.0 }
    if @is_far_normal(minimum) { return @far_normal_above(minimum, x) * @far_normal_hazard(x) }
    return base.density(x) / base.kept(minimum)
  }

  [a, b] = @numbers
  match @family {
    :normal => (-0.5 * ((x - a) / b.exp()).powi(2) - b).exp() / F64(tau).sqrt()
    :logistic => 0.25 / b.exp() / (0.5 * (x - a) / b.exp()).cosh().powi(2)
    :gumbel => (-(x - a) / b.exp() - (-(x - a) / b.exp()).exp() - b).exp()
    :exponential => if x < 0.0 { 0.0 } else { (-x / a.exp() - a).exp() }
    _ if x <= 0.0 => 0.0
    :lognormal => (-0.5 * ((x.ln() - a) / b.exp()).powi(2) - b).exp() / F64(tau).sqrt() / x
    :loglogistic => 0.25 * a.exp() / x / (0.5 * a.exp() * (x.ln() - b)).cosh().powi(2)
    :weibull => (a + a.exp() * (x.ln() - b) - (a.exp() * (x.ln() - b)).exp()).exp() / x
    :gamma => gamma_front(a.exp(), x.ln() - b) / x
    else => panic("a discrete family has no density")
  }
}

// Returns the probabilities below x and above it.
fn Model.sides(self, x: F64) -> (F64, F64) {
  if x.abs() == F64.infinity() {
    return if x < 0.0 { (0.0, 1.0) } else { (1.0, 0.0) }
  }

  [a, b] = @numbers
  match @family {
    :normal => normal_sides((x - a) / b.exp())
    :logistic => logistic_sides((x - a) / b.exp())
    :gumbel => {
      (above, below) = exponential_sides((-(x - a) / b.exp()).exp())
      (below, above)
    }
    _ if x <= 0.0 => (0.0, 1.0)
    :lognormal => normal_sides((x.ln() - a) / b.exp())
    :loglogistic => logistic_sides(a.exp() * (x.ln() - b))
    :weibull => exponential_sides((a.exp() * (x.ln() - b)).exp())
    :gamma => gamma_sides(a.exp(), x.ln() - b)
    :exponential => exponential_sides(x / a.exp())
    else => panic("a discrete family's probabilities are added up")
  }
}

fn normal_sides(z: F64) -> (F64, F64) {
  (0.5 * (-z / F64(2).sqrt()).erfc(), 0.5 * (z / F64(2).sqrt()).erfc())
}

fn logistic_sides(z: F64) -> (F64, F64) { (1.0 / (1.0 + (-z).exp()), 1.0 / (1.0 + z.exp())) }

fn exponential_sides(y: F64) -> (F64, F64) { (-(-y).expm1(), (-y).exp()) }

// Returns y^shape e^-y / gamma(shape). A large shape needs Stirling's formula to keep its digits.
fn gamma_front(shape: F64, ln_y: F64) -> F64 {
  if shape < 1e4 { return (shape * ln_y - ln_y.exp() - shape.ln_gamma()).exp() }
  t = ln_y - shape.ln()
  (shape / tau).sqrt() * (shape * (t - t.expm1()) - 1.0 / (12.0 * shape)).exp()
}

// Abramowitz and Stegun's series 6.5.29, or for the upper tail, their continued fraction 6.5.31.
fn gamma_sides(shape: F64, ln_y: F64) -> (F64, F64) {
  y = ln_y.exp()
  if y == F64.infinity() { return (1.0, 0.0) }

  front = gamma_front(shape, ln_y)
  if y > shape + 3.0 + 3.0 * shape.sqrt() {
    var fraction = y
    for n in reverse 1..60 { fraction = y + (F64(n) - shape) / (1.0 + F64(n) / fraction) }
    return (1.0 - front / fraction, front / fraction)
  }

  var term = front / shape, below = 0.0, n = 0.0
  while term > below * 1e-17 {
    below += term
    n += 1.0
    term *= y / (shape + n)
  }

  (below, 1.0 - below)
}

// Adds up the probabilities one count at a time. An endless range has what the lower counts leave,
// unless that's too little to subtract accurately.
fn Model.share_of_counts(self, low: F64, high: F64) -> F64 {
  var mass = @mass_of_zero(), count = 0.0, below = 0.0, inside = 0.0
  while count < min(high, low + 1000.0) or count < high < F64.infinity() {
    if count >= low and high == F64.infinity() and below < 0.99999 { break }
    if count < low { below += mass } else { inside += mass }
    mass *= @ratio_to_next(count)
    count += 1.0
  }

  if high == F64.infinity() and below < 0.99999 { 1.0 - below } else { inside }
}

fn Model.mass_of_zero(self) -> F64 {
  (a, b) = (@numbers[0].exp(), @numbers[1].exp())
  match @family {
    :geometric => a / (1.0 + a)
    :negative_binomial if b > 1e-100 => (-ln_one_plus_exp(@numbers[0] + @numbers[1]) / b).exp()
    else => (-a).exp()
  }
}

fn ln_one_plus_exp(x: F64) -> F64 { max(x, 0.0) + (-x.abs()).exp().log1p() }

fn Model.ratio_to_next(self, count: F64) -> F64 {
  (a, b) = (@numbers[0].exp(), @numbers[1].exp())
  match @family {
    :geometric => 1.0 / (1.0 + a)
    :negative_binomial => (1.0 + count * b) / (1.0 / a + b) / (count + 1.0)
    else => a / (count + 1.0)
  }
}
