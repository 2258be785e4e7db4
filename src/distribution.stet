// A family together with values for its parameters.
import ./counting { Counting }
import ./cut_off { CutOff }
import ./draws { rounded_in_order }
import ./family { Family }
import ./formula { Form, Formula }
import ./numbers { Finite, NonNegative, Positive, Share }
import ./special { Tails }
import ./standard { Axis, Curve, Placed }

pub type Distribution =
  | normal(mean: Finite, sd: Positive)
  | logistic(location: Finite, scale: Positive)
  // This is the Gumbel distribution of maxima, whose long tail is on the right.
  | gumbel(location: Finite, scale: Positive)
  // These are the mean and standard deviation of the values' natural logarithms.
  | lognormal(log_mean: Finite, log_sd: Positive)
  | loglogistic(shape: Positive, scale: Positive)
  | weibull(shape: Positive, scale: Positive)
  | gamma(shape: Positive, scale: Positive)
  | exponential(mean: Positive)
  | poisson(mean: Positive)
  // This counts the failures before the first success, so it starts at 0.
  | geometric(probability: Share)
  // Its variance is mean + dispersion × mean², so with a dispersion of 0 it's the Poisson.
  | negative_binomial(mean: Positive, dispersion: NonNegative)
  // This adds the minimum to each of the base's values. For a discrete base, it has to be a whole
  // number from 0 up.
  | moved(base: Movable, minimum: Finite)
  // This takes away all that's below the minimum, and scales the rest up to a total of 1.
  | cut_off(base: Unbounded, minimum: Finite)

// A distribution that starts at 0.
pub type Movable = Distribution
  where it is not :normal(_, _) | :logistic(_, _) | :gumbel(_, _)
    and it is not :moved(_, _) | :cut_off(_, _)

// A distribution that has no lowest value.
pub type Unbounded = Distribution where it is :normal(_, _) | :logistic(_, _) | :gumbel(_, _)

pub fn Distribution.family(self) -> Family {
  claim result.name == match self {
    :moved(base, _) => base.name
    :cut_off(base, _) => base.name
    else => @name
  }

  match self {
    :normal(_, _) => :normal
    :logistic(_, _) => :logistic
    :gumbel(_, _) => :gumbel
    :lognormal(_, _) => :lognormal
    :loglogistic(_, _) => :loglogistic
    :weibull(_, _) => :weibull
    :gamma(_, _) => :gamma
    :exponential(_) => :exponential
    :poisson(_) => :poisson
    :geometric(_) => :geometric
    :negative_binomial(_, _) => :negative_binomial
    :moved(base, _) => base.family()
    :cut_off(base, _) => base.family()
  }
}

// Moves or cuts off a distribution that has no minimum yet, as its family calls for.
internal fn Distribution.starting_at(take self, minimum: Finite?) -> Distribution {
  start = minimum else return self
  if @family().support == :any_number { :cut_off(self, start) } else { :moved(self, start) }
}

// Returns none unless the distribution was given a minimum.
pub fn Distribution.minimum(self) -> Finite? {
  if self is :moved(_, minimum) | :cut_off(_, minimum) { minimum } else { none }
}

// Lists the names and values of the family's own parameters, in the order that its case has them.
// A minimum isn't one of those.
pub fn Distribution.parameters(self) -> List<(Text, F64)> {
  claim result.size == @family().parameter_count

  match self {
    :normal(mean, sd) => [("mean", mean), ("sd", sd)]
    :logistic(location, scale) | :gumbel(location, scale) => [
      ("location", location),
      ("scale", scale),
    ]
    :lognormal(log_mean, log_sd) => [("log_mean", log_mean), ("log_sd", log_sd)]
    :loglogistic(shape, scale) | :weibull(shape, scale) | :gamma(shape, scale) => [
      ("shape", shape),
      ("scale", scale),
    ]
    :exponential(mean) | :poisson(mean) => [("mean", mean)]
    :geometric(probability) => [("probability", probability)]
    :negative_binomial(mean, dispersion) => [("mean", mean), ("dispersion", dispersion)]
    :moved(base, _) => base.parameters()
    :cut_off(base, _) => base.parameters()
  }
}

// Returns the density at x, or for a discrete family, the probability of x.
pub fn Distribution.density(self, x: Finite) -> F64 {
  require @has_usable_minimum()

  claim if @minimum() is some(minimum) and x < minimum { result == 0.0 }

  if @starts_above(x) { return 0.0 }
  if @family().kind() == :discrete and x != x.floor() { return 0.0 }
  formula_of(self).ln_density(x).exp()
}

// Returns the probability of a value that's at most x.
pub fn Distribution.cumulative(self, x: Finite) -> F64 {
  require @has_usable_minimum()

  claim if @minimum() is some(minimum) and x < minimum { result == 0.0 }

  if @starts_above(x) { return 0.0 }
  end: F64 = if @family().kind() == :discrete { x.floor() + 1.0 } else { x }
  formula_of(self).tails(end).ln_below.exp()
}

fn Distribution.has_usable_minimum(self) -> Bool {
  minimum = @minimum() else return true
  @family().kind().can_start_at(minimum)
}

fn Distribution.starts_above(self, x: F64) -> Bool { @minimum() is some(minimum) and x < minimum }

// Returns the smallest value that has at least this share of the distribution at or below it.
pub fn Distribution.quantile(self, share: Share) -> F64 {
  require @has_usable_minimum()

  claim if @minimum() is some(minimum) { not (result < minimum) }

  formula = formula_of(self)
  if self is :moved(base, minimum) {
    // The sum may round to the minimum itself, which not every family can produce.
    is_above = base.family().support == :above_zero
    lowest = if is_above { minimum.nextafter(F64.infinity()) } else { minimum }
    return max(minimum + base.quantile(share), lowest)
  }

  lowest = @minimum() else 0.0
  match formula.form {
    :placed(placed) => placed.quantile(share)
    :gamma(_, _) | :cut_off(_) => first_above(lowest, x => has_below(formula.tails(x), share))
    // Differing from `cumulative` in a last digit would put the answer off by a whole count.
    :counting(_) => first_above(lowest, x => @cumulative(x) >= share).floor()
  }
}

// Returns the multiple of `step` that's nearest to the quantile, where a half goes up. If floats
// can't hold that multiple, or the step is too fine to change the quantile, it isn't rounded.
// A multiple that's below the distribution's minimum gives way to the next one, or to a
// continuous distribution's minimum itself if they differ only by rounding. A larger share
// never gives a smaller answer.
pub fn Distribution.rounded_quantile(self, share: Share, step: Positive) -> F64 {
  require @can_step_by(step), "A discrete distribution's step has to be a whole number."

  claim if @minimum() is some(minimum) { not (result < minimum) }
  claim not identical(result, -0.0)

  rounded_in_order(self, share, step, :within_minimum)
}

// The same, as it would be recorded: the nearest multiple, even if that's below the minimum.
pub fn Distribution.recorded_quantile(self, share: Share, step: Positive) -> F64 {
  require @can_step_by(step), "A discrete distribution's step has to be a whole number."

  claim not identical(result, -0.0)

  rounded_in_order(self, share, step, :as_recorded)
}

fn Distribution.can_step_by(self, step: Positive) -> Bool {
  @family().kind() == :continuous or step == step.floor()
}

pub fn formula_of(distribution: Distribution) -> Formula {
  origin = if distribution is :moved(_, minimum) { minimum } else { 0.0 }
  Formula { form: form_of(distribution), origin }
}

fn form_of(distribution: Distribution) -> Form {
  match distribution {
    :normal(mean, sd) => placed(:normal, :linear, mean, sd)
    :logistic(location, scale) => placed(:logistic, :linear, location, scale)
    :gumbel(location, scale) => placed(:largest_extreme, :linear, location, scale)
    :lognormal(log_mean, log_sd) => placed(:normal, :logarithmic, log_mean, log_sd)
    :loglogistic(shape, scale) => placed(:logistic, :logarithmic, scale.ln(), 1.0 / shape)
    :weibull(shape, scale) if shape == 1.0 => :gamma(1.0, scale)
    :weibull(shape, scale) => placed(:smallest_extreme, :logarithmic, scale.ln(), 1.0 / shape)
    :gamma(shape, scale) => :gamma(shape, shape * scale)
    :exponential(mean) => :gamma(1.0, mean)
    :poisson(mean) => :counting(Counting { mean, dispersion: 0.0 })
    :geometric(chance) => :counting(Counting { mean: (1.0 - chance) / chance, dispersion: 1.0 })
    :negative_binomial(mean, dispersion) => :counting(Counting { mean, dispersion })
    :moved(base, _) => form_of(base)
    :cut_off(base, minimum) => {
      :placed(whole) = form_of(base) else panic("each unbounded family is a placed curve")
      :cut_off(CutOff.new(whole, minimum))
    }
  }
}

fn placed(curve: Curve, axis: Axis, location: F64, scale: F64) -> Form {
  :placed(Placed { curve, axis, location, scale })
}

// This compares the smaller tail, which is the more accurate.
fn has_below(tails: Tails, share: Share) -> Bool {
  if share <= 0.5 { tails.ln_below >= share.ln() } else { tails.ln_above <= (-share).log1p() }
}

// Finds where a test turns from false to true, by halving the floats from `low` to infinity.
fn first_above(low: Finite, has_passed: fn(F64) -> Bool) -> F64 {
  claim not (result < low)

  var before = low.ordered_bits(), after = F64.infinity().ordered_bits()
  while after - before > 1 {
    invariant low.ordered_bits() <= before < after
    decreases after - before

    middle = before + (after - before) / 2
    if has_passed(F64.from_ordered_bits(middle)) { after = middle } else { before = middle }
  }

  F64.from_ordered_bits(after)
}
