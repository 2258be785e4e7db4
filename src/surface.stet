// A family's log-likelihood for one sample, as a surface to search.
//
// Each family has the same two coordinates. `position` moves a distribution toward larger values,
// and `spread` makes it wider. Each parameter depends on just one of them, usually through a
// logarithm.
import math
import ./distribution { Distribution, formula_of }
import ./family { Family }
import ./likelihood { ln_likelihood_of }
import ./numbers { Finite, NonNegative, Positive, Share }
import ./sample { Sample }
import ./search { Search }
import ./span { Span }
import ./special { ln_zero }

pub type Coordinate = position | spread

// A family with one parameter ignores the spread.
pub data Place { position: F64, spread: F64 }

pub fn Place.get(self, coordinate: Coordinate) -> F64 {
  if coordinate == :position { @position } else { @spread }
}

pub fn Place.moved(self, coordinate: Coordinate, to: F64) -> Place {
  if coordinate == :position {
    Place { ..self, position: to }
  } else {
    Place { ..self, spread: to }
  }
}

// `center` and `width` roughly describe the values, or for a family that starts at 0, the
// logarithms of their distances from its start. The minimum is fixed.
pub type Surface {
  pub readonly family: Family,
  pub readonly sample: read Sample,
  pub readonly minimum: Finite?,
  pub readonly center: F64,
  pub readonly width: F64,
}

pub fn Surface.new(family: Family, sample: Sample, minimum: Finite? = none) -> Surface {
  bottom = family.bottom(minimum)
  typical = sample.spans.filter_map(span => (try typical_value(span, family, bottom), span.count))
  total = typical.sum(((_, count)) => count)
  center = typical.sum(((value, count)) => value * (count / total))
  width = typical.sum(((value, count)) => (value - center).abs() * (count / total))
  Surface { family, sample, minimum, center, width: if width > 0.0 { width } else { 1.0 } }
}

fn typical_value(span: Span, family: Family, bottom: F64) -> F64? {
  (low, high) = if family.support == :any_number {
    // A minimum may be far below the values, so it says nothing about where they are.
    (if span.low > bottom { span.low } else { -F64.infinity() }, span.high)
  } else {
    (max(span.low - bottom, 0.0).ln(), (span.high - bottom).ln())
  }

  match (low.is_finite(), high.is_finite()) {
    (true, true) => low / 2.0 + high / 2.0
    (true, false) => low
    (false, true) => high
    (false, false) => none
  }
}

pub fn Surface.is_cut_off(self) -> Bool { @family.support == :any_number and @minimum is not none }

// Returns the value of the parameter that a coordinate stands for.
pub fn Surface.parameter(self, coordinate: Coordinate, at: F64) -> F64 {
  match (coordinate, @family) {
    (:position, :normal | :logistic | :gumbel | :lognormal) => at
    (:position, :geometric) => 1.0 / (1.0 + at.exp())
    (:spread, :loglogistic | :weibull | :gamma) => (-at).exp()
    // The dispersion reaches 0 at a spread of 0, where it would only approach it as a logarithm.
    (:spread, :negative_binomial) => at.expm1() / @center.exp()
    else => at.exp()
  }
}

// The reverse of `parameter`, for the negative binomial's spread.
pub fn Surface.spread_for_dispersion(self, dispersion: F64) -> F64 {
  (dispersion * @center.exp()).log1p()
}

// Lists the coordinates in the order of the parameters that they stand for.
pub fn Surface.coordinates(self) -> List<Coordinate> {
  match @family {
    :exponential | :poisson | :geometric => [:position]
    :loglogistic | :weibull | :gamma => [:spread, :position]
    :normal | :logistic | :gumbel | :lognormal | :negative_binomial => [:position, :spread]
  }
}

// Returns the distribution before it's given the minimum, or none if a parameter would be too large
// or too small for a float.
pub fn Surface.base_at(self, place: Place) -> Distribution? {
  position = @parameter(:position, place.position)
  spread = @parameter(:spread, place.spread)
  match @family {
    :normal => :normal(try Finite.of(position), try Positive.of(spread))
    :logistic => :logistic(try Finite.of(position), try Positive.of(spread))
    :gumbel => :gumbel(try Finite.of(position), try Positive.of(spread))
    :lognormal => :lognormal(try Finite.of(position), try Positive.of(spread))
    :loglogistic => :loglogistic(try Positive.of(spread), try Positive.of(position))
    :weibull => :weibull(try Positive.of(spread), try Positive.of(position))
    :gamma => :gamma(try Positive.of(spread), try Positive.of(position))
    :exponential => :exponential(try Positive.of(position))
    :poisson => :poisson(try Positive.of(position))
    :geometric => :geometric(try Share.of(position))
    :negative_binomial => :negative_binomial(try Positive.of(position), try NonNegative.of(spread))
  }
}

// Where the arithmetic overflows, a place counts as lower than any other.
pub fn Surface.log_likelihood(self, place: Place) -> F64 {
  base = @base_at(place) else return ln_zero
  formula = formula_of(base.starting_at(@minimum))
  total = math.sum_of(@sample.spans, span => span.count * ln_likelihood_of(formula, span))
  if total.is_finite() { total } else { ln_zero }
}

// A rough guess at the peak.
pub fn Surface.start(self) -> Place {
  match @family {
    :gamma => Place { position: @center + 2.0 * @width.ln(), spread: 2.0 * @width.ln() }
    :negative_binomial => Place { position: @center, spread: 1.0 }
    else => Place { position: @center, spread: @width.ln() }
  }
}

// Beyond this, e to a coordinate's power, or its reciprocal, would soon overflow.
const max_exponent = 708.0

pub fn Surface.search(self, coordinate: Coordinate, start: F64, least_step: F64 = 0.0) -> Search {
  (low, high) = match (coordinate, @family) {
    (:position, :normal | :logistic | :gumbel | :lognormal) => (F64.min_value(), F64.max_value())
    // Below this, the probability would round to 1.
    (:position, :geometric) => (F64.epsilon().ln(), max_exponent)
    (:spread, :negative_binomial) => (0.0, max_exponent)
    else => (-max_exponent, max_exponent)
  }

  step = (if coordinate == :position { @width } else { 1.0 }) / @sample.size.sqrt()
  Search { start, step: max(step, least_step), low, high, noise: @noise() }
}

// Noise can stop a search just short of a limit, so a place that's very near one counts too. The
// negative binomial's spread of 0 is the one limit that's a real member of its family.
pub fn Surface.is_at_float_limit(self, place: Place) -> Bool {
  @coordinates().any(coordinate => {
    at = place.get(coordinate)
    search = @search(coordinate, at)
    [search.low, search.high].any(limit => limit != 0.0 and at.is_near(limit, 0.1))
  })
}

// About how much rounding error a log-likelihood has. Each observation adds a term of about this
// size.
pub fn Surface.noise(self) -> F64 {
  ln_magnitude = if @family.support == :any_number { 0.0 } else { @center.abs() }
  4.0 * F64.epsilon() * @sample.size * (2.0 + @width.ln().abs() + ln_magnitude)
}

// The further error in a log-likelihood where a moved curve is narrow beside its distance from its
// start.
pub fn Surface.blur(self) -> F64 {
  F64.epsilon() * @sample.size / F64(@sample.spans.size).sqrt() * (1.0 + @center.abs()) / @width
}
