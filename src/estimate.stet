// Finds a family's most likely parameters, or why it has none. A family that's cut off at a
// minimum has a search of its own, in cut_off_fit.stet.
import ./climb { Summit, climb }
import ./distribution { Distribution }
import ./family { Family }
import ./numbers { Positive }
import ./search { noise_at }
import ./span { Span }
import ./surface { Surface }
import ./tolerance { max_noise }

pub type NoEstimate = no_maximum | beyond_precision

pub data Estimate { distribution: Distribution, summit: Summit }

// The family has to be able to produce each of the sample's spans.
pub fn estimate(surface: Surface) -> Estimate fails NoEstimate {
  require not surface.is_cut_off()

  claim if succeeds { result.distribution.family() == surface.family }
  claim if succeeds { result.distribution.minimum() == surface.minimum }

  rule_out(surface)
  var summit = climb(surface)
  var distribution = surface.base_at(summit.place)

  // Unless its second parameter really helps, a family repeats the fit of a simpler one that it
  // includes. The two then tie exactly, and rounding can't decide whether they're within the
  // margin.
  simpler = surface.family.special_cases().filter_map(family => special_case(surface, family))
  if simpler.max_by(each => each.summit.log_likelihood) is some(best)
      and best.summit.log_likelihood >= summit.log_likelihood - tolerance.for_tie(surface.noise()) {
    summit = best.summit
    distribution = best.distribution
  }

  if spreads_without_end(surface, summit) { fail :no_maximum }
  check_precision(surface, summit)

  base = distribution else panic("a settled peak has a finite log-likelihood")
  Estimate { distribution: base.starting_at(surface.minimum), summit }
}

// Fails if it's plain without any search that there's no estimate.
pub fn rule_out(surface: Surface) fails NoEstimate {
  if slides_away(surface) or shrinks_to_a_point(surface) { fail :no_maximum }
  if has_inexact_counts(surface) { fail :beyond_precision }
}

// Fails if floats are too coarse to place this summit, or to compare it with another family's.
pub fn check_precision(surface: Surface, summit: Summit) fails NoEstimate {
  if not summit.is_settled or surface.is_at_float_limit(summit.place) { fail :beyond_precision }
  if noise_at(summit.log_likelihood, surface.noise()) > max_noise { fail :beyond_precision }
}

// Fits a simpler family, and returns the same distribution as a member of the surface's own,
// without its minimum.
fn special_case(surface: Surface, family: Family) -> Estimate? {
  simpler = Surface.new(family, surface.sample, surface.minimum)
  summit = climb(simpler)
  (distribution, spread) = match (surface.family, try simpler.base_at(summit.place)) {
    (:weibull, :exponential(mean)) => (Distribution.weibull(1.0, mean), 0.0)
    (:gamma, :exponential(mean)) => (Distribution.gamma(1.0, mean), 0.0)
    (:negative_binomial, :poisson(mean)) => (Distribution.negative_binomial(mean, 0.0), 0.0)
    (:negative_binomial, :geometric(chance)) => {
      mean = try Positive.of((1.0 - chance) / chance)
      (Distribution.negative_binomial(mean, 1.0), surface.spread_for_dispersion(1.0))
    }
    else => panic("each special case is listed here")
  }

  Estimate { distribution, summit: Summit { ..summit, place: summit.place.moved(:spread, spread) } }
}

fn is_bounded_below(span: Span, surface: Surface) -> Bool {
  span.low > surface.family.bottom(surface.minimum)
}

fn is_bounded_above(span: Span) -> Bool { span.high < F64.infinity() }

// If nothing holds the values up, or nothing holds them down, moving further that way always fits
// better.
fn slides_away(surface: Surface) -> Bool {
  spans = surface.sample.spans
  not spans.any(span => is_bounded_below(span, surface)) or not spans.any(is_bounded_above)
}

// If the values could all be the same, a narrower curve always fits better.
fn shrinks_to_a_point(surface: Surface) -> Bool {
  surface.family.kind() == :continuous
    and surface.family.parameter_count == 2
    and surface.sample.has_common_point()
}

// If each value is only known to be below or above some limit, an endlessly wide curve can explain
// them as a coin toss between very small and very large. A real peak has to beat that.
pub fn spreads_without_end(surface: Surface, summit: Summit) -> Bool {
  if surface.family.parameter_count == 1 { return false }

  var small = 0.0, large = 0.0
  for span in surface.sample.spans {
    match (is_bounded_below(span, surface), is_bounded_above(span)) {
      (true, true) => return false
      (false, true) => small += span.count
      (true, false) => large += span.count
      (false, false) => {}
    }
  }

  coin_toss = -small * (large / small).log1p() - large * (small / large).log1p()
  summit.log_likelihood <= coin_toss + tolerance.for_limit(surface.noise())
}

// From 2^53 up, a float can't tell a count from the next one.
fn has_inexact_counts(surface: Surface) -> Bool {
  surface.family.kind() == :discrete
    and surface.sample.spans.any(
      span => (if is_bounded_above(span) { span.high } else { span.low }) >= F64(1 << 53)
    )
}
