// Finds a family's most likely parameters, or why it has none.
import ./distribution { Distribution }
import ./observation { Span }
import ./search { maximize, noise_at }
import ./surface { Coordinate, Summit, Surface }

pub type NoEstimate = no_maximum | beyond_precision

pub data Estimate { distribution: Distribution, summit: Summit }

// With more rounding error than this in a log-likelihood, it would show in the scores and
// intervals.
const max_noise = 0.1

// The family has to be able to produce each of the sample's spans.
pub fn estimate(surface: Surface) -> Estimate fails NoEstimate {
  claim if succeeds { result.distribution.family() == surface.family }

  if slides_away(surface) or shrinks_to_a_point(surface) { fail :no_maximum }
  if has_inexact_counts(surface) { fail :beyond_precision }

  summit = climb(surface)
  if spreads_without_end(surface, summit) { fail :no_maximum }
  if not summit.is_settled or surface.is_at_float_limit(summit.place) { fail :beyond_precision }
  if noise_at(summit.height, surface.noise()) > max_noise { fail :beyond_precision }

  distribution =
    surface.distribution_at(summit.place) else panic("a settled peak has a finite height")
  Estimate { distribution, summit }
}

// Searches along one coordinate, and for each value that it tries, along the other.
fn climb(surface: Surface) -> Summit {
  outer: Coordinate = if surface.family.parameter_count == 1 { :position } else { :spread }
  var best = Summit { place: surface.start(), height: -F64.infinity(), is_settled: false }
  peak = maximize(surface.search(outer, best.place.get(outer)), at => {
    summit = surface.highest_with(outer, at, near: best.place)
    if summit.height > best.height { best = summit }
    summit.height
  })

  summit = surface.highest_with(outer, peak.at, near: best.place)
  if surface.family == :negative_binomial {
    // Unless some dispersion really helps, this repeats the Poisson's own search. The two then tie
    // exactly, and rounding can't decide whether they're within the margin.
    poisson = surface.highest_with(:spread, 0.0, near: surface.start())
    if poisson.height >= summit.height - min(10.0 * surface.noise(), max_noise) { return poisson }
  }

  Summit { ..summit, is_settled: summit.is_settled and peak.is_settled }
}

fn has_floor(span: Span, surface: Surface) -> Bool {
  span.low > if surface.family.support == :any_number { -F64.infinity() } else { 0.0 }
}

fn has_ceiling(span: Span) -> Bool { span.high < F64.infinity() }

// If nothing holds the values up, or nothing holds them down, moving further that way always fits
// better.
fn slides_away(surface: Surface) -> Bool {
  spans = surface.sample.spans
  not spans.any(span => has_floor(span, surface)) or not spans.any(has_ceiling)
}

// If the values could all be the same, a narrower curve always fits better.
fn shrinks_to_a_point(surface: Surface) -> Bool {
  surface.family.kind() == :continuous
    and surface.family.parameter_count == 2
    and surface.sample.has_common_point()
}

// If each value is only known to be below or above some limit, an endlessly wide curve can explain
// them as a coin toss between very small and very large. A real peak has to beat that.
fn spreads_without_end(surface: Surface, summit: Summit) -> Bool {
  if surface.family.parameter_count == 1 { return false }

  var small = 0.0, large = 0.0
  for span in surface.sample.spans {
    match (has_floor(span, surface), has_ceiling(span)) {
      (true, true) => return false
      (false, true) => small += span.count
      (true, false) => large += span.count
      (false, false) => {}
    }
  }

  coin_toss = -small * (large / small).log1p() - large * (small / large).log1p()
  summit.height <= coin_toss + 100.0 * surface.noise()
}

// From 2^53 up, a float can't tell a count from the next one.
fn has_inexact_counts(surface: Surface) -> Bool {
  surface.family.kind() == :discrete
    and surface.sample.spans.any(
      span => (if has_ceiling(span) { span.high } else { span.low }) >= F64(1 << 53)
    )
}
