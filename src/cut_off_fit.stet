// Fits a normal, a logistic or a Gumbel that's cut off at a known minimum.
//
// As its position falls, such a curve comes as near as you like to any exponential. So its
// likelihood doesn't fall away on all sides, as the plain search expects. It levels off toward the
// most likely exponential, which is called its limit here, and it can have a second peak.
import ./climb { Summit, highest_along, summit_at }
import ./estimate { Estimate, NoEstimate, check_precision, rule_out }
import ./intervals { IntervalEnd, Parameter }
import ./numbers { Share }
import ./search { Plateau, maximize, maximize_among, maximize_beside }
import ./surface { Coordinate, Place, Surface }
import ./tolerance { max_noise }

// The most likely exponential. `spread` is the logarithm of its mean, which is the spread of a
// logistic or a Gumbel that has turned into it.
data Limit { spread: F64, log_likelihood: F64 }

// The family has to be able to produce each of the sample's spans.
pub fn most_likely(surface: Surface, confidence: Share) -> (Estimate, List<Parameter>)
    fails NoEstimate {
  require surface.is_cut_off()

  claim if succeeds { result.0.distribution.family() == surface.family }
  claim if succeeds { result.0.distribution.minimum() == surface.minimum }

  rule_out(surface)
  limit = limit_of(surface)
  summit = find_summit(surface, limit)
  check_precision(surface, summit)

  // A real peak has to beat the limit.
  least_gain = min(tolerance.for_limit(surface.noise()), max_noise)
  if summit.log_likelihood <= limit.log_likelihood + least_gain { fail :no_maximum }

  base = surface.base_at(summit.place) else panic("a settled peak has a finite log-likelihood")
  found = Estimate { distribution: base.starting_at(surface.minimum), summit }
  z = intervals.z_for(confidence)
  parameters = intervals.parameters_between(surface, found, (coordinate, direction) => {
    interval_end(surface, limit, summit, coordinate, z, direction)
  })

  (found, parameters)
}

fn limit_of(surface: Surface) -> Limit {
  exponential = Surface.new(:exponential, surface.sample, surface.minimum)
  summit = highest_along(exponential, :position, exponential.start())
  Limit { spread: summit.place.position, log_likelihood: summit.log_likelihood }
}

// Searches along the spread, and for each one that it tries, along the position.
fn find_summit(surface: Surface, limit: Limit) -> Summit {
  search = surface.search(:spread, surface.start().spread)
  peak = if surface.family == :normal {
    // A normal levels off once it's wider than the limit. Its gap from the limit goes as
    // 1 / sd², so each half unit of spread takes it e times nearer.
    plateau = Plateau { knee: limit.spread, unit: 0.5 }
    maximize_beside(plateau, search, spread => best_position(surface, spread).log_likelihood)
  } else {
    stops = spreads_near_limit(limit)
    maximize_among(stops, search, spread => best_position(surface, spread).log_likelihood)
  }

  summit = best_position(surface, peak.at)
  Summit { ..summit, is_settled: summit.is_settled and peak.is_settled }
}

// For a logistic or a Gumbel, the limit can be a peak of its own, close beside a higher one that's
// narrower. These stops are only an eighth apart so that one falls between the two. It takes 16 to
// run from one step past the limit, which brackets it, down to a sixth of its scale.
fn spreads_near_limit(limit: Limit) -> List<F64> {
  List.filled_by(16, at => limit.spread + F64(1 - at) / 8.0)
}

// As its position falls, a logistic or a Gumbel soon levels off into an exponential. A normal
// doesn't, but a wide one has to fall by the square of its width to keep its mean.
fn best_position(surface: Surface, spread: F64) -> Summit {
  (minimum, scale) = (surface.family.bottom(surface.minimum), spread.exp())
  peak = if surface.family == :normal {
    fall = scale * (scale / max(surface.center - minimum, surface.width))
    search = surface.search(:position, surface.center - fall, least_step: max(scale, fall) / 100.0)
    maximize(search, position => surface.log_likelihood(Place { position, spread }))
  } else {
    search = surface.search(:position, surface.center, least_step: scale / 100.0)
    plateau = Plateau { knee: minimum, unit: -scale }
    maximize_beside(plateau, search, position => surface.log_likelihood(Place { position, spread }))
  }

  summit_at(peak, Place { position: peak.at, spread })
}

fn best_spread(surface: Surface, position: F64, near: Place) -> Summit {
  (stops, search) = (spreads_around(near.spread), surface.search(:spread, near.spread))
  peak = maximize_among(stops, search, spread => surface.log_likelihood(Place { position, spread }))
  summit_at(peak, Place { position, spread: peak.at })
}

// With its position held, a curve can have two peaks: a narrow one that loses little to the cut,
// and a wide one that may be far away. So these stops are a quarter apart on either side of the
// start, and ever further apart beyond. It takes 28 to run from a curve that's about 7,000 times
// narrower to one that's 3e10 times wider.
fn spreads_around(start: F64) -> List<F64> {
  List.filled_by(28, at => start + ((F64(at) - 11.5) / 4.0).sinh())
}

fn interval_end(
  surface: Surface,
  limit: Limit,
  top: Summit,
  coordinate: Coordinate,
  z: F64,
  direction: F64,
) -> IntervalEnd {
  // An interval takes in the limit if that's within the drop, even across a dip.
  var start = top.place.get(coordinate)
  at_limit = limit.place_on(surface).get(coordinate)
  if top.log_likelihood - limit.log_likelihood <= z * z / 2.0
      and (at_limit - start) * direction > 0.0 {
    if not at_limit.is_finite() { return IntervalEnd { at: at_limit, is_open: true } }
    start = at_limit
  }

  intervals.walk_to_end(surface, top, coordinate, z, direction, start, (at, near) => {
    match coordinate {
      :position => best_spread(surface, at, near)
      :spread => best_position(surface, at)
    }
  })
}

// Every curve has to fall without end to reach the limit, and a normal has to widen without end
// too.
fn Limit.place_on(self, surface: Surface) -> Place {
  spread = if surface.family == :normal { F64.infinity() } else { @spread }
  Place { position: -F64.infinity(), spread }
}
