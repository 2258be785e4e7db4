// The plain search of a surface, which is for every family that isn't cut off.
import ./search { Peak, maximize }
import ./surface { Coordinate, Place, Surface }

// The highest place that a search found, and whether floats were fine enough to settle on it.
pub data Summit { place: Place, log_likelihood: F64, is_settled: Bool }

// Makes a summit of the peak that a search along one coordinate found at this place.
pub fn summit_at(peak: Peak, place: Place) -> Summit {
  Summit { place, log_likelihood: peak.value, is_settled: peak.is_settled }
}

// Searches along one coordinate, and for each value that it tries, along the other.
pub fn climb(surface: Surface) -> Summit {
  outer: Coordinate = if surface.family.parameter_count == 1 { :position } else { :spread }
  var best = Summit { place: surface.start(), log_likelihood: -F64.infinity(), is_settled: false }
  peak = maximize(surface.search(outer, best.place.get(outer)), at => {
    summit = highest_with(surface, outer, at, near: best.place)
    if summit.log_likelihood > best.log_likelihood { best = summit }
    summit.log_likelihood
  })

  summit = highest_with(surface, outer, peak.at, near: best.place)
  Summit { ..summit, is_settled: summit.is_settled and peak.is_settled }
}

// Returns the highest place that has this value of one coordinate, searching from a place nearby.
pub fn highest_with(surface: Surface, fixed: Coordinate, value: F64, near: Place) -> Summit {
  if surface.family.parameter_count == 1 {
    place = near.moved(fixed, value)
    return Summit { place, log_likelihood: surface.log_likelihood(place), is_settled: true }
  }

  match fixed {
    :position => best_spread(surface, value, near)
    :spread => best_position(surface, value, near)
  }
}

// A search along the spread may try a curve that's 1e80 times too wide, and then a narrow one. So
// both the start and the step are measured in the curve's own scale. Otherwise the narrow one would
// start too far away to get back, and the wide one's steps would be lost in rounding.
fn best_position(surface: Surface, spread: F64, near: Place) -> Summit {
  (center, widening) = (surface.center, spread - near.spread)
  (position, scale) = match surface.family {
    // These two keep their means.
    :gamma => (near.position + widening, spread.exp())
    :negative_binomial => (near.position, surface.parameter(:spread, spread))
    else => (center + (near.position - center) * min(widening, 0.0).exp(), spread.exp())
  }

  highest_along(surface, :position, Place { position, spread }, least_step: scale / 100.0)
}

fn best_spread(surface: Surface, position: F64, near: Place) -> Summit {
  spread = match surface.family {
    :negative_binomial if surface.sample.spans.any(span => span.high - span.low > 1.0) =>
      return best_of_dispersions(surface, position)
    // The gamma has a narrow ridge where its mean stays the same, so its search starts on that.
    :gamma => near.spread + (position - near.position)
    else => near.spread
  }

  highest_along(surface, :spread, Place { position, spread })
}

// Wide bins can give the dispersion two peaks, so this steps up from 0, and searches from each step
// that's higher than those beside it. It stops at about 50 times the sample's size, where hardly
// one value of the sample would be above 0.
fn best_of_dispersions(surface: Surface, position: F64) -> Summit {
  steps = (2.0 * (surface.center + surface.sample.size.ln() + 4.0)).to_int_clamped(8, 200)
  places = List.filled_by(steps, at => Place { position, spread: F64(at) / 2.0 })
  values = places.map(place => surface.log_likelihood(place))
  var summits = List<Summit>()
  for at, value in values {
    if at > 0 and values[at - 1] >= value { continue }
    if at + 1 < steps and values[at + 1] > value { continue }
    summits.push(highest_along(surface, :spread, places[at]))
  }

  summits.max_by(summit => summit.log_likelihood) else panic("some step is the highest")
}

// Searches along one coordinate, and holds the other where it starts.
pub fn highest_along(
  surface: Surface,
  free: Coordinate,
  start: Place,
  least_step: F64 = 0.0,
) -> Summit {
  search = surface.search(free, start.get(free), least_step)
  peak = maximize(search, at => surface.log_likelihood(start.moved(free, at)))
  summit_at(peak, start.moved(free, peak.at))
}
