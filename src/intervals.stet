// Confidence intervals by profile likelihood. A value is inside a parameter's interval if, with the
// other parameter free, it fits nearly as well as the estimate does. Unlike a standard error, that
// follows a lopsided likelihood, and never leaves the values that the parameter can have.
import ./climb { Summit, highest_with }
import ./estimate { Estimate }
import ./numbers { Share }
import ./search { Search, find_crossing }
import ./special { normal_quantile }
import ./surface { Coordinate, Place, Surface }
import ./tolerance

// If the data sets no limit on one side, that end is as far as the parameter can go, such as 0 or
// infinity.
pub data Parameter { name: Text, estimate: F64, low: F64, high: F64 }

pub fn parameters_of(surface: Surface, found: Estimate, confidence: Share) -> List<Parameter> {
  z = z_for(confidence)
  parameters_between(surface, found, (coordinate, direction) => {
    find_end(surface, found.summit, coordinate, z, direction)
  })
}

// Gives each parameter the two ends that `end_of` finds for its coordinate, in the directions -1
// and 1.
pub fn parameters_between(
  surface: Surface,
  found: Estimate,
  end_of: fn(Coordinate, F64) -> IntervalEnd,
) -> List<Parameter> {
  coordinates = surface.coordinates()
  var parameters = List<Parameter>()
  for at, (name, estimate) in found.distribution.parameters() {
    // A parameter may fall as its coordinate rises.
    along = coordinates[at]
    a = end_of(along, -1.0).value(surface, along, -1.0)
    b = end_of(along, 1.0).value(surface, along, 1.0)
    parameters.push(Parameter { name, estimate, low: min(a, b), high: max(a, b) })
  }

  parameters
}

pub fn z_for(confidence: Share) -> F64 { -normal_quantile((1.0 - confidence) / 2.0) }

// Where the search along a coordinate stopped. It's open if the data isn't what stopped it.
pub data IntervalEnd { at: F64, is_open: Bool }

// Returns the parameter's value at an end that's in this direction.
pub fn IntervalEnd.value(self, surface: Surface, coordinate: Coordinate, direction: F64) -> F64 {
  if not @is_open { return surface.parameter(coordinate, @at) }

  stops_at_zero = direction < 0.0 and surface.search(coordinate, @at).low == 0.0
  surface.parameter(coordinate, if stops_at_zero { 0.0 } else { direction * F64.infinity() })
}

// Finds where the best log-likelihood has dropped by z² / 2.
pub fn find_end(
  surface: Surface,
  top: Summit,
  coordinate: Coordinate,
  z: F64,
  direction: F64,
) -> IntervalEnd {
  walk_to_end(surface, top, coordinate, z, direction, top.place.get(coordinate), (at, near) => {
    highest_with(surface, coordinate, at, near)
  })
}

// Walks to that end from a start that's inside the interval. `highest_at` returns the highest place
// that has one value of the coordinate, searching from a place nearby.
pub fn walk_to_end(
  surface: Surface,
  top: Summit,
  coordinate: Coordinate,
  z: F64,
  direction: F64,
  start: F64,
  highest_at: fn(F64, Place) -> Summit,
) -> IntervalEnd {
  base = surface.search(coordinate, start)
  search = Search { ..base, noise: tolerance.for_interval_end(base.noise) }
  limit = if direction < 0.0 { search.low } else { search.high }

  // The square root of the drop is nearly a straight line, so its crossing takes few tries to find.
  var near = top.place
  crossing = find_crossing(search, -z, limit, at => {
    summit = highest_at(at, near)
    beyond = (2.0 * max(top.log_likelihood - summit.log_likelihood, 0.0)).sqrt() - z

    // The surface can be flat at a float's limit, and a search from there wouldn't find its way
    // back.
    if beyond < (if surface.is_at_float_limit(summit.place) { 0.0 } else { 1.0 }) {
      near = summit.place
    }

    beyond
  })

  at = crossing else return IntervalEnd { at: limit, is_open: true }

  // If the other parameter has run out of floats, that's what made the drop, and not the data.
  IntervalEnd { at, is_open: surface.is_at_float_limit(highest_at(at, near).place) }
}
