// Intervals for a fit whose minimum was estimated.
//
// Each minimum that's within the drop uses up some of it, and what's left gives another parameter
// an interval with that minimum fixed. The parameter's own interval takes in all of those.
import ./estimate { Estimate }
import ./intervals { IntervalEnd, Parameter, find_end }
import ./minimum_estimate { Profile }
import ./numbers { Finite, Share }
import ./search { Search, Stop, find_crossing, peaks_among }
import ./surface { Coordinate }

// The fits that are within z² / 2 of the best, which has this minimum and log-likelihood.
data Region { minimum: Finite, log_likelihood: F64, z: F64 }

pub fn parameters_of(edit profile: Profile, found: Estimate, confidence: Share) -> List<Parameter> {
  minimum = found.distribution.minimum() else panic("it was fitted with a minimum")
  region = Region {
    minimum,
    log_likelihood: profile.trial(minimum).summit.log_likelihood,
    z: intervals.z_for(confidence),
  }

  stops = region.stops(edit profile)
  coordinates = profile.surface(minimum).coordinates()

  var parameters = List<Parameter>()
  for at, (name, estimate) in found.distribution.parameters() {
    a = region.farthest(edit profile, stops, coordinates[at], direction: -1.0)
    b = region.farthest(edit profile, stops, coordinates[at], direction: 1.0)

    // The estimate is in the region too, and can differ from its own trial in the last digits.
    (low, high) = (min(min(a, b), estimate), max(max(a, b), estimate))
    parameters.push(Parameter { name, estimate, low, high })
  }

  (low, high) = (stops[0], stops[stops.size - 1])
  parameters.push(Parameter {
    name: "minimum",
    estimate: minimum,
    low,
    high: if high == profile.ceiling.highest() { profile.ceiling.value } else { high },
  })

  parameters
}

// Returns twice the drop in log-likelihood that this minimum costs.
fn Region.spent(self, edit profile: Profile, minimum: Finite) -> F64 {
  2.0 * max(@log_likelihood - profile.trial(minimum).summit.log_likelihood, 0.0)
}

fn Region.has(self, edit profile: Profile, minimum: Finite) -> Bool {
  @spent(edit profile, minimum).sqrt() <= @z
}

// Lists the region's lowest and highest minimums, and the profile's stops between them.
fn Region.stops(self, edit profile: Profile) -> List<F64> {
  all = profile.trials_at_stops().map(trial => F64(trial.minimum))
  is_inside = all.map(minimum => @has(edit profile, minimum))
  first = is_inside.find(true) else panic("the estimate is a stop")
  last = is_inside.find_last_where(is_so => is_so) else panic("the estimate is a stop")

  var stops = copy all[first..last + 1]
  if first > 0 {
    stops.insert(0, @border(edit profile, all[first], all[first - 1]))
  }

  if last + 1 < all.size { stops.push(@border(edit profile, all[last], all[last + 1])) }
  stops.dedup()
  stops
}

// Returns the region's last minimum on the way from one to the other.
fn Region.border(self, edit profile: Profile, inside: F64, outside: F64) -> F64 {
  if profile.is_whole() {
    var near = Int(inside), far = Int(outside)
    while (far - near).abs() > 1 {
      decreases (far - near).abs()

      middle = near + (far - near) / 2
      if @has(edit profile, F64(middle)) { near = middle } else { far = middle }
    }

    return F64(near)
  }

  // This aims just inside. But a drop can be so steep that it's crossed between two floats.
  (low, high, noise) = (min(inside, outside), max(inside, outside), 1e-7 * @z)
  search = Search { start: inside, step: high - low, low, high, noise }
  goal = @z - noise
  crossing = find_crossing(search, @spent(edit profile, inside).sqrt() - @z, outside, minimum => {
    @spent(edit profile, minimum).sqrt() - goal
  })

  found = crossing else panic("the far end is past the crossing")
  if @has(edit profile, found) { found } else { found.nextafter(inside) }
}

// Returns one end of the interval of the parameter that a coordinate stands for.
fn Region.farthest(
  self,
  edit profile: Profile,
  stops: [F64],
  coordinate: Coordinate,
  direction: F64,
) -> F64 {
  own = @end_with(edit profile, @minimum, coordinate, direction)
  if own.is_open {
    return own.value(profile.surface(@minimum), coordinate, direction)
  }

  // An end has to be placed to within a small part of its distance from the estimate.
  start = profile.trial(@minimum).summit.place.get(coordinate)
  reach = (own.at - start).abs() + profile.surface(@minimum).search(coordinate, start).step
  tries = stops.map(at => Stop { at, noise: reach * (1e-6 + profile.trial(at).noise) })
  peaks = peaks_among(tries, profile.is_whole(), minimum => {
    if not @has(edit profile, minimum) { return -F64.infinity() }
    direction * @end_with(edit profile, minimum, coordinate, direction).at
  })

  best = peaks.max_by(peak => peak.value) else panic("some stop is the highest")
  var end = @end_with(edit profile, best.at, coordinate, direction)

  // An end that's still moving when the minimum runs out of floats wasn't stopped by the data.
  if profile.ceiling.is_open and best.at == profile.ceiling.highest() { end.is_open = true }
  end.value(profile.surface(@minimum), coordinate, direction)
}

// Finds an end with the minimum fixed, as a place on the estimate's own surface.
fn Region.end_with(
  self,
  edit profile: Profile,
  minimum: Finite,
  coordinate: Coordinate,
  direction: F64,
) -> IntervalEnd {
  left = max(@z * @z - @spent(edit profile, minimum), 0.0).sqrt()
  summit = profile.trial(minimum).summit
  surface = profile.surface(minimum)
  end = find_end(surface, summit, coordinate, left, direction)
  if surface.family != :negative_binomial or coordinate != :spread { return end }

  // This is the one coordinate whose meaning depends on the surface.
  own = profile.surface(@minimum)
  spread = own.spread_for_dispersion(surface.parameter(:spread, end.at))
  IntervalEnd { ..end, at: min(spread, own.search(:spread, spread).high) }
}
