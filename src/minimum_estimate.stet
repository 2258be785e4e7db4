// Estimates a minimum, by fitting the family at many of them just as if each were known.
//
// The best likelihood can have several peaks along the way. It often rises again near an exact
// value, and it has a corner wherever the minimum enters a range.
import ./ceiling { Ceiling }
import ./climb { Summit, climb }
import ./estimate { NoEstimate }
import ./family { Family }
import ./numbers { Finite }
import ./sample { Sample }
import ./search { Stop, noise_at, peaks_among }
import ./surface { Surface }
import ./tolerance

// The best fit with one minimum. A difference in log-likelihood that's within `noise` means
// nothing.
pub data Trial { minimum: Finite, summit: Summit, noise: F64 }

// The profile likelihood of the minimum, which is the best fit at each one that's been tried.
pub type Profile {
  family: Family,
  sample: Sample,
  pub readonly ceiling: Ceiling,
  // These minimums are in order, from 0 to the highest, and include each peak.
  stops: List<F64>,
  // This has each trial so far, by its minimum's bits.
  trials: Map<u64, Trial>,
}

// The family has to start at 0, and be able to produce each of the sample's spans.
pub fn Profile.new(family: Family, sample: Sample) -> Profile fails NoEstimate {
  estimate.rule_out(Surface.new(family, sample))
  ceiling = Ceiling.new(sample)

  // A minimum just under a range's top would magnify a rounding error there into a real overlap.
  tidied = if ceiling.is_open { sample.joined_at(ceiling.top) } else { copy sample }
  estimate.rule_out(Surface.new(family, tidied, ceiling.highest()))
  if shrinks_onto(ceiling, tidied) { fail :no_maximum }
  survey(family, tidied, ceiling)
}

// If every range reaches the ceiling, a narrower curve that starts nearer to it keeps the same
// share on each side, and spills less past the higher tops.
fn shrinks_onto(ceiling: Ceiling, sample: Sample) -> Bool {
  ceiling.is_open
    and sample.has_common_point()
    and sample.spans.any(span => ceiling.top < span.high < F64.infinity())
}

fn survey(family: Family, take sample: Sample, ceiling: Ceiling) -> Profile {
  var profile = Profile { family, sample, ceiling, stops: [], trials: Map() }
  profile.add_stops(approach(ceiling, profile.is_whole()))
  profile.add_corners()

  stops = profile.trials_at_stops().map(trial => Stop { at: trial.minimum, noise: trial.noise })
  peaks =
    peaks_among(stops, profile.is_whole(), minimum => profile.trial(minimum).summit.log_likelihood)
  profile.add_stops(peaks.map(peak => peak.at))
  profile
}

// What matters is the distance to the lowest top, so each step covers the same part of what's left.
fn approach(ceiling: Ceiling, is_whole: Bool) -> List<F64> {
  // This many steps come within a float of any top.
  steps = List.filled_by(80, at => ceiling.top - ceiling.top * F64(0.6).powi(at))
  steps.map(step => min(if is_whole { step.floor() } else { step }, ceiling.highest()))
}

// Adds a stop at each range's low end. Where thousands of those would take too long, it spreads a
// few dozen among them, and then fills in beside the highest stops.
fn Profile.add_corners(edit self) {
  var corners = @sample.spans.map(span => span.low).filter(low => 0.0 < low < @ceiling.highest())
  corners.dedup()
  @add_stops(corners.chunks(corners.size / 40 + 1).map(chunk => chunk[0]))

  for _ in corners {
    values = @trials_at_stops().map(trial => trial.summit.log_likelihood)
    leading = values.sorted().last_items(8)[0]
    var more = List<F64>()
    for at in 1..@stops.size {
      first = corners.partition_point(corner => corner <= @stops[at - 1])
      end = corners.partition_point(corner => corner < @stops[at])
      if first < end and max(values[at - 1], values[at]) > leading {
        more.push(corners[(first + end) / 2])
      }
    }

    if more.is_empty() { return }
    @add_stops(more)
  }
}

fn Profile.add_stops(edit self, more: [F64]) {
  @stops.extend(more)
  @stops.sort()
  @stops.dedup()
}

pub fn Profile.is_whole(self) -> Bool { @family.kind() == :discrete }

pub fn Profile.surface(self, minimum: Finite) -> Surface { Surface.new(@family, @sample, minimum) }

pub fn Profile.trial(edit self, minimum: Finite) -> Trial {
  if @trials.get(minimum.bits()) is some(done) { return done }

  surface = @surface(minimum)
  summit = climb(surface)
  noise = tolerance.for_tie(noise_at(summit.log_likelihood, surface.noise() + surface.blur()))
  trial = Trial { minimum, summit, noise }
  @trials[minimum.bits()] = trial
  trial
}

pub fn Profile.trials_at_stops(edit self) -> List<Trial> { (copy @stops).map(stop => @trial(stop)) }

// Of the minimums that tie for the best, this takes 0, or else one that a simpler family has, so
// that the two can tie exactly, or else the lowest.
fn Profile.best(edit self) -> Trial {
  var favorites: List<F64> = [0.0]
  for family in @family.special_cases() {
    var simpler = survey(family, @sample, @ceiling)
    favorites.push(simpler.best_preferring([0.0]).minimum)
  }

  @best_preferring(favorites)
}

fn Profile.best_preferring(edit self, favorites: [F64]) -> Trial {
  @add_stops(favorites)
  trials = (favorites + @stops).map(stop => @trial(stop))
  highest = trials.map(trial => trial.summit.log_likelihood).max() else panic("0 was tried")
  trials.first_where(trial => trial.summit.log_likelihood + trial.noise >= highest)
    else panic("the best ties with itself")
}

// Fails if the likelihood keeps rising toward an open ceiling, or if a minimum inside the ranges
// leaves only limits, which an endlessly wide curve explains as well.
pub fn Profile.most_likely(edit self) -> Finite fails NoEstimate {
  best = @best()
  last = @ceiling.highest()
  if estimate.spreads_without_end(@surface(last), best.summit) { fail :no_maximum }
  if not (@ceiling.is_open and 0.0 < best.minimum and best.minimum == last) { return best.minimum }

  // A bounded range that's clear of the ceiling does turn it in the end, but within the last float.
  has_peak = @sample.spans.any(span => @ceiling.top < span.low and span.high.is_finite())
  fail if has_peak { NoEstimate.beyond_precision } else { NoEstimate.no_maximum }
}
