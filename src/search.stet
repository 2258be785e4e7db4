// Searches along one number. They're for log-likelihoods, which mostly have a single peak, and they
// judge how close they are by the function's value, so they work at any scale.

// Where to search. `step` is a guess at the peak's width, and `noise` is the rounding error in a
// value that's near 0.
pub data Search { start: F64, step: F64, low: F64, high: F64, noise: F64 }

// Returns the rounding error in a value, which grows with its size.
pub fn noise_at(value: F64, near_zero: F64) -> F64 {
  if value.is_finite() { near_zero + 4.0 * F64.epsilon() * value.abs() } else { near_zero }
}

// It isn't settled if floats are too coarse to find the top, or the function overflows beside it.
pub data Peak { at: F64, value: F64, is_settled: Bool }

pub data Probe { at: F64, value: F64 }

// The highest point that's been found, and a point on each side. At a limit, that's the same point.
data Bracket { left: Probe, best: Probe, right: Probe }

// A difference in log-likelihood that's too small to matter, but much larger than rounding error.
const negligible = 1e-3

// Returns the highest point of a function between two limits.
pub fn maximize(search: Search, f: fn(F64) -> F64) -> Peak {
  bracket = tighten(surround(search, f), search.noise, false, f)
  best = bracket.best
  is_settled =
    best.value.is_finite() and bracket.headroom() <= negligible + noise_at(best.value, search.noise)
  Peak { at: best.at, value: best.value, is_settled }
}

// Past `knee`, a function levels off: each `unit` further takes it e times nearer to its last
// value. The unit is negative if that's toward lower numbers.
pub data Plateau { knee: F64, unit: F64 }

// A stride that lands on a plateau can't tell where the peak was. So this squeezes all of it into
// one unit, where it's a slope that ends at a limit.
pub fn maximize_beside(plateau: Plateau, search: Search, f: fn(F64) -> F64) -> Peak {
  Plateau { knee, unit } = plateau
  (start, far_limit) = if unit > 0.0 {
    (min(search.start, knee), search.low)
  } else {
    (max(search.start, knee), search.high)
  }

  squeezed = Search {
    start: 0.0,
    step: search.step / unit.abs(),
    low: max((far_limit - start) / unit, F64.min_value()),
    high: (knee - start) / unit + 1.0,
    noise: search.noise,
  }

  peak = maximize(squeezed, units => f(plateau.stretched(start, units)))
  at = plateau.stretched(start, peak.at)
  Peak { at, value: peak.value, is_settled: peak.is_settled and search.low <= at <= search.high }
}

// Returns the place that's this many squeezed units from the start.
fn Plateau.stretched(self, start: F64, units: F64) -> F64 {
  left = ((@knee - start) / @unit + 1.0) - units
  if left >= 1.0 { start + units * @unit } else { @knee - @unit * max(left, F64.epsilon()).ln() }
}

// A place to try, and the rounding error in the values near it.
pub data Stop { at: F64, noise: F64 }

// Searches a function that may have several peaks. It tries the stops, which are in order, and
// closes in on each that's higher than those beside it. Returns those peaks, in order too. With
// `is_whole`, it only tries whole numbers.
pub fn peaks_among(stops: [Stop], is_whole: Bool, f: fn(F64) -> F64) -> List<Probe> {
  probes = stops.map(stop => probe(stop.at, f))
  var peaks = List<Probe>()
  for at, best in probes {
    if at > 0 and probes[at - 1].value >= best.value { continue }
    if bracket_around(probes, at, stops[at].noise) is some(bracket) {
      peaks.push(tighten(bracket, stops[at].noise, is_whole, f).best)
    }
  }

  peaks
}

// Returns none unless this probe is a peak. Two probes may be so close that the slope between them
// is only noise, so the bracket reaches past ties, and a tie at either end takes the probe's place.
fn bracket_around(probes: [Probe], at: Int, noise: F64) -> Bracket? {
  value = probes[at].value
  first = probes[..at].find_last_where(each => each.value < value - noise) else 0
  last =
    at + (probes[at..].find_where(each => each.value < value - noise) else (probes.size - 1 - at))
  if probes[first..last + 1].any(each => each.value > value) { return none }

  (left, right) = (probes[first], probes[last])
  best = [left, right].first_where(end => end.value >= value - noise) else probes[at]
  Bracket { left, best, right }
}

// Searches from the highest peak that's beside the start or one of the stops.
pub fn maximize_among(take stops: List<F64>, search: Search, f: fn(F64) -> F64) -> Peak {
  stops.push(search.start)
  stops.sort()
  peaks = peaks_among(stops.map(at => Stop { at, noise: search.noise }), false, f)
  best = peaks.max_by(peak => peak.value) else panic("some stop is the highest")
  maximize(Search { ..search, start: best.at }, f)
}

// Where the arithmetic breaks down, the point counts as worse than any other.
fn probe(at: F64, f: fn(F64) -> F64) -> Probe {
  value = f(at)
  Probe { at, value: if value.is_finite() { value } else { -F64.infinity() } }
}

// Walks outward until each side is clearly lower than the best point, or has reached its limit.
fn surround(search: Search, f: fn(F64) -> F64) -> Bracket {
  var best = probe(search.start.clamp(search.low, search.high), f)
  var left = best, right = best, left_steps = 0, right_steps = 0
  for _ in 0..2 * max_strides {
    margin = negligible + noise_at(best.value, search.noise)
    is_left_open = left.value >= best.value - margin and left.at > search.low
    is_right_open = right.value >= best.value - margin and right.at < search.high
    if is_right_open and (right_steps <= left_steps or not is_left_open) {
      right = probe(min(right.at + stride(search.step, right_steps), search.high), f)
      right_steps += 1
      if right.value > best.value + margin { left = best }
      if right.value > best.value { best = right }
    } else if is_left_open {
      left = probe(max(left.at - stride(search.step, left_steps), search.low), f)
      left_steps += 1
      if left.value > best.value + margin { right = best }
      if left.value > best.value { best = left }
    } else {
      break
    }
  }

  // An end that's as high as the best point is a limit. It takes that point's place, since the two
  // may be so close that the slope between them is only noise.
  if left.value >= best.value - search.noise { best = left }
  if right.value >= best.value - search.noise { best = right }
  Bracket { left, best, right }
}

// Strides grow ever faster, so that this many of them cross all the floats from any first step.
const max_strides = 100

fn stride(first: F64, taken: Int) -> F64 { first.ldexp(taken + taken * taken / 4) }

// Brent's method: it tries the top of a parabola through the three best points, and cuts the
// bracket's wider side by the golden ratio whenever that's doing badly.
fn tighten(start: Bracket, least_noise: F64, is_whole: Bool, f: fn(F64) -> F64) -> Bracket {
  var bracket = start
  var (second, third) = higher_first(start.left, start.right)
  var last_move = F64.infinity(), earlier_move = F64.infinity()

  // This leaves room for golden cuts alone to undo the longest stride, and reach a float's last
  // digit.
  for _ in 0..300 {
    best = bracket.best
    noise = noise_at(best.value, least_noise)
    if not best.value.is_finite() { break }

    // A whole number may well tie with a limit, with the peak between them.
    if bracket.headroom() <= noise and not (is_whole and bracket.is_at_limit()) { break }

    var at = parabola_guess(bracket, second, third, noise)
    if is_whole { at = at.round() }
    if not (bracket.is_untried(at) and (at - best.at).abs() < earlier_move / 2.0) {
      at = best.at * 0.618 + bracket.farther_end() * 0.382
      if is_whole { at = at.round() }
    }

    if not bracket.is_untried(at) { break }
    (earlier_move, last_move) = (last_move, (at - best.at).abs())

    // Noise alone mustn't pull the answer off a limit.
    next = probe(at, f)
    if next.value > best.value + (if bracket.is_at_limit() { noise } else { 0.0 }) {
      if at < best.at { bracket.right = best } else { bracket.left = best }
      (bracket.best, second, third) = (next, best, second)
    } else {
      if at < best.at { bracket.left = next } else { bracket.right = next }
      if next.value > third.value { (second, third) = higher_first(second, next) }
    }
  }

  bracket
}

fn higher_first(a: Probe, b: Probe) -> (Probe, Probe) {
  if a.value >= b.value { (a, b) } else { (b, a) }
}

// Returns NaN if the three points don't make a parabola with a top.
fn parabola_guess(bracket: Bracket, second: Probe, third: Probe, noise: F64) -> F64 {
  // Distances are in units of the one to `second`, so that squaring them can't overflow.
  best = bracket.best
  unit = second.at - best.at
  third_at = (third.at - best.at) / unit
  second_slope = second.value - best.value
  curvature = (second_slope - (third.value - best.value) / third_at) / (third_at - 1.0)
  if not (0.0 < curvature < F64.infinity()) { return F64.nan() }

  // A move that's lost in the noise would show nothing, so a slightly longer one closes the
  // bracket.
  move = (0.5 + second_slope / (2.0 * curvature)) * unit
  shortest = (noise / curvature).sqrt() / 2.0 * unit.abs()
  best.at
    + if move.abs() < shortest { shortest.copysign(bracket.farther_end() - best.at) } else { move }
}

fn Bracket.is_at_limit(self) -> Bool { @best.at == @left.at or @best.at == @right.at }

fn Bracket.is_untried(self, at: F64) -> Bool { @left.at < at < @right.at and at != @best.at }

fn Bracket.farther_end(self) -> F64 {
  if @best.at - @left.at > @right.at - @best.at { @left.at } else { @right.at }
}

// Returns how much higher than the best point a concave function could be inside the bracket.
fn Bracket.headroom(self) -> F64 {
  (left_drop, right_drop) = (@best.value - @left.value, @best.value - @right.value)
  if @is_at_limit() { return max(left_drop, right_drop) }

  ratio = (@right.at - @best.at) / (@best.at - @left.at)
  max(left_drop * ratio, right_drop / ratio)
}

// Returns where an increasing function of the distance from `search.start` reaches 0, on the way to
// `limit`. Returns none if it never does. `first` is its value at the start.
pub fn find_crossing(search: Search, first: F64, limit: F64, f: fn(F64) -> F64) -> F64? {
  var inside = Probe { at: search.start, value: first }
  for taken in 0..max_strides {
    if inside.at == limit { break }

    length = stride(search.step, taken)
    at = if limit > inside.at {
      min(inside.at + length, limit)
    } else {
      max(inside.at - length, limit)
    }

    next = Probe { at, value: f(at) }
    if next.value >= 0.0 { return close_in(inside, next, search.noise, f) }
    inside = next
  }

  none
}

// The Illinois method: it tries where a straight line would cross, and halves the weight of an end
// that has been kept twice. Where that's no help, it cuts the gap in two.
fn close_in(below: Probe, above: Probe, noise: F64, f: fn(F64) -> F64) -> F64 {
  var kept = below, latest = above
  for attempt in 0..300 {
    if latest.value.abs() <= noise { break }

    (low, high) = (min(kept.at, latest.at), max(kept.at, latest.at))
    var at = kept.at + (latest.at - kept.at) * (kept.value / (kept.value - latest.value))
    if not (low < at < high) or (attempt >= 8 and attempt % 2 == 0) { at = low / 2.0 + high / 2.0 }
    if not (low < at < high) { break }

    next = Probe { at, value: f(at) }
    if (next.value < 0.0) == (latest.value < 0.0) { kept.value /= 2.0 } else { kept = copy latest }
    latest = next
  }

  latest.at
}
