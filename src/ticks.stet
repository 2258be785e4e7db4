// Rounds a number to a multiple of a step, which is a whole number times the step, as floats
// multiply them.
import ./distribution { Finite, Positive }

// A half goes up, and so does a number that would otherwise go below the minimum. Returns x itself
// if the step is too fine to change it, or floats can't hold the multiple.
pub fn nearest_multiple(x: F64, step: Positive, minimum: Finite? = none) -> F64 {
  if not (x.abs() + step > x.abs()) { return x }

  (below, above) = multiples_around(x, step)
  is_too_low = minimum is some(lowest) and below.is_finite() and below < lowest
  nearest = if is_nearer_below(x, step, below, above) and not is_too_low { below } else { above }
  if not nearest.is_finite() { x } else if nearest == 0.0 { 0.0 } else { nearest }
}

// The quotient is rounded, so it only finds one of the two, and can't tell which is nearer.
fn multiples_around(x: F64, step: Positive) -> (F64, F64) {
  count = (x / step).round()

  // Past 2^53, the next whole number that floats have is more than 1 away.
  if count * step <= x {
    (count * step, count.nextafter(F64.infinity()).ceil() * step)
  } else {
    (count.nextafter(-F64.infinity()).floor() * step, count * step)
  }
}

// A multiple that has overflowed is still only a step from the other one.
fn is_nearer_below(x: F64, step: Positive, below: F64, above: F64) -> Bool {
  if not above.is_finite() { return x - below < step / 2.0 }
  if not below.is_finite() { return above - x > step / 2.0 }
  x - below < above - x
}
