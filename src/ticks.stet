// Rounds a number to a multiple of a step, which is a whole number times the step, as floats
// multiply them.
import ./family { Kind }
import ./numbers { Finite, Positive }
import ./slack

// A half goes up, and so does a number that would otherwise go below the minimum. But a multiple
// that's only below it by rounding gives the minimum itself. Returns x if the step is too fine to
// change it, or floats can't hold the multiple.
pub fn nearest_multiple(
  x: F64,
  step: Positive,
  minimum: Finite? = none,
  kind: Kind = :continuous,
) -> F64 {
  proved require if minimum is some(lowest) { not (x < lowest) }

  claim if minimum is some(lowest) { not (result < lowest) }
  claim not identical(result, -0.0)
  claim identical(result, x) or any whole: F64 {
    whole == whole.floor()
      and (result == whole * step
        or (result == minimum
          and whole * step < result
          and result - whole * step <= slack.of_number(result, kind)))
  }

  if not (x.abs() + step > x.abs()) { return x }

  var count = nearest_count(x, step)
  while minimum is some(lowest) and -F64.infinity() < count * step < lowest {
    invariant count == count.floor()

    if lowest - count * step <= slack.of_number(lowest, kind) { return lowest }
    count = whole_after(count)
  }

  rounded = if (count * step).is_finite() { count * step } else { x }
  if rounded == 0.0 { 0.0 } else { rounded }
}

// Returns the multiple that's within a hundredth of a step of x, or else x itself.
pub fn snapped(x: F64, step: F64) -> F64 {
  claim identical(result, x) or any whole: F64 { whole == whole.floor() and result == whole * step }

  // The number that was passed is one that the multiple stands for.
  claim identical(result, x) or result - step / 2.0 <= x < result + step / 2.0

  // The step may be too fine for x, or the multiple too large for a float.
  multiple = (x / step).round() * step
  if not (multiple - step / 2.0 <= x < multiple + step / 2.0) { return x }

  // 0.33 and 0.67 are just a hundredth of a step from their thirds, so rounding mustn't decide.
  distance = (x - multiple).abs() - min(slack.of_number(x, :continuous), most_slack(step))
  if 100.0 * distance <= step { multiple } else { x }
}

// A number that's huge beside its step has more slack than a hundredth of that step. This limit
// keeps the slack from widening the hundredth by any amount that matters.
fn most_slack(step: F64) -> F64 { step / 1e6 }

fn nearest_count(x: F64, step: Positive) -> F64 {
  // The quotient is rounded, so it finds a multiple beside x, but not always the nearer one.
  guess = (x / step).round()
  (fewer, more) = if guess * step <= x {
    (guess, whole_after(guess))
  } else {
    (-whole_after(-guess), guess)
  }

  if is_nearer_below(x, step, fewer * step, more * step) { fewer } else { more }
}

// Past 2^53, the next whole number that floats have is more than 1 away.
fn whole_after(count: F64) -> F64 { count.nextafter(F64.infinity()).ceil() }

// A multiple that has overflowed is still only a step from the other one.
fn is_nearer_below(x: F64, step: Positive, below: F64, above: F64) -> Bool {
  if not above.is_finite() { return x - below < step / 2.0 }
  if not below.is_finite() { return above - x > step / 2.0 }
  x - below < above - x
}
