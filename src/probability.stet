// The probability of a range.
//
// That's the difference of the tails at its two ends, but close tails share most of their digits.
// Their difference would have far more rounding error than the searches allow for, and they'd spend
// their time chasing it. So a range takes the first of these routes that applies:
// 1. A single count has its own probability.
// 2. A range is narrow if the density changes little across it. `Form.ln_narrow` decides that, and
//    works from the density to nearly every digit, without finding either tail.
// 3. Any other range may still have close tails, as a wide one does under a far wider curve.
//    `integrate` then works from the density, if that's flat or the tails have no digits left.
// 4. Otherwise the tails are subtracted.
//
// A cut-off curve's lower tail is itself a range, which starts at the minimum. So before routes 3
// and 4 see it, `CutOff.tails` has made a choice like theirs, by `tails_near_minimum`.
import ./formula { Formula }
import ./special { ln_complement, ln_sum, ln_zero }

// Returns the logarithm of the probability of a value that's at least `low` and below `high`.
pub fn ln_probability(formula: Formula, low: F64, high: F64) -> F64 {
  (start, width) = (low - formula.origin, high - low)
  if formula.form is :counting(counting) and width == 1.0 { return counting.ln_mass(start) }
  formula.form.ln_narrow(start, width) else ln_wide(formula, low, high)
}

// Subtracting two tails whose logarithms are this close loses four digits.
const close_tails_gap = 1e-4

// Subtracting two that are this close leaves so few digits that even a rough integral is better.
const useless_tails_gap = 1e-12

// With less tilt than this, a density is flat enough for `integrate` to do better than close tails.
const flat_tilt = 0.01

fn ln_wide(formula: Formula, low: F64, high: F64) -> F64 {
  // The smaller pair of tails has more digits to give.
  (start, end) = (formula.tails(low), formula.tails(high))
  (outer, inner) = if end.ln_below < start.ln_above {
    (end.ln_below, start.ln_below)
  } else {
    (start.ln_above, end.ln_above)
  }

  if outer == ln_zero { return ln_zero }
  if outer - inner < close_tails_gap {
    (ln_integral, tilt) = integrate(formula, low, high)
    if tilt < flat_tilt or outer - inner < useless_tails_gap { return ln_integral }
  }

  outer + ln_complement(inner - outer)
}

// Integrates the density by Gauss's two-point rule. Returns the result's logarithm, and how much
// the density's logarithm differs between the two points.
fn integrate(formula: Formula, low: F64, high: F64) -> (F64, F64) {
  (form, start, width) = (formula.form, low - formula.origin, high - low)
  (middle, offset) = if form is :counting(_) {
    (start + (width - 1.0) / 2.0, ((width * width - 1.0) / 12.0).sqrt())
  } else {
    (start + width / 2.0, width / F64(12).sqrt())
  }

  (left, right) = (form.ln_density(middle - offset), form.ln_density(middle + offset))
  (width.ln() + ln_sum(left, right) - F64(2).ln(), (right - left).abs())
}
