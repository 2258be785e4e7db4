// When two numbers are the same but for rounding, as 2.6 + 0.05 and 2.7 - 0.05 are. A number's
// slack is how far rounding may have moved it.
//
// - To compare plain numbers, such as a tick and a minimum, use `of_number`.
// - If one of them is a span's end, use `of_end`, which can't swallow a narrow span.
// - To sort spans or see whether they overlap, use `without_slack` on each, and then compare
//   plainly.
import ./family { Kind }
import ./span { Span }

// This allows for a few steps of arithmetic. Counts have no rounding error.
pub fn of_number(x: F64, kind: Kind) -> F64 {
  if kind == :discrete { 0.0 } else { 8.0 * F64.epsilon() * x.abs() }
}

// It's never more than an eighth of the span's width, so an exact value has none. Nor has an end
// that's infinite, or nearly so.
pub fn of_end(span: Span, end: F64, kind: Kind) -> F64 {
  error = of_number(end, kind)
  if (end.abs() + error).is_finite() { min(error, (span.high - span.low) / 8.0) } else { 0.0 }
}

// Moves both ends inward, so that spans that were meant to touch don't overlap.
pub fn without_slack(span: Span, kind: Kind) -> Span {
  Span {
    ..span,
    low: span.low + of_end(span, span.low, kind),
    high: span.high - of_end(span, span.high, kind),
  }
}
