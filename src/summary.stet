// Words a report for a person to read.
import ./family { Kind }
import ./intervals { Parameter }
import ./report { Fit, Report }
import ./stretch { Stretch }

pub fn summary_of(report: Report) -> Text {
  var lines: List<Text> = [
    "{report.observation_count.with_noun("observation", "observations")}, ranked by {report.criterion.label}",
  ]
  if report.minimum is :known(minimum) { lines[0].add(", with a known minimum of {minimum}") }
  for at, fit in report.ranking {
    mark = if fit.distribution is :cut_off(_, _) { " (cut off)" } else { "" }
    lines.push("{at + 1}. {fit.family}{mark}: {fit.score.to_fixed(2)}{standing(report, at)}")
    for text in parameter_texts(fit) { lines.push("   {text}") }
    lines.push("   fits worst {stretch_text(fit.worst_stretch, fit.family.kind())}")
  }

  for each in report.excluded { lines.push("{each.family} is excluded: {each.reason}") }
  lines.join("\n")
}

fn standing(report: Report, at: Int) -> Text {
  if at == 0 { return "" }

  fit = report.ranking[at]
  behind = ", {(fit.score - report.ranking[0].score).to_fixed(2)} behind"
  if not report.indistinguishable().has(fit.family) { return behind }
  "{behind}, indistinguishable from the best (margin {report.margin})"
}

// An estimated minimum comes after the family's own parameters.
fn parameter_texts(fit: Fit) -> List<Text> {
  own = fit.family.parameter_count
  fit.parameters[..own].map(parameter_text) + fit.parameters[own..].map(minimum_text)
}

// A minimum is a place among the caller's values, and is often on an end of its interval.
fn minimum_text(minimum: Parameter) -> Text {
  Parameter { name, estimate, low, high } = minimum
  width = high - low
  "{name} {end_text(estimate, width)} ({end_text(low, width)} to {end_text(high, width)})"
}

fn parameter_text(parameter: Parameter) -> Text {
  (under, over) = (parameter.estimate - parameter.low, parameter.high - parameter.estimate)
  low = shortened(parameter.low, min(under, parameter.low.abs()))
  high = shortened(parameter.high, min(over, parameter.high.abs()))
  "{parameter.name} {shortened(parameter.estimate, min(under, over))} ({low} to {high})"
}

fn stretch_text(stretch: Stretch, kind: Kind) -> Text {
  width = stretch.high - stretch.low
  (low, high) = (end_text(stretch.low, width), end_text(stretch.high, width))
  has_ends = kind == :discrete or stretch.observed > stretch.expected
  place = match (stretch.low.is_finite(), stretch.high.is_finite()) {
    (true, true) if width == 0.0 => "at {low}"
    (true, true) => if has_ends { "from {low} to {high}" } else { "above {low} and below {high}" }
    (true, false) => if has_ends { "from {low} up" } else { "above {low}" }
    (false, true) => if has_ends { "up to {high}" } else { "below {high}" }
    (false, false) => "nowhere in particular"
  }

  "{place}: {stretch.observed.round_to(1)} observed, {stretch.expected.round_to(1)} expected"
}

// An end is one of the caller's own numbers, so a whole one is never rounded.
fn end_text(end: F64, width: F64) -> Text {
  "{if end == end.floor() { end } else { shortened(end, min(width, end.abs()) / 100.0) }}"
}

// Rounds x to the place of the third digit of `scale`, or to four digits if that gives no guidance.
fn shortened(x: F64, scale: F64) -> F64 {
  guide = if 0.0 < scale < F64.infinity() { scale } else { x.abs() / 10.0 }
  exponent = (guide.log10().floor() - 2.0).to_int(-300, 300) else return x
  digits = (x / F64.from_decimal(1, exponent)).round().to_int() else return x
  F64.from_decimal(digits, exponent)
}

expect shortened(3.14159, 0.5) == 3.142
expect shortened(1700000000.12345, 0.5) == 1700000000.123
expect shortened(3.14159, F64.infinity()) == 3.142
expect shortened(0.0, 0.0) == 0.0 and shortened(F64.infinity(), 1.0) == F64.infinity()
