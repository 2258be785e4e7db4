// Reads the observed side of a fit's plots.
import ../../distfit { Plots }

// A value, and the share of the data that's plotted at it.
pub type Point = (F64, F64)

pub fn cumulative(plots: Plots) -> List<Point> {
  plots.cumulative.map(point => (point.value, point.observed))
}

pub fn quantiles(plots: Plots) -> List<Point> {
  plots.quantiles.map(point => (point.observed, point.share))
}

// A range's end may be rounded, and the shares are found by iteration.
pub fn expect_points(actual: [Point], expected: [Point]) {
  expect actual.map(point => point.0.round_to(9)) == expected.map(point => point.0.round_to(9))
  for at, (_, share) in actual { expect share.is_near(expected[at].1, 1e-6) }
}
