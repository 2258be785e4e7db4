fn from(start: F64, step: F64) -> Search {
  Search { start, step, low: F64.min_value(), high: F64.max_value(), noise: 1e-13 }
}

// This peaks at 0. It falls gently on the left, and so steeply on the right that it soon overflows.
fn lopsided(z: F64) -> F64 { z - z.exp() }

test "a peak is found at any scale, from a poor start and a poor step" {
  scale = each(1e-200, 1.0, 1e200)
  search = from(scale * each(-1e6, 0.0, 3.0, 5000.0), scale * each(1e-20, 1.0, 1e9))
  peak = maximize(search, x => lopsided(x / scale - 3.0))
  expect peak.is_settled and (peak.at / scale).is_near(3.0, 1e-6)
}

test "a good start takes only a few tries" {
  var tries = 0
  _ = maximize(from(0.1, 1.0), x => {
    tries += 1
    lopsided(x / 30.0) * 900.0
  })

  expect tries <= 12
}

test "a peak may be on a limit, or just inside it" {
  search = Search { ..from(each(0.0, 0.5, 7.0), 1.0), low: 0.0 }
  expect maximize(search, x => lopsided(x + 1.0)).at == 0.0
  expect maximize(search, x => lopsided(x - 0.01)).at.is_near(0.01, 1e-6)
}

test "a peak that can't be reached isn't settled" {
  expect not maximize(from(0.0, 1.0), x => if x < 5.0 { x } else { F64.nan() }).is_settled
  expect not maximize(from(0.0, 1.0), _ => -F64.infinity()).is_settled

  // This one is narrower than the gap between two floats.
  expect not maximize(from(0.0, 1.0), x => -((x - 1.0) * 1e17 - 5.0).powi(2)).is_settled
}

test "a crossing is found in either direction, even beside an overflow" {
  search = from(0.0, each(1e-9, 1.0, 1e9))
  direction = each(-1.0, 1.0)
  found = find_crossing(search, -9.0, direction * 1e300, x => x.abs().exp() - 10.0)
  expect found is some(at) and at.is_near(direction * F64(10).ln(), 1e-12)
}

expect find_crossing(from(0.0, 1.0), -2.0, F64.max_value(), x => x.tanh() - 2.0) is none

test "a stride that lands a hair from a limit doesn't hide a peak just inside it" {
  // 1 - 1/3 - 2/3 rounds to about 1e-16, where the function is the same as at the limit.
  search = Search { ..from(1.0, 1.0 / 3.0), low: 0.0 }
  expect maximize(search, x => lopsided(x - 0.1)).at.is_near(0.1, 1e-6)
}

test "a low peak is found at the edge of a plateau, and so is the lack of one" {
  plateau = Plateau { knee: 0.0, unit: each(-2.0, 0.5) }
  search = from(each(-1e3, 0.0, 1e3), each(1e-3, 1.0, 1e3))
  peak = maximize_beside(plateau, search, x => -((-x / plateau.unit).exp() - 0.001).powi(2))
  expect peak.is_settled and (-peak.at / plateau.unit).exp().is_near(0.001, 1e-6)
  expect maximize_beside(plateau, search, x => -(-x / plateau.unit).exp()).value > -1e-15
}

test "each peak is found, whether it's between two stops or on the last" {
  peaks =
    peaks_among(List.filled_by(14, at => Stop { at: F64(at), noise: 1e-13 }), false, x => x.sin())
  expect peaks.map(peak => peak.at.round_to(4)) == [1.5708, 7.854, 13.0]
}

test "the highest whole number is found" {
  (stops, top) = ([0.0, 20.0, 32.0].map(at => Stop { at, noise: 1e-13 }), F64(each(0..=96)) / 3.0)
  expect peaks_among(stops, true, x => -(x - top).cosh()).map(peak => peak.at) == [top.round()]
}

test "two stops that are a hair apart don't hide a peak beside them" {
  stops = each([1.0, 1.0 + 1e-15, 4.0][..], [-2.0, 1.0, 1.0 + 1e-15, 4.0][..])
  peaks =
    peaks_among(stops.map(at => Stop { at, noise: 1e-13 }), false, x => lopsided(x - 1.5) + 100.0)
  expect peaks.map(peak => peak.at.round_to(4)) == [1.5]
}
