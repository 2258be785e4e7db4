// Durations that are end times less start times, so that equal ones differ in their last digits.
import ../distfit { Family, Kind, Observation, Options, Report, exact }
import ./samples { few_points }

fn estimated(observations: [Observation], candidates: [Family]) -> Report {
  distfit.fit(observations, candidates, Options { ..few_points, minimum: :estimated })
}

fn durations(first: F64, second: F64) -> List<Observation> {
  exact([first, second, 3.3, 3.4, 3.5, 3.6, 3.7, 3.8, 3.9, 4.0, 4.2, 4.5])
}

test "a clock's last digit doesn't pick the winner" {
  (first, second) = each((11.2 - 8.1, 12.3 - 9.2), (3.0999999, 3.1000001))
  report = estimated(durations(first, second), Kind.continuous.families())
  best = report.ranking[0]
  expect best.family == :exponential and best.score.round_to(3) == 15.539
  expect best.parameters.map(each => each.estimate.round_to(3)) == [0.595, 3.08]

  gamma = report.ranking.first_where(each => each.family == :gamma) else panic("it has a peak")
  expect gamma.parameters[0].estimate.round_to(3) == 1.075 and gamma.score.round_to(2) == 17.5
}

test "values that are close, but really differ, still set the ceiling" {
  close = estimated(durations(3.1, 3.10001), [:exponential]).ranking[0]
  expect close.parameters[1].estimate.round_to(6) == 3.099999

  late =
    estimated(exact([31.0, 32.0, 34.0, 37.0, 41.0].map(x => x + 1e9)), [:exponential]).ranking[0]
  expect late.parameters[1].estimate == 1_000_000_030.9 and late.score.round_to(3) == 28.11
}
