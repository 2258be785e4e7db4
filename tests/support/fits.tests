// Short ways to call `fit` with a minimum, and to read a fit's numbers.
import ../../distfit { Family, Fit, Kind, Minimum, Observation, Options, Report }

pub fn fit_all(kind: Kind, observations: [Observation], minimum: Minimum) -> Report {
  distfit.fit(observations, kind.families(), Options { minimum })
}

// Panics if the family is excluded.
pub fn fit_one(family: Family, observations: [Observation], minimum: Minimum) -> Fit {
  distfit.fit(observations, [family], Options { minimum }).ranking[0]
}

// Lists the estimates and then the score, each to three places.
pub fn numbers(fit: Fit) -> List<F64> {
  fit.parameters.map(each => each.estimate.round_to(3)) + [fit.score.round_to(3)]
}

// Returns a parameter's estimate and interval, each to three places.
pub fn interval(fit: Fit, name: Str) -> (F64, F64, F64) {
  found = fit.parameters.first_where(each => each.name == name) else panic("there's no {name}")
  (found.estimate.round_to(3), found.low.round_to(3), found.high.round_to(3))
}
