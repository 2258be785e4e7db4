// Short ways to call `fit` with a minimum, and the usual options otherwise.
import ../../distfit { Family, Fit, Kind, Minimum, Observation, Options, Report }

pub fn fit_all(kind: Kind, observations: [Observation], minimum: Minimum) -> Report {
  distfit.fit(observations, kind.families(), Options { minimum })
}

// Panics if the family is excluded.
pub fn fit_one(family: Family, observations: [Observation], minimum: Minimum) -> Fit {
  distfit.fit(observations, [family], Options { minimum }).ranking[0]
}
