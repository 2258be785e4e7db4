// How a report is printed.
import ../distfit { Options, Value }
import ../tests/support/helpers { high_counts, jobs, seen }
import ../tests/support/samples { shifted }

test "a report prints its ranking, its exclusions and each family's worst stretch" {
  values = distfit.exact([0.0, 4.0, 4.0, 4.0, 5.0, 5.0, 7.0, 11.0])
  report = distfit.fit(values, [:exponential, :gamma, :normal, :logistic], Options { margin: 0.5 })
  expect "{report}" == """
    8 observations, ranked by AIC
    1. logistic: 43.43
       location 4.82 (2.79 to 6.96)
       scale 1.544 (0.886 to 3.04)
       fits worst from 4 to 5: 5 observed, 1.3 expected
    2. exponential: 43.75, 0.32 behind, indistinguishable from the best (margin 0.5)
       mean 5 (2.69 to 10.94)
       fits worst above 0 and below 4: 0 observed, 4.4 expected
    3. normal: 43.82, 0.39 behind, indistinguishable from the best (margin 0.5)
       mean 5 (2.71 to 7.29)
       sd 2.92 (1.91 to 5.23)
       fits worst from 4 to 5: 5 observed, 1.1 expected
    gamma is excluded: it can't produce the observation at index 0, exactly 0
    """
}

test "a report states a known minimum, and marks the families that are cut off" {
  expect "{distfit.fit(jobs, [:normal, :exponential], Options { minimum: :known(30.0) })}" == """
    5 observations, ranked by AIC, with a known minimum of 30
    1. exponential: 28.09
       mean 5 (2.33 to 13.94)
       fits worst from 31 to 41: 5 observed, 3.5 expected
    2. normal (cut off): 29.46, 1.36 behind, indistinguishable from the best (margin 2)
       mean 31.32 (-Infinity to 38.12)
       sd 5.62 (2.38 to Infinity)
       fits worst above 32 and below 37: 1 observed, 2.5 expected
    """
}

test "a report prints enough of a minimum to place it among the values" {
  values = shifted(jobs, 1e6)
  report = distfit.fit(values, [:exponential], Options { minimum: :estimated })
  expect "{report}".lines()[3] == "   minimum 1000030.9 (1000028.9797 to 1000030.9)"
}

test "a discrete minimum and its worst stretch print as whole numbers" {
  expect "{distfit.fit(high_counts, [:poisson], Options { minimum: :estimated })}" == """
    30 observations, ranked by AIC
    1. poisson: 138.06
       mean 5 (2.66 to 8.24)
       minimum 14 (11 to 16)
       fits worst from 20 to 24: 6 observed, 11.1 expected
    """
}

test "a single value has a bar and a worst stretch with no width" {
  report = distfit.fit(distfit.exact([5.0]), [:exponential, :gamma], Options { criterion: :bic })
  expect report.ranking[0].plots.histogram
    == [Stretch { low: 5.0, high: 5.0, observed: 1.0, expected: 0.0 }]
  expect "{report}" == """
    1 observation, ranked by BIC
    1. exponential: 5.22
       mean 5 (1.14 to 87.6)
       fits worst at 5: 1 observed, 0 expected
    gamma is excluded: the data doesn't single out its most likely parameters
    """
}

test "a report says when there are too few observations for AICc" {
  report = distfit.fit(distfit.exact([5.0]), [:exponential, :gamma], Options { criterion: :aicc })
  expect "{report}" == """
    1 observation, ranked by AICc
    exponential is excluded: there are too few observations for the criterion
    gamma is excluded: there are too few observations for the criterion
    """
}

test "a reason words each form of range that a family can't produce" {
  (value, words) = each(
    (Value.rounded(-2.0, 1.0), "-2 to the nearest 1"),
    (Value.between(-2.0, -1.0), "between -2 and -1"),
    (Value.bin(-1.0, 0.0), "from -1 to under 0"),
    (Value.at_most(0.0), "at most 0"),
  )

  report = distfit.fit(distfit.exact([1.0, 2.0]) + [seen(value)], [:gamma])
  expect "{report.excluded[0].reason}" == "it can't produce the observation at index 2, {words}"
}
