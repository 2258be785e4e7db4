// How a report is printed.
import ../distfit { Options, Value }
import ../tests/support/helpers { high_counts, seen }

test "a discrete minimum and its worst stretch print as whole numbers" {
  expect "{distfit.fit(high_counts, [:poisson], Options { minimum: :estimated })}" == """
    30 observations, ranked by AIC
    1. poisson: 138.06
       mean 5 (2.66 to 8.24)
       minimum 14 (11 to 16)
       fits worst from 20 to 24: 6 observed, 11.1 expected
    """
}

test "a single value has a bar and a worst stretch with no width" {
  report = distfit.fit(distfit.exact([5.0]), [:exponential, :gamma], Options { criterion: :bic })
  expect report.ranking[0].plots.histogram
    == [Stretch { low: 5.0, high: 5.0, observed: 1.0, expected: 0.0 }]
  expect "{report}" == """
    1 observation, ranked by BIC
    1. exponential: 5.22
       mean 5 (1.14 to 87.6)
       fits worst at 5: 1 observed, 0 expected
    gamma is excluded: the data doesn't single out its most likely parameters
    """
}

test "a report says when there are too few observations for AICc" {
  report = distfit.fit(distfit.exact([5.0]), [:exponential, :gamma], Options { criterion: :aicc })
  expect "{report}" == """
    1 observation, ranked by AICc
    exponential is excluded: there are too few observations for the criterion
    gamma is excluded: there are too few observations for the criterion
    """
}

test "a reason words each form of range that a family can't produce" {
  (value, words) = each(
    (Value.rounded(-2.0, 1.0), "-2 to the nearest 1"),
    (Value.between(-2.0, -1.0), "between -2 and -1"),
    (Value.bin(-1.0, 0.0), "from -1 to under 0"),
    (Value.at_most(0.0), "at most 0"),
  )

  report = distfit.fit(distfit.exact([1.0, 2.0]) + [seen(value)], [:gamma])
  expect "{report.excluded[0].reason}" == "it can't produce the observation at index 2, {words}"
}
