// Checks that a report's numbers are in range, whatever it was fitted to.
import ../../distfit { Fit, Observation, Report }
import ../../src/likelihood { log_likelihood }
import ./helpers { seen }

// A range is split by subtracting logarithms of probabilities. Those can be as low as -1e15, for a
// range that's absurdly far from a fit, and then their last digits show in its count.
fn splitting_error(fit: Fit, observations: [Observation]) -> F64 {
  observations.filter(each => each.count > 0).sum(each => {
    ln_chance = log_likelihood(fit.distribution, [seen(each.value)])
    F64(each.count) * (8.0 * F64.epsilon() * ln_chance.abs()).expm1()
  })
}

// A NaN fails each of these comparisons.
pub fn expect_sound(report: Report, observations: [Observation]) {
  size = F64(report.observation_count)
  for fit in report.ranking {
    error = size * 1e-6 + splitting_error(fit, observations)
    for parameter in fit.parameters { expect parameter.low <= parameter.estimate <= parameter.high }
    for stretch in fit.plots.histogram + [fit.worst_stretch] {
      expect stretch.low <= stretch.high
      expect 0.0 <= stretch.observed <= size + error
      expect 0.0 <= stretch.expected <= size * 1.000001
    }

    expect fit.plots.histogram.sum(bar => bar.observed).is_near(size, error)
    expect fit.plots.cumulative.all(
      point => 0.0 < point.observed <= 1.0 and 0.0 <= point.fitted <= 1.0
    )
    expect fit.plots.quantiles.all(point => not point.fitted.is_nan())
    expect fit.plots.cumulative.map(point => point.value).is_sorted()
  }

  expect not "{report}".contains("NaN")
}
