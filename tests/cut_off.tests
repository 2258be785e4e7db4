// Checks the families that are cut off at a minimum against the textbook's formulas.
import ../distfit { Distribution, Family, Options }
import ./support/helpers { agrees, seen, typical }
import ./support/samples { Form, above_a_gap, few_points, ranges_of }
import ./support/textbook { Model, model_of }

test "a cut-off distribution is what's left of its base, scaled up to a total of 1" {
  base = each(typical[..3])
  minimum = base.quantile(each(1e-9, 0.2, 0.45, 0.5, 0.7, 0.999999))
  cut = Distribution.cut_off(base, minimum)
  expect cut.family() == base.family() and cut.parameters() == base.parameters()

  model = model_of(cut)
  for x in [-1.0, 0.0, 1e-6, 1e-3, 1.0, 9.0].map(distance => minimum + distance) {
    expect agrees(cut.density(x), model.chance(:exact(x)), 1e-12)
    expect agrees(cut.cumulative(x), model.chance(:at_most(x)), 1e-8)
  }

  expect minimum <= cut.quantile(1e-300) < minimum + 1e-12
  for share in [0.001, 0.5, 0.999999] {
    expect agrees(model.chance(:at_most(cut.quantile(share))), share, 1e-9)
  }
}

test "nothing on a wide grid beats a cut-off fit, or the exponential if there's no fit" (
  seed: u32,
  form: Form,
) {
  set_time_limit(120s)
  observations = samples.generate(form, seed).observations
  minimum = samples.minimum_under(observations, :continuous, seed)
  options = Options { ..few_points, minimum: :known(minimum) }
  if above_a_gap(ranges_of(observations, :continuous)).is_empty() { return }

  limit = distfit.fit(observations, [:exponential], options).ranking[0]
  for family in [Family.normal, :logistic, :gumbel] {
    report = distfit.fit(observations, [family], options)
    expect report.excluded.all(each => each.reason == :no_maximum)
    expect report.ranking.all(fit => fit.log_likelihood > limit.log_likelihood)

    best = report.best()?.log_likelihood else limit.log_likelihood
    for widening in -40..=20 {
      ln_scale = limit.parameters[0].estimate.ln() + F64(widening) / 10.0
      for rise in -20..=20 {
        location = minimum + ln_scale.exp() * (F64(rise) / 6.0).sinh()
        other = Model { family, numbers: [location, ln_scale], minimum }
        expect not (other.log_likelihood(observations) > best + 1e-8)
      }
    }
  }
}

test "a peak is found even if the exponential is better than the curves near it" {
  bins = distfit.histogram([0.0, 2.0, 3.0, 4.0, 28.0, F64.infinity()], [2, 3, 96, 41, 3])
  report = distfit.fit(bins, [:gumbel, :exponential], Options { minimum: :known(1.98) })
  expect report.ranking.max_by(fit => fit.log_likelihood)?.family == :gumbel
}

test "a cut-off normal that's too wide for floats isn't ranked" {
  values = [seen(:at_least(F64.max_value())), seen(:exact(1e9)), seen(:at_least(1e9), 2)]
  report = distfit.fit(values, [:normal], Options { minimum: :known(-1.0) })
  expect report.excluded.map(each => each.reason) == [:beyond_precision]
}
