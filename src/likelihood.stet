// How likely a distribution makes some observations.
import math { ExactSum }
import ./distribution { Distribution, formula_of }
import ./formula { Formula }
import ./observation { Observation, can_produce, span_of }
import ./probability { ln_probability }
import ./span { Span }
import ./special { ln_zero }

// Adds up the logarithms of each exact value's density and each range's probability. The sum is
// exact, so the observations' order can't change it.
pub fn log_likelihood(distribution: Distribution, observations: [Observation]) -> F64 {
  (family, minimum) = (distribution.family(), distribution.minimum())
  formula = formula_of(distribution)
  var total = ExactSum.new()
  for observation in observations {
    if observation.count == 0 { continue }
    if not can_produce(family, observation.value, minimum) { return ln_zero }

    span = span_of(observation, family.kind())
    total.add_product(span.count, ln_likelihood_of(formula, span))
  }

  total.value()
}

pub fn ln_likelihood_of(formula: Formula, span: Span) -> F64 {
  if span.is_point() {
    formula.ln_density(span.low)
  } else {
    ln_probability(formula, span.low, span.high)
  }
}
