// How a fit's likelihood is weighed against its number of parameters.

// Akaike's criterion, the same with its correction for small samples, and the Bayesian one.
pub table Criterion | label: Str {
  aic               | "AIC"
  aicc              | "AICc"
  bic               | "BIC"
}

// Returns what's added to -2 × the log-likelihood to make a score, where lower is better. Returns
// none if there are too few observations for the criterion to be defined.
pub fn penalty(criterion: Criterion, parameter_count: Size, observation_count: Int) -> F64? {
  // No family has more than two parameters and a minimum.
  claim if parameter_count <= 3 {
    (result is none) == (criterion == :aicc and observation_count < parameter_count + 2)
  }

  (k, n) = (F64(parameter_count), F64(observation_count))
  match criterion {
    :aic => 2.0 * k
    :aicc => if n > k + 1.0 { 2.0 * k * n / (n - k - 1.0) } else { none }
    :bic => k * n.ln()
  }
}

expect penalty(:aic, 2, 10) == 4.0
expect penalty(:aicc, 2, 11) == 4.0 + 12.0 / 8.0
expect penalty(:aicc, 2, 3) is none
expect penalty(:bic, 2, 10) == 2.0 * F64(10).ln()
