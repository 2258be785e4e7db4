// Checks that narrow ranges are fitted quickly with an estimated minimum. Each time is compared
// with that for the same values as exact ones, so that it doesn't depend on the machine.
import distfit { Distribution, Family, Observation, Options, Positive, Report }

// Narrow ranges take about four times as long as exact values.
const max_slowdown = 20.0

fn timed_fit(observations: [Observation], candidates: [Family]) -> (Report, F64) {
  start = Clock.monotonic()
  report = distfit.fit(observations, candidates, Options { minimum: :estimated })
  (report, (Clock.monotonic() - start).float_seconds())
}

// Fits evenly spread draws as rounded values. Returns none if that's slow.
fn quick_fit(truth: Distribution, size: Size, step: Positive) -> Report? {
  values = List.filled_by(size, at => truth.rounded_quantile((F64(at) + 0.5) / F64(size), step))
  candidates = truth.family().kind().families()
  (_, exact_seconds) = timed_fit(distfit.exact(values), candidates)
  (report, seconds) = timed_fit(distfit.rounded(values, step), candidates)
  Console.print("{report}")
  Console.print(
    "{seconds.to_fixed(1)} s with a step of {step}, and {exact_seconds.to_fixed(1)} s exact\n"
  )
  if seconds <= max_slowdown * exact_seconds { report } else { none }
}

fn has_scores(report: Report, scores: [(Family, F64)]) -> Bool {
  scores.all(((family, score)) => {
    report.ranking.any(fit => fit.family == family and fit.score.round_to(2) == score)
  })
}

pub fn fits_weights(size: Size, scores: [(Family, F64)]) -> Bool {
  has_scores(quick_fit(:normal(500.0, 5.0), size, 0.001) else return false, scores)
}

fn fits_job_times() -> Bool {
  report = quick_fit(:moved(:lognormal(5.0, 2.0), 30.0), 1000, 1.0) else return false
  best = report.ranking[0]
  minimum = best.parameters[best.parameters.size - 1]
  best.family == :lognormal
    and [minimum.estimate, minimum.low, minimum.high].map(x => x.round_to(3))
      == [30.026, 29.444, 30.341]
    and has_scores(report, [(:lognormal, 14232.24), (:gamma, 14648.51)])
}

fn fits_counts() -> Bool {
  report = quick_fit(:negative_binomial(1e6, 2e-6), 365, 10.0) else return false
  has_scores(report, [(:negative_binomial, 4803.19), (:poisson, 5127.41), (:geometric, 5297.24)])
}

fn main() -> u8 {
  passed = fits_job_times()
    and fits_counts()
    and fits_weights(500, [(:normal, 9938.83), (:gamma, 9940.86)])

  if passed { 0 } else { 1 }
}
