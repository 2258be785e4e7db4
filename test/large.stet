// Fits large samples, and checks that the family and parameters that made each one come back.
// It also checks that many bins are all kept whole in a plot, and that a minimum is found.
// Rounded draws are fitted too, to check that drawing and fitting mean the same by a step.
import distfit { Distribution, Kind, Observation, Options, Positive }
import random

fn draw(truth: Distribution, size: Size) -> List<F64> {
  var rng = random.new(1)
  List.filled_by(size, _ => truth.quantile(rng.float()))
}

fn draw_ticks(truth: Distribution, step: Positive, size: Size) -> List<Observation> {
  var rng = random.new(1)
  distfit.rounded(List.filled_by(size, _ => truth.rounded_quantile(rng.float(), step)), step)
}

fn recovers(truth: Distribution, observations: [Observation]) -> Bool {
  options = Options { criterion: :bic, confidence: 0.999 }
  report = distfit.fit(observations, truth.family().kind().families(), options)
  Console.print("{report}\n")

  best = report.best() else return false
  report.indistinguishable() == [truth.family()] and every at, (_, value) in truth.parameters() {
    best.parameters[at].low <= value <= best.parameters[at].high
  }
}

fn keeps_whole(bin_count: Size) -> Bool {
  edges = List.filled_by(bin_count + 1, at => F64(at) / 10.0)
  bins = distfit.histogram(edges, List.filled(bin_count, 2))
  timed = distfit.exact(edges[1..].map(top => top - 0.05))
  report = distfit.fit(bins + timed, [:normal], Options { plot_points: bin_count })
  report.ranking[0].plots.cumulative.map(point => point.value) == edges[1..]
}

fn finds_minimum(truth: Distribution, size: Size) -> Bool {
  options = Options { confidence: 0.999, minimum: :estimated }
  report = distfit.fit(distfit.exact(draw(truth, size)), Kind.continuous.families(), options)
  Console.print("{report}\n")

  best = report.best() else return false
  minimum = truth.minimum() else return false
  report.ranking.size == 8
    and best.family == truth.family()
    and best.parameters[2].low <= minimum <= best.parameters[2].high
}

fn main() -> u8 {
  weibull = Distribution.weibull(1.5, 20.0)
  counts = Distribution.negative_binomial(12.0, 0.3)
  passed = recovers(weibull, distfit.rounded(draw(weibull, 1_000_000).map(x => x.round_to(1)), 0.1))
    and recovers(weibull, distfit.exact(draw(weibull, 30_000)))
    and recovers(counts, distfit.exact(draw(counts, 30_000)))
    and recovers(weibull, draw_ticks(weibull, 5.0, 1_000_000))
    and recovers(counts, draw_ticks(counts, 6.0, 30_000))
    and keeps_whole(30_000)
    and finds_minimum(:moved(weibull, 30.0), 5000)

  if passed { 0 } else { 1 }
}
