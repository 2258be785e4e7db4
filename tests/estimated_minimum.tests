// Fits with an estimated minimum: worked examples, and then checks against many known minimums.
// The ceiling is tested in src/ceiling.tests.
import random
import ../distfit { Family, Fit, Kind, Minimum, Observation, Options }
import ./support/fits { fit_all, fit_one, interval, numbers }
import ./support/helpers { high_counts, jobs, seen }
import ./support/samples { Form, Range, above_a_gap, few_points, ranges_of }
import ./support/slow_search { Level, best_other, level_80, level_95, level_for }
import ./support/textbook { model_of, number_for }

const infinity = F64.infinity()

test "an estimated minimum leaves alone the families that don't start at 0" {
  expect fit_one(:normal, jobs, :estimated).score.round_to(3) == 31.09
  family = each(Family.normal, :logistic, :gumbel)
  expect fit_one(family, jobs, :estimated) == fit_one(family, jobs, :absent)
}

test "AICc needs one more observation for an estimated minimum" {
  options = Options { criterion: :aicc, minimum: :estimated }
  report = distfit.fit(jobs[..4], [:exponential, :gamma, :normal], options)
  expect report.excluded.map(each => (each.family, each.reason))
    == [(:gamma, :too_few_observations)]
  expect report.ranking.map(fit => (fit.score + 2.0 * fit.log_likelihood).round_to(9))
    == [16.0, 16.0]
}

test "BIC charges for an estimated minimum, and not for a known one" {
  (minimum, score) = each((Minimum.known(30.0), 27.704), (Minimum.estimated, 27.329))
  report = distfit.fit(jobs, [:exponential], Options { criterion: :bic, minimum })
  expect report.ranking[0].score.round_to(3) == score
}

test "an estimated minimum may be inside the first bin" {
  edges = [30.0, 32.0, 34.0, 36.0, 40.0, 45.0, 50.0, infinity]
  fit = fit_one(:weibull, distfit.histogram(edges, [10, 32, 38, 60, 40, 14, 6]), :estimated)
  expect interval(fit, "shape") == (1.47, 1.221, 1.817) and interval(fit, "scale").0 == 8.014
  expect fit.score.round_to(3) == 699.342

  (minimum, low, high) = interval(fit, "minimum")
  expect (minimum.round_to(2), low.round_to(2), high) == (30.94, 29.84, 31.525)
  expect fit.plots.histogram[0].low == fit.distribution.minimum()
}

test "a minimum of 0 gives the usual estimates, and is still charged for" {
  values = distfit.exact([4.0, 7.0, 8.0, 9.0, 9.5, 10.0])
  (moved, usual) = (fit_one(:gamma, values, :estimated), fit_one(:gamma, values, :absent))
  expect numbers(moved) == [12.113, 0.654, 0.0, 32.552]
  expect moved.parameters[1].estimate.round_to(4) == 0.6536
  expect moved.distribution == :moved(usual.distribution, 0.0)
  expect moved.score.is_near(usual.score + 2.0, 1e-13)
}

test "a discrete minimum and its interval are whole numbers" {
  fit = fit_one(:poisson, high_counts, :estimated)
  expect numbers(fit) == [5.0, 14.0, 138.055] and interval(fit, "minimum") == (14.0, 11.0, 16.0)
}

test "an estimated minimum doesn't change which values a family can produce" {
  values = jobs + [seen(:exact(each(0.0, -1.0, 2.5)))]
  kind = each(Kind.all)
  expect fit_all(kind, values, :estimated).excluded == fit_all(kind, values, :absent).excluded
}

test "a discrete minimum among large counts is the best whole number" {
  counts = [
    seen(:exact(1e9 + 16.0), 3),
    seen(:exact(1e9 + 17.0), 6),
    seen(:exact(1e9 + 18.0), 6),
    seen(:exact(1e9 + 19.0), 6),
    seen(:exact(1e9 + 20.0), 3),
    seen(:exact(1e9 + 21.0), 3),
    seen(:exact(1e9 + 25.0), 3),
  ]
  expect interval(fit_one(:poisson, counts, :estimated), "minimum")
    == (1e9 + 14.0, 1e9 + 11.0, 1e9 + 16.0)
}

// A family, and the observations to fit it to.
data Case { family: Family, observations: List<Observation> }

fn generate(form: Form, seed: u32) -> Case {
  drawn = samples.generate(form, seed)
  var rng = random.new(Int(seed) + 1)
  families = drawn.truth.family().kind().families().filter(each => each.support != :any_number)
  Case {
    family: families[rng.below(families.size)],
    observations: samples.shifted(drawn.observations, [0.0, 3.0, 30.0][rng.below(3)]),
  }
}

fn Case.ranges(self) -> List<Range> { ranges_of(@observations, @family.kind()) }

fn Case.lowest_top(self) -> F64 {
  @ranges().map(range => range.high).min() else panic("there's an observation")
}

// This follows the owner's words, and shares nothing with the package.
fn Case.ceiling(self) -> F64 {
  ranges = @ranges()
  top = @lowest_top()
  if @family.kind() == :discrete { return top.ceil() - 1.0 }

  exact =
    ranges.filter(range => range.low == range.high).map(range => range.low).min() else return top
  ends = ranges.flat_map(range => [range.low, range.high])
  above = ends.filter(end => exact + 1e-12 < end < infinity)
  millionth = min(exact, (above.max() else exact) - exact) / 1e6
  next = above.filter(end => not (end - exact < millionth)).min() else return 0.0
  min(top, max(exact - (next - exact) / 10.0, 0.0))
}

// Lists minimums that are evenly spaced, ever nearer to the ceiling, and on each range's low end.
fn Case.minimums(self) -> List<F64> {
  ceiling = @ceiling()
  all = List.filled_by(31, at => ceiling * (F64(at) / 30.0))
    + List.filled_by(40, at => ceiling * (1.0 - F64(0.75).powi(at + at * at / 20)))
    + List.filled_by(4, at => max(ceiling - F64(at + 1) * (ceiling - ceiling.nextafter(0.0)), 0.0))
    + @ranges().map(range => range.low).filter(low => 0.0 < low < ceiling)
  var minimums = all.map(x => if @family.kind() == :discrete { x.ceil() } else { x }).sorted()
  minimums.dedup()
  minimums
}

fn Case.known(self, minimum: F64) -> Fit? {
  options = Options { ..few_points, confidence: 0.01, minimum: :known(minimum) }
  distfit.fit(@observations, [@family], options).best()
}

// Returns how much less likely a known minimum is than the estimated one.
fn Case.drop(self, fit: Fit, minimum: F64) -> F64 {
  fit.log_likelihood - (@known(minimum)?.log_likelihood else -infinity)
}

fn Case.expect_minimum(self, fit: Fit, cutoff: F64) {
  expect fit.parameters.size == @family.parameter_count + 1
  expected = model_of(fit.distribution).log_likelihood(@observations)
  expect fit.score.is_near(2.0 * F64(fit.parameters.size) - 2.0 * expected, 1e-7)

  found = fit.parameters[fit.parameters.size - 1]
  expect found.name == "minimum" and found.estimate == fit.distribution.minimum()
  expect 0.0 <= found.low <= found.estimate <= found.high <= @ceiling()
  for minimum in @minimums() {
    drop = @drop(fit, minimum)
    expect drop > -1e-8
    expect drop > cutoff - 1e-6 or found.low <= minimum <= found.high
  }

  for (end, direction) in [(found.low, -1.0), (found.high, 1.0)] {
    // An end may be where the family has no fit of its own, such as on a range's top.
    if @known(end) is none { continue }

    // Very near a range's top, even one float's step makes a difference.
    (inside, outside) = match @family.kind() {
      :discrete => (end, end + direction)
      :continuous => (end.nextafter(found.estimate), end.nextafter(direction * infinity))
    }

    expect @drop(fit, inside) < cutoff + 1e-4
    expect end == 0.0 or end == @ceiling() or @drop(fit, outside) > cutoff - 1e-4
  }
}

// Returns the best log-likelihood with this minimum, and one parameter held at this number.
fn Case.log_likelihood(self, minimum: F64, at: Int, number: F64) -> F64 {
  best_other(@known(minimum) else return -infinity, @observations, at, number).value
}

// The same, with the minimum free. It tries ever shorter steps from the best of many.
fn Case.best_log_likelihood(self, at: Int, number: F64) -> F64 {
  var minimum = @minimums().max_by(each => @log_likelihood(each, at, number)) else panic("0 is one")
  var best = @log_likelihood(minimum, at, number)
  for round in 0..35 {
    var step = (@lowest_top() - minimum) * F64(0.6).powi(round - 2)
    if @family.kind() == :discrete { step = step.ceil() }
    for other in [minimum - step, minimum + step].filter(each => 0.0 <= each <= @ceiling()) {
      log_likelihood = @log_likelihood(other, at, number)
      if log_likelihood > best { (minimum, best) = (other, log_likelihood) }
    }
  }

  best
}

// A value that's bounded and clear of the lowest top rules out each endless way to a better fit.
fn Case.has_a_peak(self) -> Bool { above_a_gap(@ranges()).any(range => range.high < infinity) }

// Estimates the minimum. If the family is excluded, this checks that it deserved to be.
fn Case.checked_fit(self, confidence: F64) -> Fit? {
  options = Options { ..few_points, confidence, minimum: :estimated }
  report = distfit.fit(@observations, [@family], options)
  if report.excluded.any(each => each.reason is not :cannot_produce(_, _)) and @has_a_peak() {
    // Then the peak has to be less than a float from the ceiling.
    expect report.excluded[0].reason == :beyond_precision
    nearest = @known(@ceiling().nextafter(0.0)) else panic("the last float has no fit")
    expect @minimums().all(minimum => @drop(nearest, minimum) > -1e-8)
  }

  report.best()
}

test "no known minimum is more likely than the estimated one, and its interval has those that come near" (
  seed: u32,
  form: Form,
) {
  set_time_limit(120s)
  case = generate(form, seed)
  Level { confidence, cutoff } = level_for(seed)
  if case.checked_fit(confidence) is some(fit) { case.expect_minimum(fit, cutoff) }
}

test "an estimated minimum and its interval are right when many ranges begin below the ceiling" (
  seed: u32,
) {
  set_time_limit(120s)
  var rng = random.new(seed)
  family = [Family.gamma, :weibull, :loglogistic, :lognormal, :exponential][rng.below(5)]
  case = Case { family, observations: samples.overlapping(edit rng) }
  if case.checked_fit(level_95.confidence) is some(fit) {
    case.expect_minimum(fit, level_95.cutoff)
  }
}

test "the other parameters' intervals leave the minimum free" (seed: u32, form: Form) {
  set_time_limit(120s)
  case = generate(form, seed)

  // The search here starts from a known minimum's fit, so each minimum has to have one.
  if not case.has_a_peak() { return }

  Level { confidence, cutoff } = level_for(seed)
  fit = case.checked_fit(confidence) else return
  at = Int(seed) / 4 % case.family.parameter_count
  end = [fit.parameters[at].low, fit.parameters[at].high][Int(seed) / 8 % 2]
  number = number_for(case.family, at, end)
  if number.is_finite() {
    expect (fit.log_likelihood - case.best_log_likelihood(at, number)).is_near(cutoff, 1e-4)
  }
}

test "a family that does no better than a simpler one has its minimum, and ties with it" {
  (simple, wider) = each(
    (Family.exponential, Family.gamma),
    (Family.exponential, Family.weibull),
    (Family.geometric, Family.negative_binomial),
  )

  // Half of what's left goes at each step from 31.
  bins = distfit.histogram([30.0, 32.0, 33.0, 34.0, 35.0, infinity], [80, 40, 20, 10, 10])
  report = distfit.fit(bins, [simple, wider], Options { minimum: :estimated })
  expect report.indistinguishable() == [simple, wider]
  expect report.ranking[0].distribution.minimum() == report.ranking[1].distribution.minimum()
}

test "a minimum that's one float past a cliff doesn't widen the other intervals" {
  bins = distfit.histogram([30.0, 31.0, 45.0, 46.0, infinity], [95, 3, 1, 100])
  case = Case { family: :gamma, observations: bins }
  fit = case.checked_fit(level_80.confidence) else panic("it has a peak")
  expect fit.parameters[2].low == 30.0
  drop = fit.log_likelihood - case.best_log_likelihood(0, fit.parameters[0].high.ln())
  expect drop.is_near(level_80.cutoff, 1e-4)
}

test "an end is found just past the corner that the estimate is on" {
  bins = distfit.histogram([30.0, 33.0, 56.0, 57.0, 63.0, 87.0], [63, 43, 2, 2, 21])
  case = Case { family: :loglogistic, observations: bins }
  fit = case.checked_fit(level_95.confidence) else panic("it has a peak")
  drop = fit.log_likelihood - case.best_log_likelihood(0, fit.parameters[0].low.ln())
  expect drop.is_near(level_95.cutoff, 1e-4)
}
