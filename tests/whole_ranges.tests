// Which ranges the cumulative and Q-Q plots keep whole: worked examples, and then a slow model. The
// model works in whole numbers, and takes only Turnbull's estimate from the package.
import random
import ../distfit { Family, Kind, Observation, Options, Plots, Value, exact, histogram, rounded }
import ../src/empirical { Empirical }
import ../src/sample { Sample }
import ./support/helpers { draw, seen, typical }
import ./support/points { Point, cumulative, expect_points, quantiles }
import ./support/samples { Drawn, Form }
import ./support/textbook

fn plot(family: Family, observations: [Observation], options: Options = Options {}) -> Plots {
  distfit.fit(observations, [family], options).ranking[0].plots
}

// An exponential with a mean of 1 fits these almost perfectly.
fn durations() -> List<Observation> { histogram([0.0, 1.0, 2.0, F64.infinity()], [632, 233, 135]) }

test "one timed value doesn't make a good fit to a histogram plot as a bad one" {
  plots = plot(:exponential, durations() + exact([0.05]))
  expect_points(cumulative(plots), [(1.0, 633.0 / 1001.0), (2.0, 866.0 / 1001.0)])
  expect plots.cumulative.map(point => point.fitted.round_to(4)) == [0.6327, 0.8651]
  expect quantiles(plots) == cumulative(plots)
}

test "a large bin is kept whole until 100 values cut it" {
  cut = durations() + [seen(:exact(0.25), 50), seen(:exact(0.75), 49)]
  expect_points(cumulative(plot(:exponential, cut)), [(1.0, 731.0 / 1099.0), (2.0, 964.0 / 1099.0)])
  expect_points(cumulative(plot(:exponential, cut + exact([0.75]))), [
    (0.25, 366.0 / 1100.0),
    (0.75, 732.0 / 1100.0),
    (2.0, 965.0 / 1100.0),
  ])
}

test "a small bin is kept whole until as many values cut it as it holds" {
  cut = histogram([0.0, 2.0, 4.0], [3, 4]) + exact([0.5, 1.0])
  expect_points(cumulative(plot(:exponential, cut)), [(2.0, 5.0 / 9.0), (4.0, 1.0)])
  expect_points(cumulative(plot(:exponential, cut + exact([1.5]))), [
    (0.5, 0.2),
    (1.0, 0.4),
    (1.5, 0.6),
    (4.0, 1.0),
  ])
}

test "separate observations of a range are kept whole together" {
  coarse = rounded(List.filled(6, 5.0) + List.filled(3, 10.0), 5.0)
  expect_points(cumulative(plot(:normal, coarse + rounded([3.0], 1.0))), [(7.5, 0.7), (12.5, 1.0)])
}

test "a fine range across an edge leaves both bins whole" {
  cut = histogram([0.0, 2.0, 4.0, 8.0], [4, 4, 1]) + rounded([2.0], 0.1)
  expect_points(cumulative(plot(:exponential, cut)), [(2.0, 0.45), (4.0, 0.9), (8.0, 1.0)])
}

test "a range of counts that's kept whole is drawn at its last count" {
  plots = plot(:geometric, histogram([0.0, 5.0, 10.0], [6, 3]) + exact([0.0]))
  expect_points(cumulative(plots), [(4.0, 0.7), (9.0, 1.0)])
  expect_points(quantiles(plots), [(4.0, 0.7)])
}

test "a range with an infinite end isn't kept whole" {
  censored = exact([1.0, 3.0, 4.0]) + [seen(:at_least(2.0), 7)]
  expect_points(cumulative(plot(:exponential, censored)), [(1.0, 0.1), (3.0, 0.55), (4.0, 1.0)])
}

test "of two ranges that are kept whole, one inside the other, only the outer is drawn" {
  nested = [seen(:bin(0.0, 4.0), 9), seen(:bin(1.0, 2.0), 5), seen(:bin(4.0, 6.0), 5)]
  expect_points(cumulative(plot(:exponential, nested + exact([1.5]))), [(4.0, 0.75), (6.0, 1.0)])
}

test "an exact value on a range's end keeps its own point, whatever its last digit is" {
  // This range ends a hair above 0.15.
  values = [seen(:rounded(0.1, 0.1), 2)] + exact([0.05, 0.1, 0.15])
  points = cumulative(plot(:exponential, values))
  expect_points(points, [(0.05, 0.2), (0.15, 0.8), (0.15, 1.0)])
  expect points.is_sorted()
}

test "ranges that are the same but for rounding are kept whole together" {
  // The rounded value starts a hair above 0.15.
  same = [seen(:rounded(0.2, 0.1), 2), seen(:bin(0.15, 0.25), 2)]
  values = same[..] + [seen(:exact(0.2), 3), seen(:exact(1.0))]
  expect_points(cumulative(plot(:exponential, values)), [(0.25, 0.875), (1.0, 1.0)])
}

test "exact values that differ in their last digit have a point each" {
  values = exact([0.3, 0.30000000000000004])
  expect cumulative(plot(:exponential, values)) == [(0.3, 0.5), (0.30000000000000004, 1.0)]
}

test "counts that are at most 4 are the range from 0 to 4" {
  values = [seen(:at_most(4.0), 6), seen(:bin(5.0, 10.0), 3)] + exact([0.0])
  expect_points(cumulative(plot(:geometric, values)), [(4.0, 0.7), (9.0, 1.0)])
}

test "a range's first and last counts are inside it, however large they are" {
  values = histogram([1e15, 2e15, 3e15], [6, 3]) + exact([each(1e15, 2e15 - 1.0)])
  expect_points(cumulative(plot(:geometric, values)), [(2e15 - 1.0, 0.7), (3e15 - 1.0, 1.0)])
}

test "a range that's kept whole takes only one of a plot's points" {
  values = histogram([0.0, 1.0, 2.0, 3.0], [9, 5, 3]) + exact([0.2, 0.4, 0.6, 0.8])
  for (limit, expected) in [(3, [1.0, 2.0, 3.0].list()), (2, [1.0, 3.0].list())] {
    plots = plot(:exponential, values, Options { plot_points: limit })
    expect plots.cumulative.map(point => point.value) == expected
  }
}

// The spots that `count` values may be at. For a discrete family, a spot is a count. For a
// continuous one, spot 2n is the nth mark on a ruler, and 2n + 1 is all between it and the next.
data Run { first: Int, last: Int, count: F64 }

// This spot stands for infinity.
const far = 1000

fn Run.covers(self, other: Run) -> Bool { @first <= other.first and other.last <= @last }

fn Run.cuts(self, range: Run) -> Bool {
  @first <= range.last and range.first <= @last and not @covers(range)
}

fn is_kept_whole(range: Run, runs: [Run]) -> Bool {
  own = runs.filter(run => run.covers(range) and range.covers(run)).sum(run => run.count)
  cutting = runs.filter(run => run.cuts(range)).sum(run => run.count)
  -far < range.first and range.last < far and cutting < own and cutting < 100.0
}

// Lists the outermost of the ranges that are kept whole, and the cells that are outside them.
fn drawn_runs(whole: [Run], cells: [Run]) -> List<Run> {
  var drawn = cells.filter(cell => not whole.any(range => range.covers(cell)))
  for range in whole {
    if whole.any(outer => outer.covers(range) and not range.covers(outer)) { continue }
    count = cells.filter(cell => range.covers(cell)).sum(cell => cell.count)
    drawn.push_unique(Run { ..range, count })
  }

  drawn.sorted_by(run => run.last)
}

data Ruler { kind: Kind, unit: F64 }

fn Ruler.run(self, low: F64, high: F64, count: F64) -> Run {
  (from, to) = (@mark(low), @mark(high))
  match @kind {
    :discrete => Run { first: max(from, 0), last: if to == far { far } else { to - 1 }, count }
    :continuous if from == to => Run { first: 2 * from, last: 2 * to, count }
    :continuous => Run { first: max(2 * from + 1, -far), last: min(2 * to - 1, far), count }
  }
}

fn Ruler.mark(self, x: F64) -> Int { (x / @unit).round().to_int_clamped(-far, far) }

fn Ruler.top(self, run: Run) -> F64 {
  if @kind == :discrete { F64(run.last) } else { F64(run.last.ceil_div(2)) * @unit }
}

fn Ruler.is_exact(self, run: Run) -> Bool {
  run.first == run.last and (@kind == :discrete or run.last % 2 == 0)
}

// Returns the number at a mark. For a continuous family, it may be off in its last digit.
fn Ruler.number(self, mark: Int, edit rng: random.Rng) -> F64 {
  error = if @kind == :discrete { 0.0 } else { F64(rng.below(3) - 1) * F64.epsilon() }
  F64(mark) * @unit * (1.0 + error)
}

fn Ruler.any_value(self, edit rng: random.Rng) -> Value {
  from = rng.below(10) - if @kind == :discrete { 0 } else { 2 }
  width = 1 + rng.below(4)
  (low, high) = (@number(from, edit rng), @number(from + width, edit rng))
  match rng.below(10) {
    0 => :at_least(low)
    1 => :at_most(low)
    2 | 3 => :exact(low)
    4 | 5 => :between(low, high)
    6 | 7 => :bin(low, high)
    else => :rounded((F64(from) + F64(width) / 2.0) * @unit, F64(width) * @unit)
  }
}

// Returns the points of the cumulative plot, and those of the Q-Q plot.
fn Ruler.points(self, observations: [Observation]) -> (List<Point>, List<Point>) {
  runs = observations.map(each => {
    (low, high) = textbook.ends_of(each.value, @kind)
    @run(low, high, F64(each.count))
  })

  cells = Empirical.new(Sample.new(observations, @kind)).cells
  whole = runs.filter(run => not @is_exact(run) and is_kept_whole(run, runs))
  drawn = drawn_runs(whole, cells.map(cell => @run(cell.low, cell.high, cell.count)))
  size = runs.sum(run => run.count)

  var tops = List<Point>(), middles = List<Point>(), below = 0.0
  for at, run in drawn {
    below += run.count
    if run.last == far { continue }

    tops.push((@top(run), below / size))
    if @is_exact(run) {
      middles.push((@top(run), (below - run.count / 2.0) / size))
    } else if at < drawn.size - 1 {
      middles.push((@top(run), below / size))
    }
  }

  (tops, middles)
}

// These often add up to one another, or to about 100.
const counts = [0, 1, 1, 1, 2, 2, 3, 5, 49, 50, 99, 100, 101, 600]

test "a range that's kept whole is one point, and any other point is Turnbull's" (seed: u32) {
  set_time_limit(120s)
  var rng = random.new(seed)
  (family, unit) = each((Family.geometric, 1.0), (Family.normal, 1.0), (Family.normal, 0.1))
  ruler = Ruler { kind: family.kind(), unit }
  for _ in 0..10 {
    observations = List.filled_by(2 + rng.below(10), _ => {
      seen(ruler.any_value(edit rng), counts[rng.below(counts.size)])
    })

    if observations.all(each => each.count == 0) { continue }
    fit = distfit.fit(observations, [family]).best() else continue
    (expected_cumulative, expected_quantiles) = ruler.points(observations)
    expect_points(cumulative(fit.plots), expected_cumulative)
    expect_points(quantiles(fit.plots), expected_quantiles)
  }
}

test "the observed side is the same for every family, whatever it's ranked with" (
  seed: u32,
  form: Form,
) {
  set_time_limit(120s)
  Drawn { truth, observations } = samples.generate(form, seed)
  var rng = random.new(seed)
  mixed = observations + distfit.exact(draw(truth, 3, edit rng))
  options = Options { plot_points: 2 + rng.below(30) }

  alone = distfit.fit(mixed, [truth.family()], options).best() else return
  for fit in distfit.fit(mixed, truth.family().kind().families(), options).ranking {
    expect cumulative(fit.plots) == cumulative(alone.plots)
    expect quantiles(fit.plots) == quantiles(alone.plots)
  }
}

test "the true family plots close to a histogram that has a few exact values too" (seed: u32) {
  set_time_limit(120s)
  var rng = random.new(seed)
  truth = typical[rng.below(typical.size)]

  // Each bin has its true share of 1,000 values.
  edges = [1e-9, 0.3, 0.6, 0.9, 1.0 - 1e-9].map(share => truth.quantile(share))
  model = textbook.model_of(truth)
  bins = distfit.histogram(
    edges,
    List.filled_by(4, at => Int((1000.0 * model.share(edges[at], edges[at + 1])).round())),
  )

  mixed = bins + distfit.exact(draw(truth, 5, edit rng))
  points = distfit.fit(mixed, [truth.family()]).ranking[0].plots.cumulative
  expect points.all(point => point.observed.is_near(point.fitted, 0.01))
  expect points.size == 4
}
