// Generates the kinds of data that callers really have.
import random
import ../../distfit { Distribution, Kind, Observation, Options, Value }
import ./helpers { draw, seen, typical }
import ./textbook { ends_of }

pub const few_points = Options { plot_points: 5, histogram_bars: 4 }

// Observations, and the distribution that they were drawn from. The lumpy forms ignore it.
pub data Drawn { truth: Distribution, observations: List<Observation> }

pub type Form = records | coarse_histogram | lumpy_histogram | lumpy_values

pub fn generate(form: Form, seed: u32) -> Drawn {
  var rng = random.new(seed)
  truth = typical[rng.below(typical.size)]
  observations = match form {
    :records => records(truth, edit rng)
    :coarse_histogram => coarse_histogram(truth, edit rng)
    :lumpy_values => lumpy_values(edit rng)
    :lumpy_histogram => lumpy_histogram(edit rng)
  }

  Drawn { truth, observations }
}

fn records(truth: Distribution, edit rng: random.Rng) -> List<Observation> {
  step = (truth.quantile(0.9) - truth.quantile(0.1)) * [0.01, 0.2, 1.0][rng.below(3)]
  draw(truth, 2 + rng.below(30), edit rng).map(x => {
    seen(blurred(x, truth.quantile(rng.float()), step, edit rng))
  })
}

// Reports a true value in one of the ways that a record might. A limit is chosen without looking at
// it.
fn blurred(x: F64, limit: F64, step: F64, edit rng: random.Rng) -> Value {
  match rng.below(5) {
    0 => :rounded((x / step).round() * step, step)
    1 => :between(x - step * rng.float(), x + step * rng.float())
    2 => if x < limit { :exact(x) } else { :at_least(limit) }
    3 => if x > limit { :exact(x) } else { :at_most(limit) }
    else => :exact(x)
  }
}

// Makes up to five bins with whole edges. Some may be empty, and the outer ones may be endless.
fn coarse_histogram(truth: Distribution, edit rng: random.Rng) -> List<Observation> {
  values = draw(truth, 2 + rng.below([8, 40, 400][rng.below(3)]), edit rng).sorted()
  var edges = draw(truth, 2 + rng.below(3), edit rng).map(x => x.ceil()).sorted()
  edges.insert(0, [min(values[0].floor(), edges[0]), -F64.infinity()][rng.below(2)])
  top = max(values[values.size - 1].floor() + 1.0, edges[edges.size - 1])
  edges.push([top, F64.infinity()][rng.below(2)])
  edges.dedup()

  distfit.histogram(
    edges,
    List.filled_by(edges.size - 1, at => values.count(x => edges[at] <= x < edges[at + 1])),
  )
}

// Makes a few bins of any widths, with counts that follow no family.
fn lumpy_histogram(edit rng: random.Rng) -> List<Observation> {
  counts = List.filled_by(2 + rng.below(4), _ => 1 + rng.below([3, 100][rng.below(2)]))
  var edges: List<F64> = [0.0]
  for at in 0..counts.size {
    edges.push(edges[at] + F64(1 + rng.below([3, 25][rng.below(2)])))
  }

  if rng.below(3) == 0 { edges[counts.size] = F64.infinity() }
  distfit.histogram(edges, counts)
}

// Makes a few exact whole numbers, with counts that follow no family.
fn lumpy_values(edit rng: random.Rng) -> List<Observation> {
  List.filled_by(1 + rng.below(5), _ => {
    seen(:exact(F64(rng.below([4, 40][rng.below(2)]))), 1 + rng.below([3, 100][rng.below(2)]))
  })
}

// Makes a histogram whose first bin has all but a few of up to 100,000 values. It isn't a `Form`,
// since a short-tailed family gives those few a chance that underflows in the textbook's formulas.
pub fn rare_tail(seed: u32) -> List<Observation> {
  var rng = random.new(seed)
  var bins = lumpy_histogram(edit rng)
  bins[0].count = 100 * (1 + rng.below([10, 1000][rng.below(2)]))
  bins
}

// Draws a few values from one tail. The rest, of up to 100 billion, are only known to be on the
// other side of a limit.
pub fn heavily_censored(truth: Distribution, seed: u32) -> List<Observation> {
  var rng = random.new(seed)
  (few, rest) = (3 + rng.below(10), Int(F64(10).pow(2.0 + 9.0 * rng.float()).round()))
  tail = F64(few) / F64(rest)
  is_lower = rng.below(2) == 0
  limit = truth.quantile(if is_lower { tail } else { 1.0 - tail })
  known = List.filled_by(few, at => {
    share = tail * (F64(at) + 0.1 + 0.8 * rng.float()) / F64(few)
    x = truth.quantile(if is_lower { share } else { 1.0 - share })
    seen(if rng.below(3) == 0 { :exact(x) } else { :rounded(x, (x - limit).abs() / 100.0) })
  })

  known + [seen(if is_lower { :at_least(limit) } else { :at_most(limit) }, rest)]
}

// The ends of a value, as the textbook has them.
pub data Range { low: F64, high: F64 }

// Lists the range of each value that was seen.
pub fn ranges_of(observations: [Observation], kind: Kind) -> List<Range> {
  observations.filter(each => each.count > 0).map(each => {
    (low, high) = ends_of(each.value, kind)
    Range { low, high }
  })
}

// Lists the ranges that begin clearly above another's top. If there's none, the values could all be
// the same, and an endlessly narrow curve fits them best.
pub fn above_a_gap(ranges: [Range]) -> List<Range> {
  ranges.filter(range => ranges.any(other => other.high + 1e-6 < range.low))
}

// Picks a minimum that's from just under the lowest top of any value to well below it.
pub fn minimum_under(observations: [Observation], kind: Kind, seed: u32) -> F64 {
  var rng = random.new(Int(seed) + 1)
  tops = ranges_of(observations, kind).map(range => range.high)
  minimum = min(tops.min() else 0.0, 50.0) - 0.01 * F64(1000).pow(rng.float())
  if kind == :discrete { max(minimum.floor(), 0.0) } else { minimum }
}

pub fn shifted(observations: [Observation], by: F64) -> List<Observation> {
  observations.map(each => Observation {
    ..each,
    value: match each.value {
      :exact(x) => :exact(x + by)
      :rounded(x, step) => :rounded(x + by, step)
      :between(low, high) => :between(low + by, high + by)
      :bin(low, high) => :bin(low + by, high + by)
      :at_least(x) => :at_least(x + by)
      :at_most(x) => :at_most(x + by)
    },
  })
}

// Makes ranges around values that crowd toward a minimum of 30, so that many share their low parts.
pub fn overlapping(edit rng: random.Rng) -> List<Observation> {
  truth = Distribution.moved(:weibull(0.3 + rng.float(), 3.0), 30.0)
  draw(truth, 3 + rng.below([10, 10, 10, 100][rng.below(4)]), edit rng).map(x => {
    seen(:between(x - 2.0 * rng.float(), x + 1.0 + rng.float()), 1 + rng.below(5))
  })
}
