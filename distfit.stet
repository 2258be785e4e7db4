// Fits probability distributions to exact, rounded or binned observations by maximum likelihood,
// and ranks them. Start with `fit`.

pub module

import ./src/criterion
import ./src/cut_off_fit
import ./src/distribution
import ./src/estimate { Estimate, NoEstimate, estimate }
import ./src/family
import ./src/input
import ./src/intervals
import ./src/likelihood { log_likelihood }
import ./src/minimum
import ./src/minimum_estimate { Profile }
import ./src/minimum_intervals
import ./src/numbers
import ./src/observation { can_produce }
import ./src/plots
import ./src/report
import ./src/sample { Sample }
import ./src/stretch
import ./src/surface { Surface }

pub type Observation = observation.Observation
pub type Value = observation.Value
pub type Flaw = observation.Flaw
pub type Family = family.Family
pub type Kind = family.Kind
pub type Support = family.Support
pub type Distribution = distribution.Distribution
pub type Movable = distribution.Movable
pub type Unbounded = distribution.Unbounded
pub type Finite = numbers.Finite
pub type Positive = numbers.Positive
pub type NonNegative = numbers.NonNegative
pub type Share = numbers.Share
pub type Criterion = criterion.Criterion
pub type Minimum = minimum.Minimum
pub type Problem = input.Problem
pub type Report = report.Report
pub type Fit = report.Fit
pub type Parameter = intervals.Parameter
pub type Stretch = stretch.Stretch
pub type Plots = plots.Plots
pub type CumulativePoint = plots.CumulativePoint
pub type QuantilePoint = plots.QuantilePoint
pub type PointCount = plots.PointCount
pub type BarCount = plots.BarCount
pub type Exclusion = report.Exclusion
pub type Reason = report.Reason

pub data Options {
  criterion: Criterion = :aic,
  // A family whose score is at most this far above the best is indistinguishable from it.
  margin: NonNegative = 2.0,
  // How often a parameter's interval should hold its true value.
  confidence: Share = 0.95,
  // The most points that a cumulative or quantile plot has.
  plot_points: PointCount = 200,
  // How many bars a histogram aims for.
  histogram_bars: BarCount = 20,
  // The lowest value that can occur. Each family that starts at 0 is moved to start there. The
  // others are cut off at a known minimum, and left alone by an estimated one.
  minimum: Minimum = :absent,
}

// Makes an observation of each value.
pub fn exact(values: [F64]) -> List<Observation> {
  claim result.size == values.size and every at, each in result {
    each.count == 1 and identical(each.value, :exact(values[at]))
  }

  values.map(x => Observation { value: :exact(x) })
}

// Makes an observation of each value, where all were rounded to the nearest multiple of `step`.
pub fn rounded(values: [F64], step: F64) -> List<Observation> {
  claim result.size == values.size and every at, each in result {
    each.count == 1 and identical(each.value, :rounded(values[at], step))
  }

  values.map(x => Observation { value: :rounded(x, step) })
}

// Makes an observation of each bin, which runs from its edge up to the next one. The first and last
// edges may be infinite.
pub fn histogram(edges: [F64], counts: [Int]) -> List<Observation> {
  require edges.size == counts.size + 1, "There has to be one more edge than there are counts."

  claim result.size == counts.size and every at, each in result {
    each.count == counts[at] and identical(each.value, :bin(edges[at], edges[at + 1]))
  }

  List.filled_by(counts.size, i => Observation {
    value: :bin(edges[i], edges[i + 1]),
    count: counts[i],
  })
}

// Fits each candidate to the observations, and ranks those that aren't excluded. The candidates
// have to be all continuous or all discrete.
pub fn fit(
  observations: [Observation],
  candidates: [Family],
  options: Options = Options {},
) -> Report fails Problem {
  claim succeeds
    == (input.is_one_kind(candidates)
      and input.is_usable(observations)
      and input.suits(options.minimum, candidates[0].kind()))

  // Each candidate comes back once, and nothing else does.
  claim if succeeds {
    every asked: Family {
      result.ranking.count(each => each.family == asked)
          + result.excluded.count(each => each.family == asked)
        == if candidates.has(asked) { 1 } else { 0 }
    }
  }

  // Equal scores stay in the order that the caller first named their families.
  claim if succeeds {
    every j in 0..result.ranking.size {
      every i in 0..j {
        result.ranking[i].score < result.ranking[j].score
          or turn(candidates, result.ranking[i].family) < turn(candidates, result.ranking[j].family)
      }
    }
  }

  // Discrete and continuous families are never ranked together.
  claim if succeeds {
    every each in result.ranking { each.distribution.family().kind() == candidates[0].kind() }
  }

  claim if succeeds {
    result.observation_count == observations.sum(each => each.count)
      and result.criterion == options.criterion
      and result.margin == options.margin
      and identical(result.minimum, options.minimum)
  }

  claim if succeeds {
    every each in result.ranking {
      is_scored_on(observations, each, options, result.observation_count)
    }
  }

  claim if succeeds {
    every each in result.excluded {
      is_fair_reason(observations, each.family, options.minimum.given(), each.reason)
    }
  }

  // Too few observations are only blamed when AICc really has no value.
  claim if succeeds {
    every each in result.excluded {
      if each.reason is :too_few_observations {
        options.criterion == :aicc
          and result.observation_count < options.minimum.parameter_count(each.family) + 2
      }
    }
  }

  kind = input.common_kind(candidates)
  count = input.checked_count(observations)
  input.check_minimum(options.minimum, kind)
  sample = Sample.new(observations, kind)
  study = Study { observations, count, observed: plots.Observed.new(sample), sample, options }

  var fits = List<Fit>(), excluded = List<Exclusion>()
  for at, candidate in candidates {
    // Each family that's been named so far has come back once.
    invariant every asked: Family {
      fits.count(each => each.family == asked) + excluded.count(each => each.family == asked)
        == if candidates[..at].has(asked) { 1 } else { 0 }
    }

    invariant every each in fits {
      each.family.kind() == kind and is_scored_on(observations, each, options, count)
    }

    // Each fit so far was named before this candidate, so a new one keeps them in order.
    invariant every each in fits { turn(candidates, each.family) < at }
    invariant every j in 0..fits.size {
      every i in 0..j {
        turn(candidates, fits[i].family) < turn(candidates, fits[j].family)
      }
    }

    if candidates[..at].has(candidate) { continue }
    match study.judge(candidate) {
      :fitted(fitted) => fits.push(fitted)
      :excluded(reason) => excluded.push(Exclusion { family: candidate, reason })
    }
  }

  report.ranked(fits, excluded, count, options.criterion, options.margin, options.minimum)
}

// Where the caller first named this family.
spec fn turn(candidates: [Family], named: Family) -> Int {
  candidates.find(named) else candidates.size
}

spec fn produces_all(candidate: Family, observations: [Observation], known: Finite?) -> Bool {
  every each in observations { each.count <= 0 or can_produce(candidate, each.value, known) }
}

// The fit can produce each of these observations, and its score comes from them and nothing else.
spec fn is_scored_on(
  observations: [Observation],
  fitted: Fit,
  options: Options,
  count: Int,
) -> Bool {
  fitted.distribution.family() == fitted.family
    and has_minimum(fitted.distribution, options.minimum)
    and produces_all(fitted.family, observations, options.minimum.given())
    and identical(fitted.log_likelihood, log_likelihood(fitted.distribution, observations))
    and criterion.penalty(options.criterion, options.minimum.parameter_count(fitted.family), count)
      is some(penalty)
    and fitted.score == (2.0 - 2.0 * fitted.log_likelihood) + (penalty - 2.0)
}

spec fn has_minimum(fitted: Distribution, asked: Minimum) -> Bool {
  match (asked, fitted) {
    (:known(value), :moved(_, start) | :cut_off(_, start)) => start == value
    (:known(_), _) | (_, :cut_off(_, _)) => false
    else => (fitted is :moved(_, _)) == asked.is_estimated_for(fitted.family())
  }
}

// If the family can't produce some observation, the reason names the first, and otherwise it names
// none.
spec fn is_fair_reason(
  observations: [Observation],
  candidate: Family,
  known: Finite?,
  reason: Reason,
) -> Bool {
  :cannot_produce(index, value) = reason else return produces_all(candidate, observations, known)
  0 <= index < observations.size
    and identical(value, observations[index].value)
    and observations[index].count > 0
    and not can_produce(candidate, value, known)
    and produces_all(candidate, observations[..index], known)
}

// What every candidate is judged on.
data Study {
  observations: [Observation],
  count: Int,
  sample: Sample,
  observed: plots.Observed,
  options: Options,
}

type Verdict = fitted(Fit) | excluded(Reason)

fn Study.judge(self, candidate: Family) -> Verdict {
  proved require input.suits(@options.minimum, candidate.kind())

  claim match result {
    :fitted(fitted) =>
      fitted.family == candidate and is_scored_on(@observations, fitted, @options, @count)
    :excluded(reason) => is_fair_reason(@observations, candidate, @options.minimum.given(), reason)
  }

  claim if result is :excluded(:too_few_observations) {
    @options.criterion == :aicc and @count < @options.minimum.parameter_count(candidate) + 2
  }

  known = @options.minimum.given()
  if @observations.find_where(
    each => each.count > 0 and not can_produce(candidate, each.value, known)
  ) is some(index) {
    return :excluded(:cannot_produce(index, @observations[index].value))
  }

  penalty = criterion.penalty(
    @options.criterion,
    @options.minimum.parameter_count(candidate),
    @count,
  ) else return :excluded(:too_few_observations)

  (found, parameters) = @most_likely(candidate) catch e {
    return :excluded(match e {
      :no_maximum => :no_maximum
      :beyond_precision => :beyond_precision
    })
  }

  // The search only proposes parameters. The score comes from the caller's own list.
  ln_likelihood = log_likelihood(found.distribution, @observations)

  // In this order, equally likely fits have AIC scores that are exactly 2 apart, even after
  // rounding.
  score = Finite.of((2.0 - 2.0 * ln_likelihood) + (penalty - 2.0))
    else return :excluded(:beyond_precision)
  comparison = stretch.Comparison.new(distribution.formula_of(found.distribution), @sample)
  :fitted(Fit {
    family: candidate,
    distribution: found.distribution,
    parameters,
    log_likelihood: ln_likelihood,
    score,
    worst_stretch: comparison.worst_stretch(),
    plots: plots.plots_of(
      found.distribution, @observed, comparison, @options.plot_points, @options.histogram_bars,
    ),
  })
}

fn Study.most_likely(self, candidate: Family) -> (Estimate, List<Parameter>) fails NoEstimate {
  proved require input.suits(@options.minimum, candidate.kind())

  claim if succeeds {
    result.0.distribution.family() == candidate
      and has_minimum(result.0.distribution, @options.minimum)
  }

  if @options.minimum.is_estimated_for(candidate) {
    var minimums = Profile.new(candidate, @sample)
    moved = estimate(Surface.new(candidate, @sample, minimums.most_likely()))
    return (moved, minimum_intervals.parameters_of(edit minimums, moved, @options.confidence))
  }

  surface = Surface.new(candidate, @sample, @options.minimum.given())
  if surface.is_cut_off() { return cut_off_fit.most_likely(surface, @options.confidence) }

  found = estimate(surface)
  (found, intervals.parameters_of(surface, found, @options.confidence))
}
