// What a caller gets back.
import ./criterion { Criterion }
import ./distribution { Distribution }
import ./family { Family }
import ./intervals { Parameter }
import ./minimum { Minimum }
import ./numbers { Finite, NonNegative }
import ./observation { Value }
import ./plots { Plots }
import ./stretch { Stretch }
import ./summary { summary_of }

// A family at its most likely parameters.
pub data Fit {
  family: Family,
  distribution: Distribution,
  parameters: List<Parameter>,
  log_likelihood: F64,
  // This is -2 × the log-likelihood, plus the criterion's penalty. Lower is better.
  score: Finite,
  // Where the observed count is furthest from the expected one. For a continuous family, an exact
  // value on either end is inside it only if there are more values than expected.
  worst_stretch: Stretch,
  plots: Plots,
}

pub type Reason =
  // This is the first such observation, and its position in the caller's list, from 0.
  | cannot_produce(index: Int, value: Value)
  // The data doesn't single out any parameters, as when every value is the same.
  | no_maximum
  // Floats are too coarse or too small to find or hold the most likely parameters.
  | beyond_precision
  // AICc needs at least two more observations than the family has parameters.
  | too_few_observations

Reason is Shown {
  fn text(self) -> Text {
    match self {
      :cannot_produce(index, value) => "it can't produce the observation at index {index}, {value}"
      :no_maximum => "the data doesn't single out its most likely parameters"
      :beyond_precision => "its most likely parameters are beyond what floats can express"
      :too_few_observations => "there are too few observations for the criterion"
    }
  }
}

pub data Exclusion { family: Family, reason: Reason }

pub type Report {
  // The best is first. Families with equal scores stay in the caller's order.
  pub readonly ranking: List<Fit>,
  pub readonly excluded: List<Exclusion>,
  // The total of the observations' counts.
  pub readonly observation_count: Int,
  pub readonly criterion: Criterion,
  pub readonly margin: NonNegative,
  pub readonly minimum: Minimum,
}
  claim every i in 0..@ranking.size {
    every j in i..@ranking.size { @ranking[i].score <= @ranking[j].score }
  }

Report is Shown {
  fn text(self) -> Text { summary_of(self) }
}

pub fn ranked(
  take fits: List<Fit>,
  take excluded: List<Exclusion>,
  observation_count: Int,
  criterion: Criterion,
  margin: NonNegative,
  minimum: Minimum,
) -> Report {
  fits.sort_with((a, b) => a.score < b.score)
  Report { ranking: fits, excluded, observation_count, criterion, margin, minimum }
}

// Returns none if every candidate was excluded.
pub fn Report.best(self) -> read Fit? {
  claim (result is none) == @ranking.is_empty()
  claim if result is some(best) {
    every fit in @ranking { best.score <= fit.score }
  }

  @ranking.first()
}

// Returns the families whose scores are within the margin of the best, beginning with the best
// itself.
pub fn Report.indistinguishable(self) -> List<Family> {
  claim every family: Family {
    result.has(family)
      == @ranking.any(fit => fit.family == family and fit.score <= @ranking[0].score + @margin)
  }

  // Whatever the margin, the best is never left out.
  claim if @ranking.size > 0 { result.has(@ranking[0].family) }

  best = @best() else return []
  @ranking.filter_map(fit => if fit.score <= best.score + @margin { fit.family } else { none })
}
