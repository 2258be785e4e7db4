// What a caller knows about the values that they observed, and which families can produce them.
import ./family { Family, Kind }
import ./numbers { Finite }
import ./span { Span }
import ./ticks

pub type Value =
  | exact(F64)
  // The true value was nearer to this one than to those a step away, and a half was rounded up.
  // Continuous families take a value within a hundredth of a step of a multiple as that multiple.
  | rounded(value: F64, step: F64)
  // This includes both ends.
  | between(low: F64, high: F64)
  // This includes `low` but not `high`, so that a histogram's bins don't overlap.
  | bin(low: F64, high: F64)
  | at_least(F64)
  | at_most(F64)

Value is Shown {
  fn text(self) -> Text {
    match self {
      :exact(x) => "exactly {x}"
      :rounded(x, step) => "{x} to the nearest {step}"
      :between(low, high) => "between {low} and {high}"
      :bin(low, high) => "from {low} to under {high}"
      :at_least(x) => "at least {x}"
      :at_most(x) => "at most {x}"
    }
  }
}

// A value, and how many times it was seen. One that was seen 0 times has no effect on a fit.
pub data Observation { value: Value, count: Int = 1 }

// Why an observation means nothing.
pub table Flaw   | description: Str {
  not_finite     | "isn't a finite number"
  bad_step       | "needs a finite step above 0"
  empty_range    | "has no numbers in its range"
  negative_count | "has a negative count"
}

pub fn flaw_of(observation: Observation) -> Flaw? {
  // Nothing that makes sense is refused, and nothing else gets in.
  claim (result is none)
    == (observation.count >= 0 and match observation.value {
      :exact(x) | :at_least(x) | :at_most(x) => x.is_finite()
      :rounded(x, step) => x.is_finite() and 0.0 < step < F64.infinity()
      :between(low, high) => low <= high and low < F64.infinity() and high > -F64.infinity()
      :bin(low, high) => low < high
    })

  if observation.count < 0 { return :negative_count }
  match observation.value {
    :exact(x) | :at_least(x) | :at_most(x) | :rounded(x, _) if not x.is_finite() => :not_finite
    :rounded(_, step) if not (step > 0.0 and step.is_finite()) => :bad_step
    :between(low, high) if not (low < high or (low == high and low.is_finite())) => :empty_range
    :bin(low, high) if not (low < high) => :empty_range
    else => none
  }
}

// The numbers from `low` to `high`, where either may be infinite.
data Range { low: F64, high: F64, includes_high: Bool = true }

fn range_of(value: Value, kind: Kind) -> Range {
  match value {
    :exact(x) => Range { low: x, high: x }
    :rounded(given, step) => {
      // Ticks that are a hair off would overlap by a sliver, and a continuous curve could pile both
      // of their counts into it.
      x = if kind == :continuous { ticks.snapped(given, step) } else { given }

      // If the step is too fine for a float of this size, either end may round to x itself, which
      // has to stay inside.
      high = x + step / 2.0
      Range { low: x - step / 2.0, high, includes_high: high == x }
    }
    :between(low, high) => Range { low, high }
    :bin(low, high) => Range { low, high, includes_high: false }
    :at_least(x) => Range { low: x, high: F64.infinity() }
    :at_most(x) => Range { low: -F64.infinity(), high: x }
  }
}

// Returns the lowest count that isn't below the range or the minimum. It may be above the range.
fn Range.first_count(self, minimum: Finite = 0.0) -> F64 {
  claim result >= minimum
  claim not (result < @low)

  prove if not @low.is_nan() { @low.ceil() >= @low }
  if @low > minimum { @low.ceil() } else { minimum.ceil() }
}

fn Range.last_whole_number(self) -> F64 {
  if @includes_high { @high.floor() } else { @high.ceil() - 1.0 }
}

// Says whether this is one of the family's numbers.
spec fn is_possible(family: Family, x: F64, minimum: Finite?) -> Bool {
  start = minimum else 0.0
  x.is_finite() and match family {
    :normal | :logistic | :gumbel => minimum is none or x >= start
    :lognormal | :loglogistic | :weibull | :gamma => x > start
    :exponential => x >= start
    :poisson | :geometric | :negative_binomial => x >= start and x.ceil() == x
  }
}

// Says whether x could be the true count behind what was recorded.
spec fn stands_for(value: Value, x: F64) -> Bool {
  match value {
    :exact(seen) => x == seen
    :rounded(seen, step) => x == seen or seen - step / 2.0 <= x < seen + step / 2.0
    :between(low, high) => low <= x <= high
    :bin(low, high) => low <= x < high
    :at_least(low) => low <= x
    :at_most(high) => x <= high
  }
}

// Says whether the family gives the value any probability, or for an exact one, any density.
pub fn can_produce(family: Family, value: Value, minimum: Finite? = none) -> Bool {
  claim if value is :exact(x) and x.is_finite() { result == is_possible(family, x, minimum) }

  // A continuous family can produce a range unless the range is wholly below its values.
  claim if family.kind() == :continuous {
    spec start = minimum else 0.0
    spec is_endless = minimum is none and family is :normal | :logistic | :gumbel

    match value {
      :between(low, high) | :bin(low, high) if low < high => result == (is_endless or high > start)
      :at_most(high) => result == (is_endless or high > start)
      :at_least(_) => result
      :between(x, high) if x == high and x.is_finite() => result == is_possible(family, x, minimum)
      :rounded(x, step) if x.is_finite() and step > 0.0 =>
        result == (is_possible(family, x, minimum) or ticks.snapped(x, step) + step / 2.0 > start)
      else => true
    }
  }

  // A discrete family can produce a value just when it stands for some count.
  claim if family.kind() == :discrete and flaw_of(Observation { value }) is none {
    result == any x: F64 { is_possible(family, x, minimum) and stands_for(value, x) }
  }

  // Nobody loses a family because a number that it can produce was recorded less exactly.
  claim if flaw_of(Observation { value }) is none and value is :rounded(x, _) {
    if is_possible(family, x, minimum) { result }
  }

  range = range_of(value, family.kind())
  bottom = minimum else 0.0

  proof if value is :rounded(x, step) { rounding_keeps_value(x, step) }

  // If any count is in the range, the lowest one that isn't below it is.
  spec lowest = range.first_count(bottom)
  prove if family.kind() == :discrete and flaw_of(Observation { value }) is none {
    is_possible(:poisson, lowest, minimum)
      and stands_for(value, lowest)
        == (lowest < range.high or (lowest == range.high and range.includes_high))
  }

  prove every x: F64 {
    if is_possible(:poisson, x, minimum) and range.low <= x { lowest <= x }
  }

  match family.support {
    :any_number if minimum is none => true
    :above_zero => range.high > bottom
    :any_number | :zero_or_above =>
      range.high > bottom or range.low == bottom or (value is :rounded(x, _) and x == bottom)
    :counts => {
      first = range.first_count(bottom)
      first < range.high or (first == range.high and range.includes_high)
    }
  }
}

proof fn rounding_keeps_value(x: F64, step: F64) {
  claim if x.is_finite() and step > 0.0 { x - step / 2.0 <= x <= x + step / 2.0 }
}

pub fn span_of(observation: Observation, kind: Kind) -> Span {
  range = range_of(observation.value, kind)
  count = F64(observation.count)
  match kind {
    :continuous => Span { low: range.low, high: range.high, count }
    // Half a step could be rounded if it were added to a huge count, but a whole number isn't.
    :discrete if observation.value is :rounded(x, step) and x >= 0.0 and x == x.floor() => {
      (below, above) = ((step / 2.0).floor(), max((step / 2.0).ceil(), 1.0))
      Span { low: max(x - below, 0.0), high: x + above, count }
    }
    :discrete => {
      // A value that holds no count has no width. It excludes every discrete family, so it's never
      // scored.
      first = range.first_count()
      Span { low: first, high: max(range.last_whole_number() + 1.0, first), count }
    }
  }
}
