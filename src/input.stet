// Checks what a caller passes in.
import ./family { Family, Kind }
import ./minimum { Minimum }
import ./observation { Flaw, Observation, flaw_of }

// Why nothing could be fitted. An index is a position in the caller's list, from 0.
pub type Problem =
  | no_candidates
  | mixed_kinds(first: Family, other: Family)
  | no_observations
  | bad_observation(index: Int, flaw: Flaw)
  | counts_overflow
  | bad_minimum

Problem is Shown {
  fn text(self) -> Text {
    match self {
      :no_candidates => "there are no candidate families"
      :mixed_kinds(first, other) =>
        "{first} is {first.kind()} and {other} is {other.kind()}, so they can't be ranked together"
      :no_observations => "there are no observations"
      :bad_observation(index, flaw) => "the observation at index {index} {flaw.description}"
      :counts_overflow => "the observations' counts add up to more than an Int can hold"
      :bad_minimum =>
        "a known minimum has to be finite, and for discrete families a whole number from 0 up"
    }
  }
}

pub spec fn is_one_kind(candidates: [Family]) -> Bool {
  candidates.size > 0 and every family in candidates { family.kind() == candidates[0].kind() }
}

pub spec fn is_usable(observations: [Observation]) -> Bool {
  (every each in observations { flaw_of(each) is none })
    and 0 < observations.sum(each => each.count) <= Int.max_value()
}

// A density and a probability are in different units, so comparing their scores would mean nothing.
pub fn common_kind(candidates: [Family]) -> Kind fails Problem {
  claim succeeds == is_one_kind(candidates)

  first = candidates.first() else fail :no_candidates
  if candidates.first_where(family => family.kind() != first.kind()) is some(other) {
    fail :mixed_kinds(first, other)
  }

  first.kind()
}

// Returns the total of the counts, if each observation makes sense.
pub fn checked_count(observations: [Observation]) -> Int fails Problem {
  claim succeeds == is_usable(observations)
  claim if succeeds { result == observations.sum(each => each.count) }

  var total = 0
  for index, observation in observations {
    if flaw_of(observation) is some(flaw) { fail :bad_observation(index, flaw) }
    total = total.checked_add(observation.count) else fail :counts_overflow
  }

  if total == 0 { fail :no_observations }
  total
}

pub spec fn suits(minimum: Minimum, kind: Kind) -> Bool {
  :known(value) = minimum else return true
  value.is_finite() and (kind == :continuous or (value >= 0.0 and value.floor() == value))
}

pub fn check_minimum(minimum: Minimum, kind: Kind) fails Problem {
  claim succeeds == suits(minimum, kind)

  if minimum is :known(value) and not kind.can_start_at(value) { fail :bad_minimum }
}
