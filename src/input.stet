// Checks what a caller passes in.
import ./family { Family, Kind }
import ./observation { Flaw, Observation, flaw_of }

// Why nothing could be fitted. An index is a position in the caller's list, from 0.
pub type Problem =
  | no_candidates
  | mixed_kinds(first: Family, other: Family)
  | no_observations
  | bad_observation(index: Int, flaw: Flaw)
  | counts_overflow

Problem is Shown {
  fn text(self) -> Text {
    match self {
      :no_candidates => "there are no candidate families"
      :mixed_kinds(first, other) =>
        "{first} is {first.kind()} and {other} is {other.kind()}, so they can't be ranked together"
      :no_observations => "there are no observations"
      :bad_observation(index, flaw) => "the observation at index {index} {flaw.description}"
      :counts_overflow => "the observations' counts add up to more than an Int can hold"
    }
  }
}

pub spec fn is_one_kind(candidates: [Family]) -> Bool {
  candidates.size > 0 and every family in candidates { family.kind() == candidates[0].kind() }
}

pub spec fn is_usable(observations: [Observation]) -> Bool {
  (every each in observations { flaw_of(each) is none })
    and 0 < observations.sum(each => each.count) <= Int.max_value()
}

// A density and a probability are in different units, so comparing their scores would mean nothing.
pub fn common_kind(candidates: [Family]) -> Kind fails Problem {
  claim succeeds == is_one_kind(candidates)

  first = candidates.first() else fail :no_candidates
  if candidates.first_where(family => family.kind() != first.kind()) is some(other) {
    fail :mixed_kinds(first, other)
  }

  first.kind()
}

// Returns the total of the counts, if each observation makes sense.
pub fn checked_count(observations: [Observation]) -> Int fails Problem {
  claim succeeds == is_usable(observations)
  claim if succeeds { result == observations.sum(each => each.count) }

  var total = 0
  for index, observation in observations {
    if flaw_of(observation) is some(flaw) { fail :bad_observation(index, flaw) }
    total = total.checked_add(observation.count) else fail :counts_overflow
  }

  if total == 0 { fail :no_observations }
  total
}
