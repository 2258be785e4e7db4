# Notes

## Open questions
- A tick is a multiple as floats have it, so `:rounded(0.3, 0.1)` is taken as 0.30000000000000004, and
  its top is a hair above 0.35. A known minimum of 0.35 then excludes no family, and can pick the
  wrong winner. That follows from rule 14 and from comparing a known minimum in floats. Should a
  tick's top that's above a known minimum only by rounding count as on it?

## Rules that must always hold
1. A family that can't produce one of my observations is never ranked, and I'm told which
   observation it was. No other family is excluded for that reason.
2. Every ranked family is scored on all of my observations, and on nothing else.
3. Discrete and continuous families are never ranked together.
4. The ranking runs from the best score to the worst, and a family is called indistinguishable from
   the best exactly when it's within my margin.
5. Each family that I asked for comes back once, either ranked or excluded with a reason.
6. The parameters that I get are the most likely ones, and each lies inside its interval, which ends
   where the likelihood has dropped as far as my confidence calls for.
7. The stretch that's called a family's worst is the one where its count is furthest from mine.
8. No point of a cumulative or Q-Q plot lies inside a range that's kept whole, short of its top.
9. The observed side of those plots comes from my data alone, and is the same for every ranked
   family.
10. A distribution that has a minimum never draws a value below it, rounded or not, unless I ask for
    the draw as it would be recorded. It gives such values no probability.
11. No minimum from 0 to the ceiling, given as known, makes a moved family more likely than its
    estimated one does, unless it's within rounding of a range's end.
12. A rounded draw is a multiple of my step, wherever floats allow it. A continuous distribution's
    minimum counts as one if a multiple is under it only by rounding.
13. With the same distribution and step, a larger share never gives a smaller rounded draw, in
    either way of rounding.
14. Continuous rounded values that are each within a hundredth of a step of their ticks get the same
    fits and plots as the ticks themselves.

## Other rules
- An observation with a count of 0, such as an empty bin, excludes no family and changes no fit.
- An index in a reason or a problem is a position in the caller's list, from 0.
- A candidate that's named twice is fitted once. Equal scores stay in the caller's order.
- A score that's exactly the margin behind the best is within the margin.
- A `:between` or a `:bin` may have infinite ends. A `:between` whose ends are equal is an exact
  value, and so is a `:rounded` whose step is too fine for a float of its size.
- The ends of a `:rounded` are worked out in floats, but it always includes its own number. For a
  discrete family, a rounded count stands for exactly the counts within half a step.
- A rounded value that's a hundredth of a step from its tick but for rounding is within it, as 1.01 is
  with a step of 1, and 0.67 with a step of 1/3.
- AICc excludes a family unless there are two more observations than it has parameters.
- A family with no most likely parameters is excluded as `:no_maximum`, as a normal is when every
  value is the same, and every discrete family is when all counts are 0, or its minimum.
- A family whose likelihood keeps rising with its minimum free is excluded in the same way, and gets
  no other fit in its place, even if it has one with a known minimum.
- A family is excluded as `:beyond_precision` if rounding could move its log-likelihood by 0.1. That
  takes trillions of observations, or a score above about 2e14.
- It's also excluded as `:beyond_precision` if floats can't locate its peak, as with a lognormal for
  values that differ only in their last digit, or a discrete family for counts of 2^53 or more.
- Counts that vary no more than a Poisson's give a negative binomial with a dispersion of 0, which is
  ranked, and still pays for two parameters.
- A family that does no better than a simpler one that it includes gets the very same fit, and so is
  exactly 2 behind it by AIC. The gamma and Weibull include the exponential, and the negative binomial
  includes the Poisson and the geometric.
- If the data doesn't bound an interval on one side, that end is the parameter's own limit, such as 0
  or infinity. So is an end at which the other parameter would be too large or small for a float.
- In a worst stretch or a histogram's bar, a range that's only partly inside is split in the fit's own
  proportions. So a miss is never invented, but heavy censoring makes a real one look smaller.
- Turnbull's estimate takes an exact value on a continuous range's end to be outside the range. It's
  found by iteration, and is taken as it stands after 1,000 rounds.
- In deciding what's kept whole, continuous ranges whose ends differ only by rounding are the same
  range, and one that covers another but for rounding doesn't cut it. Rounding is a few parts in 1e15
  of the end itself, so an end of 0 only matches 0.
- For a discrete family, `:at_most(4)` is the counts from 0 to 4, and so may be kept whole. For a
  continuous one it has an infinite end, even if the family has no negative values.
- An exact value on either end of a continuous range that's kept whole has a point of its own.
- `plot_points` picks from the points that are left once ranges are kept whole.
- A histogram's edges that differ only by rounding are the same edge. If every value is the same exact
  number, a continuous family's histogram is one bar with no width.
- If all that's below a point and all that's above it miss equally, the worst stretch is the side
  with fewer values.
- A known minimum is compared with a value's ends as floats have them. So a `:rounded(0.1, 0.1)`, whose
  top is 0.15000000000000002, straddles a minimum of 0.15.
- A moved family that only produces values above its minimum draws at least the next float. Its
  rounded draw may be the minimum itself, just as a lognormal's may be 0.
- A rounded draw goes by the multiples as floats have them. With a step of 0.1, a quantile of 0.25 is
  nearer to 0.2 than to 0.30000000000000004.
- Where a quantile's last digits fall as the share rises, rule 13 gives a draw the value of a share
  beside it, even if the step is too fine to round by. The plain quantile keeps its digits.
- A step is too fine for a quantile if adding it to the quantile's absolute value changes nothing.
- Where a cut-off family or an estimated minimum has two peaks within the drop, an interval takes in
  both, and the dip between them.
- In finding the ceiling and the most likely minimum, a range's end that differs only by rounding from
  the smallest exact value, or from the lowest top, is taken to be on it.
- Of equally likely minimums, the estimate is 0, or else a simpler family's, or else the lowest that
  was tried. If 0 ties with a simpler family's other minimum, the two fits differ, and rounding can
  put their scores just over 2 apart.
- If the ceiling is a continuous range's top, the estimate is below it, but its interval may end on
  it. A family whose peak is within a float of that top is excluded as `:beyond_precision`.
- No bar of a histogram, and no stretch of counts, begins below a fit's minimum.
