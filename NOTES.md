# Notes

## Rules that must always hold
1. A family that can't produce one of my observations is never ranked, and I'm told which
   observation it was. No other family is excluded for that reason.
2. Every ranked family is scored on all of my observations, and on nothing else.
3. Discrete and continuous families are never ranked together.
4. The ranking runs from the best score to the worst, and a family is called indistinguishable from
   the best exactly when it's no more than my margin behind.
5. Each family that I asked for comes back once, even if I named it twice, either ranked or excluded
   with a reason.
6. The parameters that I get are the most likely ones, and each lies inside its interval, which ends
   where the likelihood has dropped as far as my confidence calls for.
7. The stretch that's called a family's worst is the one where its count is furthest from mine.
8. No point of a cumulative or Q-Q plot lies inside a range that's kept whole, short of its top.
9. The observed side of those plots comes from my data alone, and is the same for every ranked
   family.
10. A distribution that has a minimum never draws a value below it, rounded or not, unless I ask for
    the draw as it would be recorded. It gives such values no probability.
11. No minimum from 0 to the ceiling, given as known, makes a moved family more likely than its
    estimated one does, unless it's within rounding of a range's end.
12. A rounded draw is a multiple of my step, wherever floats allow it. A continuous distribution's
    minimum counts as one if a multiple is under it only by rounding.
13. With the same distribution and step, a larger share never gives a smaller rounded draw, in
    either way of rounding.
14. Continuous rounded values that are each within a hundredth of a step of their ticks get the same
    fits and plots as the ticks themselves.

## Other rules
These are the ones that neither SPEC.md nor README.md gives.

### Observations
- An observation with a count of 0, such as an empty bin, excludes no family and changes no fit.
- An index in a reason or a problem is a position in the caller's list, from 0.
- A `:between` or a `:bin` may have infinite ends. A `:between` whose ends are equal is an exact value.
- A `:rounded` always includes its own number, and is an exact value if its step is too fine for a
  float of its size. For a discrete family, a rounded count stands for exactly the counts within half
  a step.
- Two continuous numbers differ only by rounding if they're within a few parts in 1e15 of their own
  size, so 0 only matches 0. They're then taken as the same in deciding:
  - whether a rounded value is within a hundredth of a step of its tick, as 1.01 is with a step of 1,
    and 0.67 with a step of 1/3
  - whether two ranges in a plot are the same, or one covers the other and so doesn't cut it
  - where a histogram's edges are
  - whether a range's end is on the smallest exact value, or on the lowest top, in finding the ceiling
    and the most likely minimum.

### Fits
- AICc excludes a family unless there are two more observations than it has parameters.
- A family with no most likely parameters is excluded as `:no_maximum`. That's so for a normal when
  every value is the same, and for every discrete family when all counts are 0, or its minimum. It's
  also so if the likelihood keeps rising with the minimum free, even if a known minimum gives a fit.
- A family is excluded as `:beyond_precision` if rounding could move its log-likelihood by 0.1, or if
  floats can't locate its peak. The first takes trillions of observations, or a score above about
  2e14. The second happens to a lognormal for values that differ only in their last digit, to a
  discrete family for counts of 2^53 or more, and to an estimated minimum whose peak is within a float
  of a continuous range's top.
- A family that does no better than a simpler one that it includes gets the very same fit, and so is
  exactly 2 behind it by AIC. The gamma and Weibull include the exponential. The negative binomial
  includes the geometric and the Poisson, so counts that vary no more than a Poisson's give it a
  dispersion of 0.
- Of equally likely minimums, the estimate is 0, or else a simpler family's, or else the lowest that
  was tried. If 0 ties with a simpler family's other minimum, the two fits differ, and rounding can
  put their scores just over 2 apart.

### Intervals
- If the data doesn't bound an interval on one side, that end is the parameter's own limit, such as 0
  or infinity. So is an end at which the other parameter would be too large or small for a float.
- Where a cut-off family or an estimated minimum has two peaks within the drop, an interval takes in
  both, and the dip between them.
- If the ceiling is a continuous range's top, an estimated minimum is below it, but its interval may
  end on it.

### Stretches and plots
- In a worst stretch or a histogram's bar, a range that's only partly inside is split in the fit's own
  proportions. So a miss is never invented, but heavy censoring makes a real one look smaller.
- If all that's below a point and all that's above it miss equally, the worst stretch is the side
  with fewer values.
- No bar of a histogram, and no stretch of counts, begins below a fit's minimum.
- If every value is the same exact number, a continuous family's histogram is one bar with no width.
- Turnbull's estimate is found by iteration, and is taken as it stands after 1,000 rounds.
- In the cumulative and Q-Q plots, an exact value on either end of a continuous range is outside it,
  and has a point of its own even if the range is kept whole.
- For a discrete family, `:at_most(4)` is the counts from 0 to 4, and so may be kept whole. For a
  continuous one it has an infinite end, even if the family has no negative values.
- `plot_points` picks from the points that are left once ranges are kept whole.

### Draws
- A moved family that only produces values above its minimum has no quantile below the next float.
- A step is too fine for a quantile if adding it to the quantile's absolute value changes nothing.
  Even then, rule 13 may give a rounded draw the value of a share beside it.
