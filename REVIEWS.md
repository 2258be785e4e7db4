# Reviews

## 2027-01-08, at f5e8c9b
Two bugs, both minutes of work where seconds would do. No panic, and no wrong score, interval or draw, was found, apart from the cases under "For the owner to decide".

### Bugs
**1. Closely grouped rounded values take 17 minutes with an estimated minimum.** These are 5,000 weights of about 500 g, read to the milligram:
```stet
import distfit { Distribution, Kind, Options }

fn main() {
  fill = Distribution.normal(500.0, 5.0)
  grams = List.filled_by(5000, i => fill.rounded_quantile((F64(i) + 0.5) / 5000.0, 0.001))
  options = Options { minimum: :estimated }
  report = distfit.fit(distfit.rounded(grams, 0.001), Kind.continuous.families(), options)
  Console.print("{report}")
}
```
- Right: about a minute, which is what README.md gives for all eight families on 5,000 different ranges. The machine isn't slow: the same values as `exact` take 6.5 s, where README.md says 6.
- Seen: 17 minutes 17 seconds, built by `stet build`. Without the gamma it's 89 s.
- With a step of 0.01 there are only 2,145 different ranges, and the gamma alone takes 118 s. The other seven together take 16 s.
- With no minimum, the 5,000 ranges take 12.8 s and the exact values 0.28 s. That's 45 times as long, where README.md says about six.

**2. A year of large rounded counts takes over a minute with an estimated minimum.** Draw 365 values from `:negative_binomial(1e6, 2e-6)` by `rounded_quantile((F64(i) + 0.5) / 365.0, 10.0)`. Fit `rounded(values, 10.0)` with the three discrete families and `minimum: :estimated`.
- Right: a few seconds, for so small a sample. The same values as `exact` take 0.4 s.
- Seen: 78 s. Without the negative binomial it's 0.4 s. Another 365 counts, near 1e9 with an sd of 1e5 and rounded to 1,000, took 194 s.

### For the owner to decide
README.md or NOTES.md allows each of these, but each could hurt a user, and the first three come with no warning.

1. **A fit to ticks may never draw the lowest tick that was observed.** Fit 30, 35, 40, 45, 50 and 55, rounded to 5, with the counts 26, 47, 17, 6, 3 and 1 and an estimated minimum. The best fit is an exponential from 31.018. With a step of 5 it never draws 30, which is 26% of the data, and draws 35 73% of the time, against 47%. The mean rises from 35.8 to 37.1. The ticket's nearest multiple would give 30. README.md's way out, a minimum that's a multiple, isn't open to someone who has it estimated. Should a rounded draw be allowed below the minimum? This is the first open question in NOTES.md.
2. **A change of unit can lose the first tick.** `:moved(:exponential(5.0), 25.0)` with a step of 5 draws 25 minutes 39% of the time. Divide all three numbers by 60, for hours, and it never does: 78% of draws are half an hour, against 38%. As floats, 5 × (5/60) is just under 25/60. Should a multiple that differs from the minimum only by rounding count as on it?
3. **A change of unit can turn an exclusion into a misleading ranking.** Fit 1, 2, 2, 3, 3, 3, 4, 4, 5 and 7, rounded to 1, with a known minimum of 1.5. Every continuous family is excluded, naming the 1. Write the same in tenths (0.1 to 0.7, a step of 0.1 and a minimum of 0.15) and none is. A gamma with a shape of 0.13 then wins by 8.2, on the probability that it gives to a range one float wide. With a minimum of 0.14, the exponential wins. Should a top that differs from a known minimum only by rounding count as on it, as it does for an estimated one?
4. **An estimated minimum can exclude the better family on a small histogram.** Fit the gamma and the exponential to the edges 0, 10, 20, 90 and 100, with the counts 2, 30, 0 and 1. The gamma is excluded as `:beyond_precision`, and the exponential is best, with a log-likelihood of -27.3. With a known minimum of 9.9, the gamma's is -23.8. That's in keeping with the ticket's answer on a rising likelihood. Should the reason say that a known minimum would give a fit?

Two small things: in bug 1 the gamma's minimum is 0.000001364, where a step of 0.01 gives 0. And the tie that README.md names, `:geometric(0.5)` at 7/8, makes a pack of 6 come out as 6 and not 0.

### What was tried
All of it went through a caller that isn't committed.
- 40,000 rounded draws from every family, with and without a minimum, against exact fractions. 144 runs of 400 neighboring shares, across halfway points, were in order.
- 1,500 samples that mix every form of value, and 4,000 lumpy ones with many ties and counts up to 100,000, with each kind of minimum. Log-likelihoods, estimates and the ends of intervals were compared with separate arithmetic and a separate search. Eleven disagreements were followed up, including the largest, and were the checker's own errors.
- On those samples, histograms added up, and no bar missed by more than the worst stretch. On 1,500 of them, plots were in order and had the same observed side for every family. Reversing 500 changed nothing.
- All values alike, one failure among limits, a far outlier, timestamps, and the time for the same data as exact and as rounded, with and without an estimated minimum.
- Not tried: a million values, and the plots against a separate Turnbull estimate.

## 2027-01-08, a second look, at f81b2b3
The code is the same as above, so those two bugs stand. This review looked where that one didn't, and found one more slow fit. It found no panic or wrong number, but values that are a hair off can mislead, as "For the owner to decide" shows.

### Bug
**1,000 long-tailed durations in whole seconds take over a minute with an estimated minimum.** It's like bug 1 above, but these values are few and widely spread, so a fix for that one should be tried here too.
```stet
import distfit { Distribution, Kind, Options }

fn main() {
  job = Distribution.moved(:lognormal(5.0, 2.0), 30.0)
  seconds = List.filled_by(1000, i => job.rounded_quantile((F64(i) + 0.5) / 1000.0, 1.0))
  options = Options { minimum: :estimated }
  report = distfit.fit(distfit.rounded(seconds, 1.0), Kind.continuous.families(), options)
  Console.print("{report}")
}
```
- Right: about 8 s. There are 641 different ranges, and README.md gives a minute for 5,000. The same values as `exact` take 0.9 s, and the ranges with no minimum take 1.2 s.
- Seen: 81 s, built by `stet build`. Without the gamma it's 36 s. With 10,000 draws, which are 2,680 ranges, it's 2 minutes.

### For the owner to decide
README.md or NOTES.md allows each of these, but each misleads with no warning.

1. **With an estimated minimum, the last digit of one exact value can pick the winner.** Fit all continuous families to 3.1, 3.1, 3.3, 3.4, 3.5, 3.6, 3.7, 3.8, 3.9, 4, 4.2 and 4.5. The exponential is best, at 15.54. Now get the first two from a clock, as `11.2 - 8.1` and `12.3 - 9.2`, which differ by 2e-15. The ceiling's tenth is taken of that gap, and a gamma with a shape of 0.138 wins at -68.04. It puts 70% of its values below 3.3, where the data has 17%. Among 200 such differences, a gamma won by 38 where the Weibull should have. Should exact values that differ only by rounding count as one for the ceiling, as a range's end does?
2. **Ticks that were saved to four decimals can do the same.** Take 30, 35, 40, 45, 50 and 55 minutes, with the counts 26, 47, 17, 6, 3 and 1, in hours, as `:rounded` with a step of 1/12. With an estimated minimum the exponential is best, at 270.48. Write them as 0.5, 0.5833, 0.6667, 0.75, 0.8333 and 0.9167, and a gamma with a shape of 0.078 wins by 25. The first two ranges now overlap by an eighth of a second, and the gamma puts 48% of its values in that overlap. Should a rounded value that's very near a multiple of its step be taken as that multiple, or should README.md say to round it again first?
3. **Such slivers also make a good fit plot as a bad one, with no minimum.** Turnbull's estimate moves both neighbors' counts into their overlap. The answer to 2 would settle this too.
   - Fit the lognormal to 0.3333, 0.4167, 0.5, 0.5833, 0.6667 and 0.75, with a step of 1/12 and the counts 10, 30, 30, 20, 7 and 3. At 0.458 the cumulative plot shows 58% observed against 39% fitted, where the data has 40%.
   - Float subtraction is enough. For k from 1 to 5, with 10, 30, 30, 20 and 10 values of i from 0, take `F64(160 + i + k) / 10.0 - F64(160 + i) / 10.0`, rounded to 0.1. Each is within 3e-15 of a tenth. The normal's plot shows 82% at 0.35, where the data has 70%, and has no point at 0.45. README.md says that ranges only touch "even if their ends differ by rounding". Only NOTES.md limits that to a few parts in 1e15 of the end.

Two small things: a known minimum inside an overlap that's a few floats wide can beat the estimated one, by 7 in log-likelihood in one sample, so rule 11 has an exception that it doesn't name. And a change of unit moved a histogram's edges in 52 of 2,000 samples. In the five that were looked at, one or two edges differed, and the counts followed them.

### What was tried
All of it went through a caller that isn't committed, which got the package by `stet add`.
- The cumulative plots of 2,000 mixes of exact values, ranges and limits, of both kinds, against a separate Turnbull estimate. The five that differed by over 0.001 agreed once the checker ran longer.
- `density`, `cumulative` and `quantile` of about 4,000 distributions, moved and cut off too, against 60-digit arithmetic, out to the shares 2^-53 and 1 - 2^-53.
- 2,000 samples, each also scaled by a factor from 1e-9 to 1e6. Exclusions, log-likelihoods, intervals, worst misses and observed shares agreed.
- 1,500 samples such as life tables, detection limits, mixed steps and top-coded counts, at five levels of confidence. The intervals were nested, and none of 20 known minimums beat an estimated one. The 13 small samples that excluded a family as `:no_maximum`, with no point common to all their values, looked fair by hand.
- Times. A million exact values took 75 s and a million rounded ones 2 s, as README.md says. 20,000 censored values, a known minimum on 100,000 values and 10,000 bars each took under 12 s. The slowest quantile took half a millisecond.
- Printed reports for tiny, negative, zero-heavy and two-bin samples, and for a single value.
