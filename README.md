# distfit
This package finds which probability distribution fits your observations, so that a simulation can draw durations or sizes like the ones that you've seen. The observations may be exact, rounded, binned or only known to be past a limit. It fits each family that you name by maximum likelihood, ranks the families with a penalty for complexity, and shows where each one misses.

## From observations to a draw
Add the package to a Stet project with `stet add PATH/TO/THIS/FOLDER stats/distfit`. Then there are four steps.
1. Make a list of your observations.
2. Pass it to `fit`, with the families to try.
3. Read the report. It only compares your candidates, so see where the best one misses before you rely on it.
4. To draw a value, take that distribution's `quantile` of a uniform random share, which has to be above 0 and below 1.

```stet
import random
import stats/distfit { Observation, Share }

fn main() {
  timed = distfit.exact([0.8, 1.3, 1.7, 2.2, 2.4, 2.9, 3.3, 3.8, 4.6, 5.9, 7.4, 11.2])
  binned = distfit.histogram([0.0, 2.0, 4.0, 8.0, 16.0], [11, 19, 15, 6])
  unfinished = Observation { value: :at_least(12.0), count: 2 }

  report = distfit.fit(timed + binned + [unfinished], [:normal, :lognormal, :gamma])
  Console.print("{report}")

  best = report.best() else return
  Console.print("19 in 20 take under {best.distribution.quantile(0.95).to_fixed(1)}")

  var rng = random.new(1)
  for _ in 0..3 {
    share = Share.of(rng.float()) else continue  // A share can't be 0.
    Console.print("A simulated job takes {best.distribution.quantile(share).to_fixed(1)}")
  }
}
```
```text
65 observations, ranked by AIC
1. lognormal: 205.48
   log_mean 1.256 (1.06 to 1.446)
   log_sd 0.742 (0.61 to 0.925)
   fits worst above 3.8 and below 11.2: 23.5 observed, 25.9 expected
2. gamma: 207.29, 1.81 behind, indistinguishable from the best (margin 2)
   shape 1.9 (1.263 to 2.762)
   scale 2.377 (1.572 to 3.81)
   fits worst above 3.8 and below 11.2: 23.9 observed, 29.2 expected
3. normal: 232.98, 27.50 behind
   mean 4.43 (3.642 to 5.24)
   sd 3.115 (2.593 to 3.823)
   fits worst from 0 to 4: 38 observed, 23.9 expected
19 in 20 take under 11.9
A simulated job takes 5.2
A simulated job takes 3.6
A simulated job takes 4.0
```
A lower score is better, and each parameter is followed by its 95% interval. demo/main.stet is a longer example.

## What you pass
An `Observation` is a `value` and a `count`, which is 1 by default. `exact(values)`, `rounded(values, step)` and `histogram(edges, counts)` make lists of them, which you can join.

| Value | Means |
|-|-|
| `:exact(x)` | x itself |
| `:rounded(x, step)` | from x - step/2 up to, but not including, x + step/2 |
| `:between(low, high)` | from low to high, including both |
| `:bin(low, high)` | from low up to, but not including, high |
| `:at_least(x)`, `:at_most(x)` | x or beyond |

For continuous families, a rounded value that's within a hundredth of a step of a *tick*, which is a multiple of its step, is taken as that tick. So 0.5833 with a step of 1/12 is fitted and plotted as 7/12, though an exclusion names it as you passed it.

The candidates have to be all continuous or all discrete. `Kind.continuous.families()` and `Kind.discrete.families()` list the catalog.

| Family | Parameters | Produces |
|-|-|-|
| `:normal` | mean, sd | any number |
| `:logistic`, `:gumbel` (of maxima) | location, scale | any number |
| `:lognormal` | log_mean, log_sd | numbers above 0 |
| `:gamma`, `:weibull`, `:loglogistic` | shape, scale | numbers above 0 |
| `:exponential` | mean | 0 and above |
| `:poisson` | mean | 0, 1, 2 … |
| `:geometric` (failures before a success) | probability | 0, 1, 2 … |
| `:negative_binomial` | mean, dispersion, where the variance is mean + dispersion × mean² | 0, 1, 2 … |

`fit` takes `Options` as a third argument, as in `Options { criterion: :bic, margin: 6.0 }`.

| Option | Default | Sets |
|-|-|-|
| `criterion` | `:aic` | the penalty: `:aic`, `:aicc` or `:bic` |
| `margin` | 2 | how far behind the best score a family is still indistinguishable from it |
| `confidence` | 0.95 | the level of the parameters' intervals |
| `plot_points` | 200 | the most points in a plot |
| `histogram_bars` | 20 | how many bars a histogram aims for, from 1 to 10,000 |
| `minimum` | `:absent` | the lowest value that can occur: `:known(x)` or `:estimated` (see below) |

`fit` fails with a `Problem` if there are no candidates or observations, the candidates are of both kinds, the counts overflow, or an observation makes no sense, such as a NaN or a backward range. After those, it fails with `:bad_minimum` if a known minimum isn't finite, or for discrete candidates isn't a whole number from 0 up.

## What you get
A `Report` has a `ranking` of fits, best first, and the families that were `excluded`, each with a reason. `best()` is none if all were excluded. `indistinguishable()` lists the best family and those within the margin of it. Besides its `family`, `log_likelihood` and `score`, a fit has four parts.
- Its `distribution`, such as `:gamma(shape, scale)`, has `density`, `cumulative` and `quantile`. A discrete quantile is the first count at which `cumulative` reaches the share.
- Its `parameters` each have an `estimate`, and a profile-likelihood interval from `low` to `high`.
- Its `worst_stretch` is the range of values where the `observed` and `expected` counts differ the most. That describes the miss, and isn't a test of significance.
- Its `plots` have points for `cumulative` (or P-P), `quantiles` (Q-Q) and `histogram` plots.

## Values that have a minimum
A job may take at least its 30 minutes of setup, and a batch holds at least one item. Give that minimum, or have it estimated. A fit's distribution, worst stretch and plots stay in your own units.

```stet
import stats/distfit { Distribution, Options }

fn main() {
  minutes = distfit.exact([31.0, 32.0, 34.0, 37.0, 41.0])
  known = distfit.fit(minutes, [:exponential, :normal], Options { minimum: :known(30.0) })
  estimated = distfit.fit(minutes, [:exponential], Options { minimum: :estimated })
  Console.print("{known}\n{estimated}")

  job = Distribution.moved(:gamma(1.7, 3.0), 30.0)
  Console.print("Half take under {job.quantile(0.5).to_fixed(1)}")
}
```
```text
5 observations, ranked by AIC, with a known minimum of 30
1. exponential: 28.09
   mean 5 (2.33 to 13.94)
   fits worst from 31 to 41: 5 observed, 3.5 expected
2. normal (cut off): 29.46, 1.36 behind, indistinguishable from the best (margin 2)
   mean 31.32 (-Infinity to 38.12)
   sd 5.62 (2.38 to Infinity)
   fits worst above 32 and below 37: 1 observed, 2.5 expected
5 observations, ranked by AIC
1. exponential: 28.11
   mean 4.1 (1.91 to 11.43)
   minimum 30.9 (28.9797 to 30.9)
   fits worst above 31 and below 37: 2 observed, 3.8 expected
Half take under 34.1
```

**A known minimum** isn't a parameter, and adds no penalty.
- Each family that starts at 0 is moved to start there, as in `:moved(:gamma(shape, scale), 30.0)`. Its parameters describe the part above the minimum. The exponential and the discrete families produce the minimum itself, and the others only values above it.
- The normal, logistic and Gumbel are cut off there, as in `:cut_off(:normal(mean, sd), 30.0)`, and what's left is scaled up to a total of 1. Their parameters describe the uncut curve.
- A cut-off curve turns into an exponential as its mean or location falls. If it never beats that, it's excluded as `:no_maximum`, and if it only just does, its intervals have open ends.
- An observation that a family now can't produce excludes it. A range that straddles the minimum counts for its upper part.

**An estimated minimum** is each family's own most likely one, from 0 up to a ceiling. The normal, logistic and Gumbel get none, and are fitted as usual.
- The ceiling is the lowest top of any observation, which for a discrete family is the last count that it holds. For a continuous family, it also stays below the smallest exact value, by a tenth of the distance to the next higher exact value or finite end of a range. If there's none, or that falls below 0, the ceiling is 0.
- The minimum is the fit's last parameter, named "minimum", and is a whole number for a discrete family. Every criterion charges for it, even when it's 0, as it is if no other does better.
- Its interval stops at 0 and at the ceiling. The other parameters' intervals leave it free to move.

You can build a `:moved` or `:cut_off` distribution yourself, from a base of the right family that has no minimum yet. `minimum()` returns its minimum, and `parameters()` just its base's.

## Drawing in ticks or packs
Two methods of any distribution return the multiple of your step that's nearest to `quantile(share)`, counting from 0. They differ only where that multiple is below the distribution's minimum.
- `rounded_quantile(share, step)` then gives the next multiple, which raises the draws' mean. Use it when your simulation relies on the minimum, as with a batch of at least one item.
- `recorded_quantile(share, step)` still gives the nearest. Use it when the draws should look like your records, above all after you fit `:rounded` values with an estimated minimum. That minimum is often above your lowest tick, which `rounded_quantile` would never draw.

```stet
import stats/distfit { Distribution }

fn main() {
  job = Distribution.moved(:exponential(5.0), 31.0)
  for share in [0.1, 0.7, 0.95] {
    minutes = job.rounded_quantile(share, step: 5.0)
    recorded = job.recorded_quantile(share, step: 5.0)
    Console.print("{job.quantile(share).to_fixed(1)} is drawn as {minutes}, or recorded as {recorded}")
  }
}
```
```text
31.5 is drawn as 35, or recorded as 30
37.0 is drawn as 35, or recorded as 35
46.0 is drawn as 45, or recorded as 45
```
The step has to be finite and above 0, and for a discrete distribution a whole number. A half goes up, so -2.5 gives -2 with a step of 1. A draw may be 0, or the minimum itself, even for a lognormal. A larger share never gives a smaller draw.

## Ranges in the plots
The observed shares in the cumulative and Q-Q plots are Turnbull's estimate from all of your observations. They come from your data alone, and are the same for every ranked family. The data can't say where a range's values lie inside it, so the plots follow this rule:
- An observation *cuts* a range if it covers some of that range but not all. For a continuous family, an exact value on a range's end doesn't cut it, nor does a range that only touches it, even if their ends differ by rounding. For a discrete family, a range is the counts that it holds, and its top is the last of them. A range of one count is an exact value.
- Observations of the same range are one range, with their counts added.
- A range with two finite ends is *kept whole* if the counts of the observations that cut it add up to less than its own count, and also to less than 100.
- A range that's kept whole has one point at its top, with the whole share up to there, and no point inside it. If one such range lies inside another, only the outer one is drawn. The Q-Q plot leaves out a point whose share is 1.

Any other range's count goes to the finer observations inside it, so exact values with lower limits give the Kaplan-Meier estimate.

## What's proved
These rules are proved for every call that finishes.
- `exact`, `rounded` and `histogram` make one observation of each value or bin, in order, and a histogram's bins leave out their tops.
- `fit` fails just when your request has one of the problems under "What you pass".
- Each candidate comes back exactly once, ranked or excluded.
- A family that can't produce some observation is excluded, naming the first such observation, and no other family is given that reason. That holds for every form of value, with or without a known minimum. A rounded value's ends are taken as floats compute them, and it's only ever moved to a tick whose range holds it.
- `:too_few_observations` is only given under AICc, to a family that doesn't have two more observations than parameters.
- Each ranked family's score is its penalty less twice its log-likelihood, and the function that works out that likelihood is given your whole list.
- Each ranked distribution has the minimum that you gave, or none if you asked for none. With an estimated one, just the families that start at 0 are moved.
- Discrete and continuous families are never ranked together.
- The ranking is in order of score, and equal scores are in your order. `indistinguishable()` has exactly the families within your margin of the best.
- The search for the worst stretch skips none of the places that it's given, however many there are.
- A distribution that has a minimum has no `quantile` or `rounded_quantile` below it, and its density and cumulative share are 0 below it.
- A rounded draw is never a negative zero, in either way of rounding.

## What's only tested
Everything else is only tested. Fixed samples are compared with values that were worked out separately at high precision. Generated ones, of up to a few hundred values, are judged by slow models such as tests/support/textbook.tests, which shares no arithmetic with the package. The tests check these things:
- The parameters and an estimated minimum are the most likely ones, and their intervals are right. The tests search from a few starts, so they could miss a distant second peak.
- The log-likelihood counts each observation with the right range and probability, and just the values within a hundredth of a step of a tick are moved to it.
- The penalty is right, and an estimated minimum counts as a parameter, both there and for `:too_few_observations`.
- A family that could be fitted isn't excluded as `:no_maximum` or `:beyond_precision`, and a request that fails names the right problem.
- The worst stretch is really the worst, and its counts and the plots are right.
- A rounded draw is the nearest multiple that's allowed, and a larger share never gives a smaller one.
- The true family comes back from up to a million values.
- A call finishes and doesn't panic, even with extreme numbers and counts. How accurate those fits are is only tested in a few cases, such as a Poisson's mean for counts up to a trillion.

## Limits
**A bad argument panics.** That's so for an option that's out of range, a `histogram` without one more edge than counts, and a bad argument to a distribution, such as a discrete one's minimum or step of 1.5.

**Some data can mislead.**
- Rounded values that are more than a hundredth of a step off their ticks stay as given, and can give the wrong winner and plots. That happens to 5-minute ticks in hours to two decimals, so round those again first.
- In the plots, a few values inside an open-ended range stand for all of its count, which can make a good fit look bad there.

**An estimated minimum is rough.**
- The ceiling's tenth is a convention. A likelihood can grow without end as the minimum nears an exact value, so when the estimate is on the ceiling, the tenth decides its score.
- So that a clock's last digit can't set the ceiling, it passes over any value or end that's barely above the smallest exact value. The gap has to be under a millionth both of that smallest value, and of its distance to the highest finite value or end. The values are still scored as you gave them. Values that were meant to be equal, but differ by more, can pick the wrong winner, so round them again first.
- Intervals near the ceiling may not hold the true value as often as your confidence says. With coarse bins, the minimum's may run all the way from 0 to the ceiling.
- The search tries a few dozen minimums and closes in on each peak, so it could miss a very narrow one.
- A family whose peak is too near the ceiling for floats is excluded as `:beyond_precision`. It may still fit with a known minimum.

**A float's last digits can matter.**
- A known minimum is compared with values and ends as floats have them, so a range whose top is a hair above the minimum excludes no continuous family. For example, `:rounded(0.3, 0.1)` ends a hair above 0.35, and `:rounded(0.1, 0.1)` a hair above 0.15. Such a minimum, or one that's a hair under the smallest exact value, can pick the wrong winner. One that's within rounding of a range's end may also beat the estimated minimum.
- Rounding can decide a tie in a discrete quantile, so `:geometric(0.5)` at 7/8 gives 3, and not 2.
- A multiple is a whole number times the step, as floats multiply them. With a step of 0.1, a quantile of 0.25 is nearer to 0.2 than to 0.30000000000000004.
- If floats can't hold the multiple, or the step is too fine for a number of that size, a draw is the plain quantile, and a rounded value stays as given.
- If a multiple is under a continuous distribution's minimum only by rounding (a few parts in 1e15), `rounded_quantile` gives the minimum itself in its place. So with a step of 0.3, a minimum of 0.9 is drawn as 0.9, and recorded as 0.8999999999999999.
- A normal's or a lognormal's `quantile` can fall in its last digits as the share rises. Where that would put two rounded draws out of order, one takes the other's value.
- A distribution that you build yourself may give NaN if the product or the reciprocal of its parameters is beyond floats, as with `:gamma(1e-300, 1e-100)`.

## Times
Time grows with the number of different observations. All the families of a kind take about this long together:

| Observations | Minimum | Seconds |
|-|-|-:|
| A million values on a thousand ticks | absent | 1 |
| 100,000 different exact values | absent | 5 |
| A million of them | absent | 60 |
| 5,000 different exact values | estimated | 6 |
| 50,000 of them | estimated | 65 |
| 5,000 weights of about 500 g, rounded to the milligram, or other very narrow ranges | estimated | 20 |
| 5,000 different ranges that are each a tenth of a standard deviation wide | estimated | 35 |
| 5,000 different ranges that are each nearly a standard deviation wide | estimated | 115 |
| 1,000 long-tailed job times in whole seconds | estimated | 3 |
| 365 counts of about a million, rounded to 10 | estimated | 1 |

A known minimum takes two or three times as long as none. With none, ranges that all differ take two or three times as long as exact values if they're under about a tenth of the values' standard deviation wide, and six times if they're wider.

A rounded draw costs two quantiles, or up to about twenty if the step is under a billionth of the distribution's spread.
