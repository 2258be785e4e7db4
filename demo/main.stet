// A program that uses the package. It picks a distribution for a workshop's repair times, in hours.
import distfit { Observation }

fn repair_times() -> List<Observation> {
  timed = distfit.exact([0.8, 1.3, 1.7, 2.2, 2.4, 2.9, 3.3, 3.8, 4.6, 5.9, 7.4, 11.2])
  from_timesheets = distfit.rounded([0.0, 1.0, 2.0, 2.0, 3.0, 3.0, 4.0, 5.0, 6.0, 9.0], step: 1.0)
  from_last_year = distfit.histogram([0.0, 2.0, 4.0, 8.0, 16.0], [11, 19, 15, 6])
  unfinished = Observation { value: :at_least(12.0), count: 2 }
  timed + from_timesheets + from_last_year + [unfinished]
}

fn main() {
  report = distfit.fit(repair_times(), [:normal, :lognormal, :gamma, :weibull, :exponential])
  Console.print("{report}\n")

  best = report.best() else return
  hours = best.distribution.quantile(0.95).to_fixed(1)
  Console.print("By the {best.family}, 19 repairs in 20 take under {hours} hours.\n")

  Console.print("        hours  observed  expected")
  for bar in best.plots.histogram {
    columns = [bar.observed, bar.expected].map(count => count.to_fixed(1).pad_start(10))
    Console.print(
      "{bar.low.to_fixed(1).pad_start(5)} to {bar.high.to_fixed(1).pad_start(4)}{columns.join("")}"
    )
  }
}
