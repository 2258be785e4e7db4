// Worked examples of a rounded draw, and the rules that it has to keep.
import random
import sim
import tasks
import ../distfit { Family }
import ../tests/support/fits { fit_one }
import ../tests/support/helpers { jobs, tally, typical, varied_continuous, varied_discrete }
import ../tests/support/textbook

const waits = Distribution.exponential(5.0)
const orders = Distribution.poisson(10.0)

fn draws(distribution: Distribution, shares: [F64], step: F64) -> List<F64> {
  shares.map(share => distribution.rounded_quantile(share, step))
}

fn recorded(distribution: Distribution, shares: [F64], step: F64) -> List<F64> {
  shares.map(share => distribution.recorded_quantile(share, step))
}

fn are_in_order(distribution: Distribution, shares: [F64], step: F64) -> Bool {
  draws(distribution, shares, step).is_sorted() and recorded(distribution, shares, step).is_sorted()
}

test "a rounded draw is the nearest multiple of the step" {
  expect [0.25, 1.0, 2.5, 5.0, 10.0].map(step => waits.rounded_quantile(0.5, step))
    == [3.5, 3.0, 2.5, 5.0, 0.0]
}

test "a half goes up, and a zero isn't negative" {
  expect Distribution.logistic(2.5, 1.0).rounded_quantile(0.5, 1.0) == 3.0
  expect Distribution.logistic(-2.5, 1.0).rounded_quantile(0.5, 1.0) == -2.0
  expect Distribution.logistic(-0.2, 1.0).rounded_quantile(0.5, 1.0).bits() == 0
}

test "a very short job is drawn as 0" {
  expect draws(:lognormal(0.0, 1.0), [0.1, 0.9], 1.0) == [0.0, 4.0]
}

test "counts are drawn in whole packs" {
  expect draws(orders, [0.1, 0.5, 0.9], 1.0) == [6.0, 10.0, 14.0]
  expect draws(orders, [0.1, 0.5, 0.9], 6.0) == [6.0, 12.0, 12.0]
  expect draws(orders, [0.1, 0.5, 0.9], 4.0) == [8.0, 12.0, 16.0]
}

test "a fit with a minimum is drawn in ticks" {
  moved = fit_one(:exponential, jobs, :known(30.0)).distribution
  cut = fit_one(:normal, jobs, :known(30.0)).distribution
  expect draws(moved, [0.01, 0.5, 0.95], 5.0) == [30.0, 35.0, 45.0]
  expect draws(cut, [0.01, 0.5, 0.95], 5.0) == [30.0, 35.0, 40.0]
}

test "a draw that floats can't round is the quantile" {
  expect waits.rounded_quantile(0.5, each(1e-20, 5e-324)) == waits.quantile(0.5)
  expect Distribution.logistic(1.6e308, 1.0).rounded_quantile(0.5, 1e308) == 1.6e308
  expect Distribution.lognormal(800.0, 1.0).rounded_quantile(0.3, 1.0) == F64.infinity()
}

fn is_refused(distribution: Distribution, share: F64, step: F64) -> Bool {
  _ = tasks.isolated(() => distribution.rounded_quantile(share, step)) catch _ { return true }
  false
}

test "a bad step is refused, as a bad share is" {
  sim.allow_panics(8)
  distribution = each(typical)
  expect not is_refused(distribution, 0.5, 2.0)
  for bad in [0.0, -1.0, F64.infinity(), F64.nan()] {
    expect is_refused(distribution, 0.5, bad) and is_refused(distribution, bad, 2.0)
  }
}

test "only a discrete distribution needs a whole step" {
  sim.allow_panics(1)
  distribution = each(typical + [orders, :moved(orders, 1.0), :moved(waits, 1.0)])
  expect is_refused(distribution, 0.5, each(2.5, 1e-20))
    == (distribution.family().kind() == :discrete)
}

test "a multiple that's below the minimum gives way to the next one" {
  expect draws(:moved(waits, 31.0), [0.01, 0.5, 0.95], 5.0) == [35.0, 35.0, 45.0]
  expect draws(:moved(:poisson(2.0), 1.0), [0.01, 0.9999], 6.0) == [6.0, 12.0]
  expect draws(fit_one(:exponential, jobs, :estimated).distribution, [0.01], 5.0) == [35.0]
  expect draws(:moved(waits, 0.90000000000001), [0.001], 0.3) == [1.2]
  expect draws(:moved(orders, 3e15 + 1.0), [1e-9], 6.0) == [3e15 + 6.0]
  expect Distribution.cut_off(:normal(0.0, 9.0), -4.0).rounded_quantile(0.01, 5.0).bits() == 0
}

test "a rounded draw may be a minimum that the family is always above" {
  expect draws(:moved(:lognormal(0.0, 1.0), 30.0), [1e-300, 0.1], 5.0) == [30.0, 30.0]
}

test "with a minimum too, a draw whose multiple overflows is the quantile" {
  minimum = each(1.2e308, -1.6e308)
  expect draws(:moved(waits, minimum), [0.3], 1e308) == [minimum]
}

fn with_minimum(base: Distribution, minimum: F64) -> Distribution {
  if base.family().support == :any_number { :cut_off(base, minimum) } else { :moved(base, minimum) }
}

test "a rounded draw is the nearest multiple that the minimum allows" (seed: u64) {
  var rng = random.new(seed)
  for base in typical {
    (unit, lowest) = if base.family().kind() == :discrete { (1.0, 0) } else { (0.1, -20) }
    (minimum, step) = (F64(lowest + rng.below(40)) * unit, F64(1 + rng.below(30)) * unit)
    (distribution, share) = (with_minimum(base, minimum), rng.float())
    quantile = distribution.quantile(share)

    // They're listed from the top, so that a tie goes up.
    multiples = List.filled_by(100, at => ((quantile / step).floor() + F64(50 - at)) * step)
    expect distribution.recorded_quantile(share, step)
      == multiples.min_by(multiple => (multiple - quantile).abs())

    // Any real gap here is at least a tenth.
    allowed = multiples
      .filter(multiple => multiple > minimum - 1e-9)
      .map(multiple => max(multiple, minimum))
    expect distribution.rounded_quantile(share, step)
      == allowed.min_by(multiple => (multiple - quantile).abs())
  }
}

// `rounded_in_order` relies on this to keep the draws of different blocks in order.
test "quantiles are in order from one block of shares to the next" (seed: u64) {
  var rng = random.new(seed)
  cut = varied_continuous[..3].map(base => Distribution.cut_off(base, 1.0))
  for distribution in varied_continuous + varied_discrete + cut {
    for share in [rng.float(), rng.float().ldexp(-rng.below(1060)), 1.0 - rng.float() * 1e-8, 0.5] {
      block = max(share.bits() / share_block, 1)
      ends =
        [block - 1, block, block + 1].filter_map(at => Share.of(F64.from_bits(at * share_block)))
      expect ends.map(end => distribution.quantile(end)).is_sorted()
    }
  }
}

test "a rounded draw doesn't fall where the quantile's last digit does" {
  standard = Distribution.normal(0.0, 1.0)
  shares = [3.7325642988777485e-36, 3.732564298877749e-36]
  expect shares.map(share => standard.quantile(share)) == [-12.5, -12.500000000000002]
  expect are_in_order(standard, shares, each(1.0, 1e-20))
}

// Lists the shares among the floats on either side of this one.
fn shares_around(middle: F64, reach: u8) -> List<F64> {
  first = middle.ordered_bits() - reach
  List
    .filled_by(2 * Int(reach) + 1, at => F64.from_ordered_bits(first + u64(at)))
    .filter(share => 0.0 < share < 1.0)
}

test "neighboring shares draw in order across a halfway point" (seed: u64) {
  var rng = random.new(seed)
  for distribution in typical + typical.map(base => with_minimum(base, 3.0)) {
    share = rng.float().powi(1 + rng.below(8))
    step = 2.0 * distribution.quantile(share).abs()
    if step > 0.0 {
      expect are_in_order(distribution, shares_around(share, 3), step)
    }
  }
}

test "a draw only leaves the quantile where quantiles are out of order" (seed: u64) {
  var rng = random.new(seed)
  distribution = each(Distribution.normal(0.0, 1.0), Distribution.lognormal(0.0, 3.0))
  shares = shares_around(rng.float(), 40)
  quantiles = shares.map(share => distribution.quantile(share))
  drawn = draws(distribution, shares, 5e-324)
  expect drawn.is_sorted()
  for at in 20..shares.size - 20 {
    own = quantiles[at]
    clashes = quantiles[..at].filter(x => x > own) + quantiles[at..].filter(x => x < own)
    expect drawn[at] == own or clashes.has(drawn[at])
  }
}

test "draws are in order at the extreme shares, and at round ones" {
  distribution = each(typical)
  shares = [0.0, F64.smallest_normal(), F64(1).ldexp(-500), 0.25, 0.375, 0.5, 0.75, 1.0].flat_map(
    middle => shares_around(middle, 4)
  )
  step = if distribution.family().kind() == :discrete { 1.0 } else { each(1.0, 1e-15, 5e-324) }
  expect are_in_order(distribution, shares, step)
}

test "a draw as it would be recorded may be below the minimum" {
  minutes = tally([30.0, 35.0, 40.0, 45.0, 50.0, 55.0], 5.0, [26, 47, 17, 6, 3, 1])
  fitted = fit_one(:exponential, minutes, :estimated).distribution
  expect fitted.parameters()[0].1.round_to(3) == 4.922 and fitted.minimum()?.round_to(3) == 31.018
  expect draws(fitted, [0.1, 0.25, 0.27, 0.9], 5.0) == [35.0, 35.0, 35.0, 40.0]
  expect recorded(fitted, [0.1, 0.25, 0.27, 0.9], 5.0) == [30.0, 30.0, 35.0, 40.0]

  batches = Distribution.moved(:geometric(0.5), 1.0)
  expect draws(batches, [0.1], 6.0) == [6.0] and recorded(batches, [0.1], 6.0) == [0.0]
}

test "a cut-off distribution's draw may be recorded below a negative minimum" {
  cut = Distribution.cut_off(:normal(0.0, 9.0), -4.0)
  shares = [0.01, 0.5]
  expect shares.map(share => cut.quantile(share).round_to(3)) == [-3.833, 3.815]
  expect recorded(cut, shares, 5.0) == [-5.0, 5.0] and draws(cut, shares, 5.0) == [0.0, 5.0]
}

test "each observed tick is drawn as recorded, at just the shares that the fit gives it" (
  seed: u32,
) {
  var rng = random.new(seed)
  (family, unit) = each((Family.exponential, 1.0 / 60.0), (Family.geometric, 2.0))
  (first, step) = (1 + rng.below(30), F64(1 + rng.below(10)) * unit)
  counts = List.filled_by(3 + rng.below(3), _ => 10 + rng.below(50))
  ticks = List.filled_by(counts.size, at => F64(first + at) * step)
  fitted = fit_one(family, tally(ticks, step, counts), :estimated).distribution
  model = textbook.model_of(fitted)
  for tick in ticks {
    (below, own) = (model.share(0.0, tick - step / 2.0), model.chance(:rounded(tick, step)))
    expect recorded(fitted, [below + 0.001 * own, below + 0.999 * own], step) == [tick, tick]
  }
}

test "a draw as recorded keeps the other rules of a rounded draw" {
  expect recorded(:logistic(-2.5, 1.0), [0.5], 1.0) == [-2.0]
  expect Distribution.moved(waits, -1.0).recorded_quantile(0.01, 5.0).bits() == 0
  expect recorded(:moved(waits, 31.0), [0.5], 1e-20) == [31.0 + waits.quantile(0.5)]
  expect recorded(:moved(waits, 1.6e308), [0.3], 1e308) == [1.6e308]
}

test "a draw as recorded refuses a bad step too" {
  sim.allow_panics(1)
  (distribution, step) = each((orders, 2.5), (waits, 0.0), (waits, 2.5))
  drawn: F64? = tasks.isolated(() => distribution.recorded_quantile(0.5, step)) catch _ { none }
  expect (drawn is not none) == (distribution == waits and step == 2.5)
}

test "writing minutes as hours doesn't lose the first tick" {
  hours = Distribution.moved(:exponential(5.0 / 60.0), 25.0 / 60.0)
  expect draws(hours, [0.1, 0.39, 0.4], 5.0 / 60.0) == [25.0 / 60.0, 25.0 / 60.0, 0.5]
  expect draws(:moved(:exponential(0.3), 0.9), [0.1], 0.3) == [0.9]
  expect recorded(:moved(:exponential(0.3), 0.9), [0.1], 0.3) == [0.8999999999999999]
  expect draws(:moved(:exponential(0.3), 0.9001), [0.1], 0.3) == [1.2]
}

test "a change of unit draws the same ticks, and none below the minimum" (seed: u32) {
  var rng = random.new(seed)
  per_unit = [3.0, 7.0, 10.0, 60.0, 1000.0, 3600.0, 0.3048, 1e-9][rng.below(8)]
  step = F64(1 + rng.below(30))
  minimum = F64(rng.below(200) - 50) * step + [0.0, 0.0, 0.001][rng.below(3)]
  shares = List.filled_by(10, _ => rng.float()).sorted()
  choice = each(0..3)
  [before, after] = [1.0, per_unit].map(divisor => {
    (lowest, tick) = (minimum / divisor, step / divisor)
    base = [Distribution.exponential(tick), :weibull(0.7, tick), :normal(lowest, tick)][choice]
    drawn = draws(with_minimum(base, lowest), shares, tick)
    expect drawn.is_sorted() and drawn[0] >= lowest
    drawn.map(x => (x / tick).round_to(9))
  }) else panic("there are two units")

  expect after == before
}
