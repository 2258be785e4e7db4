import math
import random

test "a number goes to its nearest multiple, and a half goes up" {
  for (x, step, multiple) in [
    (3.466, 0.25, 3.5),
    (3.466, 10.0, 0.0),
    (2.5, 1.0, 3.0),
    (-2.5, 1.0, -2.0),
    (9.0, 6.0, 12.0),
    (0.49999999999999994, 1.0, 0.0),
    (-0.5000000000000001, 1.0, -1.0),
    (0.29, 0.1, 0.30000000000000004),
    (0.25, 0.1, 0.2),
    (4503599627370497.0, 1.0, 4503599627370497.0),
    (9007199254740991.0, 3.0, 9007199254740992.0),  // The product …993 is rounded to this.
    (1e-323, 2.5e-323, 0.0),
    (5e-324, 1e-323, 1e-323),
  ] {
    expect nearest_multiple(x, step) == multiple
  }
}

test "a multiple is never a negative zero" {
  expect nearest_multiple(each(-0.5, -0.2, -5e-324, -0.0), each(1.0, 1e308)).bits() == 0
}

test "a number stays as it is if the step is too fine for it" {
  x = each(3.466, -3.466, F64.max_value(), F64.infinity(), -F64.infinity())
  expect nearest_multiple(x, each(2e-16, 1e-20, 5e-324)) == x
}

test "a number stays as it is only if the multiple that overflows is the nearer one" {
  sign = each(1.0, -1.0)
  expect nearest_multiple(sign * 1.6e308, 1e308) == sign * 1.6e308
  expect nearest_multiple(sign * 1.4e308, 1e308) == sign * 1e308

  step = F64(1).ldexp(1023)
  expect nearest_multiple(1.5 * step, step) == 1.5 * step
  expect nearest_multiple(-1.5 * step, step) == -step
}

// Tries the multiples near x from the lowest up, and compares their distances with no rounding.
fn slow_nearest(x: F64, step: F64) -> F64 {
  if x.abs() + step == x.abs() { return x }

  count = (x / step).to_int() else panic("the step isn't too fine")
  var best = F64(count - 8) * step
  for whole in count - 7..=count + 8 {
    multiple = F64(whole) * step
    if math.exact_sum([multiple, -x, best, -x]) <= 0.0 { best = multiple }
  }

  best
}

// Lists, in order, the floats around a random multiple or halfway point, or a power of 2 near one.
fn close_numbers(step: F64, edit rng: random.Rng) -> List<F64> {
  point = (rng.float() - 0.5).ldexp(rng.below(60)).round() / 2.0 * step
  middle = if rng.below(4) == 0 { point.sign().ldexp(point.frexp().1) } else { point }
  List
    .filled_by(9, at => F64.from_ordered_bits(middle.ordered_bits() - 4 + u64(at)))
    .filter(x => not x.is_nan())
}

test "rounding agrees with a search of the multiples" (seed: u64) {
  var rng = random.new(seed)
  for _ in 0..200 {
    step = (1.0 + F64(rng.below(20)) / 20.0).ldexp(rng.below(2000) - 1074)
    for x in close_numbers(step, edit rng) {
      expect nearest_multiple(x, step) == slow_nearest(x, step)
    }
  }
}

test "rounding keeps numbers in order, also where floats run out" (seed: u64) {
  var rng = random.new(seed)
  for exponent in [-1074, -1070, -3, 0, 970, 1000, 1020, 1023] {
    for _ in 0..50 {
      step = (1.0 + F64(rng.below(20)) / 20.0).ldexp(exponent)
      expect close_numbers(step, edit rng).map(x => nearest_multiple(x, step)).is_sorted()
    }
  }
}

test "a number is only snapped from within a hundredth of a step, however that was rounded" {
  for (x, step, taken) in [
    (1.009, 1.0, 1.0),
    (-0.991, 1.0, -1.0),
    (0.04, 5.0, 0.0),
    (0.3, 0.1, 0.30000000000000004),
    (1.01, 1.0, 1.0),
    (2.01, 1.0, 2.0),
    (0.33, 1.0 / 3.0, 1.0 / 3.0),
    (0.67, 1.0 / 3.0, 2.0 / 3.0),
    (1.010000000001, 1.0, 1.010000000001),
    (1e14 + 0.015625, 1.0, 1e14 + 0.015625),
    (3.466, 3e-17, 3.466),
    (3.466, 5e-324, 3.466),
    (F64.max_value(), 0.899e308, F64.max_value()),
  ] {
    expect snapped(x, step) == taken
  }
}
