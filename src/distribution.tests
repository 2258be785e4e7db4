import sim
import tasks
import ../tests/support/helpers { agrees, typical, varied_continuous, varied_discrete }
import ../tests/support/textbook { model_of }

// The expected numbers come from the textbook formulas, worked out with mpmath.
test "each continuous family has its textbook density and cumulative probability" {
  for (distribution, x, density, cumulative) in [
    (Distribution.normal(3.0, 2.0), -1.5, 0.01586982591783371, 0.012224472655044703),
    (Distribution.logistic(3.0, 2.0), 4.5, 0.10894749688090702, 0.679178699175393),
    (Distribution.gumbel(3.0, 2.0), 1.5, 0.12743521041151837, 0.12039226207982959),
    (Distribution.lognormal(1.0, 0.5), 4.0, 0.14800157244728182, 0.7801170895122241),
    (Distribution.loglogistic(3.0, 2.0), 1.5, 0.4173409008573844, 0.2967032967032967),
    (Distribution.weibull(1.5, 2.0), 4.0, 0.06269111130157909, 0.9408942534380438),
    (Distribution.gamma(2.5, 2.0), 4.0, 0.1439759107018348, 0.4505840486472198),
    (Distribution.gamma(0.5, 2.0), 0.1, 1.200038948430136, 0.24817036595415073),
    (Distribution.exponential(4.0), 3.0, 0.11809163818525367, 0.5276334472589853),
    (Distribution.exponential(4.0), 0.0, 0.25, 0.0),
  ] {
    expect agrees(distribution.density(x), density, 1e-13)
    expect agrees(distribution.cumulative(x), cumulative, 1e-13)
  }
}

test "a continuous quantile undoes the cumulative probability" {
  distribution = each(varied_continuous)
  for share in [1e-30, 0.001, 0.3, 0.5, 0.9, 0.999999] {
    expect agrees(distribution.cumulative(distribution.quantile(share)), share, 1e-10)
  }
}

test "the extreme floats have all of a distribution between them" {
  distribution = each(varied_continuous + varied_discrete)
  expect distribution.cumulative(F64.min_value()) == 0.0
  expect distribution.cumulative(F64.max_value()) == 1.0
  expect distribution.density(F64.min_value()) == 0.0
  expect distribution.density(F64.max_value()) == 0.0
}

// The expected cumulative probabilities were added up one count at a time.
test "each discrete family has its textbook probabilities" {
  for (distribution, count, mass, cumulative) in [
    (Distribution.poisson(3.5), 0.0, 0.0301973834223185, 0.0301973834223185),
    (Distribution.poisson(3.5), 6.0, 0.077098349875268, 0.9347119029710463),
    (Distribution.poisson(20000.0), 19900.0, 0.002201540497260029, 0.2410352471680328),
    (Distribution.geometric(0.2), 0.0, 0.2, 0.2),
    (Distribution.geometric(0.2), 9.0, 0.026843545599999998, 0.8926258176),
    (Distribution.negative_binomial(4.0, 0.5), 2.0, 0.14814814814814814, 0.4074074074074074),
    (Distribution.negative_binomial(4.0, 0.5), 30.0, 1.796310517513816e-5, 0.9999605970596158),
    (Distribution.negative_binomial(900.0, 40.0), 3.0, 0.006652633469598921, 0.805034096222625),
    (
      Distribution.negative_binomial(900.0, 40.0),
      25000.0,
      5.017619110318687e-7,
      0.9903808535343726,
    ),
    (Distribution.negative_binomial(4.0, 1e-13), 2.0, 0.14652511110988808, 0.23810330555360296),
    (Distribution.negative_binomial(4.0, 1e-13), 7.0, 0.059540362609732306, 0.9488663842071169),
    (
      Distribution.negative_binomial(5000.0, 0.0001),
      4990.0,
      0.00458197427055921,
      0.45783357569670485,
    ),
  ] {
    expect agrees(distribution.density(count), mass, 1e-12)
    expect agrees(distribution.cumulative(count), cumulative, 1e-12)
    expect distribution.density(count + 0.5) == 0.0
    expect distribution.cumulative(count + 0.5) == distribution.cumulative(count)
  }
}

test "a discrete quantile is the first count that reaches the share" {
  distribution = each(varied_discrete)
  for share in [1e-30, 0.001, 0.35, 0.5, 0.9, 0.999999] {
    count = distribution.quantile(share)
    expect count == count.floor()
    expect distribution.cumulative(count - 1.0) < share <= distribution.cumulative(count)
  }
}

expect Distribution.negative_binomial(3.0, 0.0).density(2.0)
  == Distribution.poisson(3.0).density(2.0)

test "a count that reaches a share exactly is its quantile" {
  coin = Distribution.geometric(0.5)
  expect coin.cumulative(8.0) == 511.0 / 512.0
  expect coin.quantile(511.0 / 512.0) == 8.0
}

test "a discrete quantile undoes the cumulative probability" (position: u16) {
  distribution = each(varied_discrete)
  count = distribution.quantile((F64(position) + 0.5) / 65536.0)
  expect distribution.quantile(distribution.cumulative(count)) == count
}

test "a moved distribution is its base, measured from the minimum" {
  base = each(typical.filter(each => each.family().support != :any_number))
  moved = Distribution.moved(base, 30.0)
  expect moved.family() == base.family() and moved.parameters() == base.parameters()
  expect moved.minimum() == 30.0 and base.minimum() is none
  for x in [-30.0, -1.0, -0.25, 0.0, 0.25, 1.0, 7.0] {
    expect moved.density(30.0 + x) == base.density(x)
    expect moved.cumulative(30.0 + x) == base.cumulative(x)
  }

  for share in [0.001, 0.5, 0.999] { expect moved.quantile(share) == 30.0 + base.quantile(share) }
}

test "only a discrete distribution's minimum has to be a whole number from 0 up" {
  sim.allow_panics(1)
  counts = Distribution.moved(:poisson(2.0), each(1.5, -1.0))
  median: F64? = tasks.isolated(() => counts.quantile(0.5)) catch _ { none }
  expect median is none
  expect Distribution.moved(:exponential(2.0), -1.5).quantile(0.5).round_to(4) == -0.1137
}

test "rounding doesn't make a family draw a minimum that it can't produce" {
  expect Distribution.moved(:gamma(0.1, 1.0), 30.0).quantile(0.001) == F64(30).nextafter(31.0)
  expect Distribution.moved(:exponential(1.0), 30.0).quantile(1e-30) == 30.0
}

test "a cut-off distribution is what's left of its base, scaled up to a total of 1" {
  base = each(typical[..3])
  minimum = base.quantile(each(1e-9, 0.2, 0.45, 0.5, 0.7, 0.999999))
  cut = Distribution.cut_off(base, minimum)
  expect cut.family() == base.family() and cut.parameters() == base.parameters()

  model = model_of(cut)
  for x in [-1.0, 0.0, 1e-6, 1e-3, 1.0, 9.0].map(distance => minimum + distance) {
    expect agrees(cut.density(x), model.chance(:exact(x)), 1e-12)
    expect agrees(cut.cumulative(x), model.chance(:at_most(x)), 1e-8)
  }

  expect minimum <= cut.quantile(1e-300) < minimum + 1e-12
  for share in [0.001, 0.5, 0.999999] {
    expect agrees(model.chance(:at_most(cut.quantile(share))), share, 1e-9)
  }
}

test "a curve that's cut off far out in its tail is an exponential" {
  base = each(
    Distribution.normal(-5e19, 1e10),
    Distribution.logistic(-1e15, 2.0),
    Distribution.gumbel(-1e15, 2.0),
  )
  (cut, limit) = (Distribution.cut_off(base, 0.0), Distribution.exponential(2.0))
  for x in [0.0, 1e-200, 1e-6, 0.5, 60.0] {
    expect agrees(cut.density(x), limit.density(x), 1e-12)
    expect agrees(cut.cumulative(x), limit.cumulative(x), 1e-12)
  }

  for share in [1e-30, 0.5, 0.999999] {
    expect agrees(cut.quantile(share), limit.quantile(share), 1e-12)
  }
}

test "a curve that's cut off far below its values is unchanged" {
  base = each(varied_continuous[..3])
  cut = Distribution.cut_off(base, each(-1e4, -1e300))
  for share in [1e-30, 0.3, 0.999999] {
    x = base.quantile(share)
    expect agrees(cut.quantile(share), x, 1e-12) and agrees(cut.cumulative(x), share, 1e-12)
    expect cut.density(x) == base.density(x)
  }
}
