// The expected numbers were worked out with mpmath, to 60 digits or more.
import ../tests/support/helpers { agrees }

test "the normal's tails are accurate far beyond where they'd underflow" {
  for (z, ln_below, ln_above) in [
    (0.3, -0.4814101615884812, -0.9621028181688507),
    (2.5, -0.006229025485860002, -5.08164827727869),
    (8.0, -6.220960574271786e-16, -35.01343715991455),
    (29.9, -9.838968332390558e-197, -451.32291245852866),
    (30.1, -2.4226672179857586e-199, -457.32956441638225),
    (1000.0, -0.0, -500007.82669481216),
  ] {
    tails = normal_tails(z)
    expect agrees(tails.ln_below, ln_below, 1e-12) and agrees(tails.ln_above, ln_above, 1e-13)
    expect normal_tails(-z) == tails.mirrored()
  }
}

test "the normal's quantiles are accurate" {
  for (share, z) in [
    (1e-300, -37.0470962993612),
    (1e-10, -6.361340902404057),
    (0.025, -1.9599639845400543),
    (0.4999, -0.00025066283008800747),
    (0.7, 0.5244005127080407),
    (0.975, 1.9599639845400538),
  ] {
    expect agrees(normal_quantile(share), z, 1e-12)
  }
}

test "the gamma's tails are accurate on each side of each change of method" {
  for (shape, x, ln_below, ln_above) in [
    (0.01, 1e-200, -4.599479878042022, -0.01010797921687228),
    (0.01, 0.5, -0.005642646020085002, -5.180222167358926),
    (0.5, 3.0, -0.014409194045103478, -4.24708474678559),
    (2.0, 1.0, -1.3308932682040546, -0.3068528194400547),
    (7.5, 8.4, -0.40191198631776887, -1.1057566320420007),
    (7.5, 8.6, -0.36679697888574647, -1.1807457018497425),
    (3.0, 2000.0, -0.0, -1985.4903422616424),
    (500.0, 20.0, -1133.4235862950375, -0.0),
    (9999.0, 10050.0, -0.36262546527173667, -1.190224426441408),
    (10001.0, 10050.0, -0.3727747748786687, -1.1673848969875122),
    (10001.0, 9520.0, -14.478801280820939, -5.151534480707571e-7),
    (10001.0, 10490.0, -7.338692829348078e-7, -14.124935279770856),
    (10001.0, 9400.0, -21.552764621052578, -4.362678960302298e-10),
    (1000000.0, 1040000.0, -0.0, -783.895313752633),
    (100000000.0, 99990000.0, -1.8410216475513363, -0.17275377854408253),
  ] {
    tails = gamma_tails(shape, x, mean: shape)
    expect agrees(tails.ln_below, ln_below, 1e-11) and agrees(tails.ln_above, ln_above, 1e-11)
  }
}

expect agrees(ln_ratio(1e-300, 1e300), -600.0 * F64(10).ln(), 1e-15)
expect normal_tails(F64.infinity()) == all_below

test "the beta's shortcut for huge parameters agrees with its continued fraction" {
  (a, b) = each((2e10, 5e11), (5e11, 2e10))
  x = (a - each(1e3, 1e5, 3e5)) / (a + b)
  expect beta_tails(a, b, x, 1.0 - x).ln_below.is_near(beta_ln_below(a, b, x, 1.0 - x), 1e-9)
}

expect gamma_tails(1e307, 0.9, mean: 1.0).ln_below.is_finite()

test "a tiny shape keeps its upper tail" {
  for (shape, gamma_ln_above, beta_ln_above) in [
    (1e-8, -17.0249486825749, -16.9246920407626),
    (1e-30, -67.6818207102665, -67.58156406597),
    (1e-120, -274.914479079731, -274.814222435434),
  ] {
    expect gamma_tails(shape, 0.01, mean: shape).ln_above.is_near(gamma_ln_above, 1e-6)
    expect beta_tails(shape, 7.0, 0.001, 0.999).ln_above.is_near(beta_ln_above, 1e-6)
  }
}
