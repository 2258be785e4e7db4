import ../tests/support/helpers { agrees, ln_chance, seen, typical }
import ./observation { Value }

test "a family can produce exactly the values that it gives some likelihood" {
  distribution = each(typical)
  formula = formula_of(distribution)
  is_discrete = distribution.family().kind() == :discrete
  for low in [-2.0, -0.5, 0.0, 0.25, 1.0, 2.5] {
    expect can_produce(distribution.family(), :exact(low)) == (distribution.density(low) > 0.0)
    for high in [low + 0.5, low + 2.0] {
      has_chance = formula.tails(high).ln_below > formula.tails(low).ln_below
      expect can_produce(distribution.family(), :bin(low, high)) == has_chance
      expect (ln_chance(distribution, :bin(low, high)) > ln_zero) == has_chance
    }
  }

  expect (ln_chance(distribution, :exact(2.5)) == ln_zero) == is_discrete
}

test "the bins of a histogram share out all the probability" {
  distribution = each(typical)
  edges = [-F64.infinity(), -1.0, 0.0, 1.0, 2.5, 4.0, 9.0, 30.0, F64.infinity()]
  var total = 0.0
  for i in 1..edges.size {
    total += ln_chance(distribution, :bin(edges[i - 1], edges[i])).exp()
  }

  expect agrees(total, 1.0, 1e-14)
}

test "a range of counts includes the ends that it says it does" {
  poisson = Distribution.poisson(3.0)
  (two, three) = (poisson.density(2.0), poisson.density(3.0))
  expect agrees(ln_chance(poisson, :between(2.0, 3.0)).exp(), two + three, 1e-14)
  expect agrees(ln_chance(poisson, :bin(2.0, 3.0)).exp(), two, 1e-14)
  expect agrees(ln_chance(poisson, :at_most(2.0)).exp(), poisson.cumulative(2.0), 1e-14)
  expect agrees(ln_chance(poisson, :at_least(3.0)).exp(), 1.0 - poisson.cumulative(2.0), 1e-14)
}

test "a count repeats an observation, and an empty bin says nothing" {
  gamma = Distribution.gamma(2.0, 3.0)
  counted = [seen(:exact(4.0), 2), seen(:bin(-2.0, -1.0), 0)]
  expect log_likelihood(gamma, counted) == 2.0 * ln_chance(gamma, :exact(4.0))
}

test "a family with a minimum can produce exactly the values that it gives some likelihood" {
  distribution = each(typical).starting_at(3.0)
  for low in [0.0, 1.0, 2.5, 3.0, 3.25, 4.0] {
    for value in [Value.exact(low), :bin(low, low + 0.5), :between(low, low + 2.0), :at_most(low)] {
      expect can_produce(distribution.family(), value, 3.0)
        == (ln_chance(distribution, value) > ln_zero)
    }
  }

  expect ln_chance(distribution, :bin(1.0, 7.0)) == ln_chance(distribution, :bin(3.0, 7.0))
}
