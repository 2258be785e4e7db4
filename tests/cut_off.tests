// Checks the families that are cut off at a minimum against the textbook's formulas.
import ../distfit { Distribution }
import ../src/helpers { agrees, typical }
import ./textbook { model_of }

test "a cut-off distribution is what's left of its base, scaled up to a total of 1" {
  base = each(typical[..3])
  minimum = base.quantile(each(1e-9, 0.2, 0.45, 0.5, 0.7, 0.999999))
  cut = Distribution.cut_off(base, minimum)
  expect cut.family() == base.family() and cut.parameters() == base.parameters()

  model = model_of(cut)
  for x in [-1.0, 0.0, 1e-6, 1e-3, 1.0, 9.0].map(distance => minimum + distance) {
    expect agrees(cut.density(x), model.chance(:exact(x)), 1e-12)
    expect agrees(cut.cumulative(x), model.chance(:at_most(x)), 1e-8)
  }

  expect minimum <= cut.quantile(1e-300) < minimum + 1e-12
  for share in [0.001, 0.5, 0.999999] {
    expect agrees(model.chance(:at_most(cut.quantile(share))), share, 1e-9)
  }
}
