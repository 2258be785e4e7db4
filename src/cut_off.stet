// A curve with all that's below a minimum taken away, and the rest scaled up to a total of 1.
//
// That divides by the probability above the minimum. Far out in the upper tail, both sides of the
// division are tiny, and their logarithms share most of their digits. So past the curve's peak,
// everything is worked out relative to the density at the minimum.
import ./special { Tails, ln_complement, ln_zero, tails_from_above, tails_from_below }
import ./standard { Placed }

// `start` is the minimum's place on the standard curve. `sides` has that curve's tails there, and
// `ln_mills` is only used past its peak.
pub type CutOff { whole: Placed, minimum: F64, start: F64, sides: Tails, ln_mills: F64 }

pub fn CutOff.new(whole: Placed, minimum: F64) -> CutOff {
  require whole.axis == :linear

  start = (minimum - whole.location) / whole.scale
  ln_mills = whole.curve.ln_mills_ratio(start)
  CutOff { whole, minimum, start, sides: whole.tails(minimum), ln_mills }
}

pub fn CutOff.ln_density(self, x: F64) -> F64 {
  if x < @minimum { return ln_zero }
  if @start <= 0.0 { return @whole.ln_density(x) - @sides.ln_above }

  @whole.curve.ln_density_ratio(@start, @distance_to(x)) - @ln_mills - @whole.scale.ln()
}

// Two tails whose logarithms are this close say less about what's between them than the density
// does.
const close_tails_gap = 1e-5

pub fn CutOff.tails(self, x: F64) -> Tails {
  if x <= @minimum { return special.all_above }

  if @start > 0.0 {
    distance = @distance_to(x)
    ln_above = @whole.curve.ln_density_ratio(@start, distance)
      + (@whole.curve.ln_mills_ratio(@start + distance) - @ln_mills)
    if -ln_above < close_tails_gap { return @tails_near_minimum(x) }
    return tails_from_above(ln_above)
  }

  Tails { ln_below, ln_above } = @whole.tails(x)
  if ln_below == ln_zero { return special.all_above }
  if ln_below - @sides.ln_below < close_tails_gap { return @tails_near_minimum(x) }
  if ln_above < ln_below { return tails_from_above(ln_above - @sides.ln_above) }
  tails_from_below(ln_below + ln_complement(@sides.ln_below - ln_below) - @sides.ln_above)
}

pub fn CutOff.ln_narrow(self, low: F64, width: F64) -> F64? {
  if low < @minimum { return none }
  if @start <= 0.0 { return (try @whole.ln_narrow(low, width)) - @sides.ln_above }

  reach = width / @whole.scale / 2.0
  distance = @distance_to(low) + reach
  mean_ratio = try @whole.curve.mean_density_ratio(@start + distance, reach)
  @whole.curve.ln_density_ratio(@start, distance) - @ln_mills + (2.0 * reach * mean_ratio).ln()
}

fn CutOff.distance_to(self, x: F64) -> F64 { (x - @minimum) / @whole.scale }

// Takes the lower tail from the density, where the whole curve's tails are too close to subtract.
// probability.stet lists the other places that do so.
fn CutOff.tails_near_minimum(self, x: F64) -> Tails {
  width = x - @minimum
  tails_from_below(width.ln() + @ln_density(@minimum + width / 2.0))
}
