// Draws that are rounded to a multiple of a step.
import ./distribution { Distribution }
import ./numbers { Positive, Share }
import ./ticks { nearest_multiple }

// The two ways differ only where the nearest multiple is below the distribution's minimum.
pub type Rounding =
  // The draw moves up, so that it's never below the minimum.
  | within_minimum
  // The draw stays there, as a record of the value would.
  | as_recorded

// A larger share never gives a smaller draw.
pub fn rounded_in_order(
  distribution: Distribution,
  share: Share,
  step: Positive,
  rounding: Rounding,
) -> F64 {
  claim if rounding == :within_minimum and distribution.minimum() is some(minimum) {
    not (result < minimum)
  }

  claim not identical(result, -0.0)

  // A quantile's last digits can fall as the share rises, and rounding could make that a whole
  // step. So this halves a fixed block of shares, and keeps each draw between those on its two
  // sides. The block's ends nearly always agree, which settles it at once.
  place = share.bits()
  var low = place - place % share_block, high = low + share_block
  var least = rounded_at(distribution, low, step, rounding)
  var most = rounded_at(distribution, high, step, rounding)
  while low < place and least != most {
    invariant if rounding == :within_minimum and distribution.minimum() is some(minimum) {
      not (least < minimum or most < minimum)
    }

    invariant not (identical(least, -0.0) or identical(most, -0.0))
    decreases high - low

    middle = low + (high - low) / 2
    drawn = rounded_at(distribution, middle, step, rounding).clamp(least, most)
    if middle <= place { (low, least) = (middle, drawn) } else { (high, most) = (middle, drawn) }
  }

  least
}

// Shares that are this many floats apart differ by a part in 1e10, which is far more than a
// quantile's rounding error can undo.
const share_block: u64 = 1 << 20

// `place` is a share's bits. The outermost blocks end at 0 and 1, which take the nearest share's
// draw.
fn rounded_at(distribution: Distribution, place: u64, step: Positive, rounding: Rounding) -> F64 {
  claim if rounding == :within_minimum and distribution.minimum() is some(minimum) {
    not (result < minimum)
  }

  claim not identical(result, -0.0)

  share = F64.from_bits(place).clamp(5e-324, F64(1).nextafter(0.0))
  quantile = distribution.quantile(share)
  match rounding {
    :as_recorded => nearest_multiple(quantile, step)
    :within_minimum =>
      nearest_multiple(quantile, step, distribution.minimum(), distribution.family().kind())
  }
}
