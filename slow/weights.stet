// The largest case of test/narrow.stet. It can take most of a minute, so the gate leaves it out.
// Build it with `stet build slow/weights.stet -o tmp/weights`, and run that.
import ../test/narrow { fits_weights }

fn main() -> u8 {
  if fits_weights(5000, [(:normal, 99364.01)]) { 0 } else { 1 }
}
