// How high an estimated minimum may be.
import ./sample { Sample }
import ./slack

// `top` is the lowest high end of any span. An open ceiling is that very top, so a minimum can come
// as near to it as you like, but on it would leave that span no probability.
pub data Ceiling { value: F64, top: F64, is_open: Bool }

// It's for a sample that has no span below 0, and one with a finite top.
pub fn Ceiling.new(sample: Sample) -> Ceiling {
  top = sample.spans.min_by(span => span.high)?.high else panic("a sample isn't empty")
  value = match sample.kind {
    :discrete => top - 1.0
    :continuous => min(top, below_exact_values(sample))
  }

  Ceiling { value, top, is_open: value == top and top > 0.0 }
}

// Returns the highest minimum that can be tried.
pub fn Ceiling.highest(self) -> F64 {
  if @is_open { @value.nextafter(0.0) } else { @value }
}

// A likelihood can grow without end as the minimum nears an exact value. So it stays below the
// smallest one, by a tenth of the distance to the next higher exact value or finite end.
fn below_exact_values(sample: Sample) -> F64 {
  smallest = sample.spans.first_where(span => span.is_point())?.low else return F64.infinity()
  ends = sample.spans.flat_map(span => {
    [span.low, span.high].filter(end => {
      end.is_finite() and end - slack.of_end(span, end, sample.kind) > smallest
    })
  })

  highest = ends.max() else return 0.0
  least_gap = clock_error(smallest, highest)
  next = ends.filter(end => end - smallest >= least_gap).min() else panic("the highest is one")
  max(min(smallest - (next - smallest) / 10.0, smallest.nextafter(0.0)), 0.0)
}

// How far above the smallest value another can be, and still have been meant as the same. A
// duration has the rounding error of the clock times that it came from, which is far more than its
// own slack. Those times aren't known, so this allows a millionth of the value, or of the values'
// spread if that's less. A gap that small would let the minimum all but touch the smallest value.
fn clock_error(smallest: F64, highest: F64) -> F64 { min(smallest, highest - smallest) / 1e6 }
