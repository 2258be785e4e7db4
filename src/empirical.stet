// Where the observed values lie, with no family assumed. The plots are made from it.
//
// This is Turnbull's estimate. For exact values or separate bins it's simply their counts, and with
// lower limits as well, it's the Kaplan-Meier estimate.
import ./apportion { Cover, apportion }
import ./family { Kind }
import ./sample { Sample }
import ./slack { without_slack }
import ./span { Span }

// The cells are in order and don't overlap. The data says how many values are in each, but not
// where they are inside it. `before[i]` is the count in the cells before cell i, and ends with the
// total.
pub data Empirical { kind: Kind, cells: List<Span>, before: List<F64>, size: F64 }

pub fn Empirical.new(sample: Sample) -> Empirical {
  (places, covers) = innermost_spans(sample.spans)
  var cells = List<Span>(), before: List<F64> = [0.0], total = 0.0
  for at, count in apportion(covers, places.size) {
    if count == 0.0 { continue }
    cells.push(Span { ..places[at], count })
    total += count
    before.push(total)
  }

  Empirical { kind: sample.kind, cells, before, size: total }
}

// At one position, the ends are taken in this order. So ranges that only touch don't overlap, and a
// value that's "at least 5" is taken to have outlasted one that's exactly 5.
pub type Side = range_high | point_low | point_high | range_low

pub data SpanEnd { position: F64, side: Side, span_index: Int }

pub fn SpanEnd.is_low(self) -> Bool { @side is :point_low | :range_low }

// The most likely estimate only puts values where some span begins and the very next end closes
// one. Returns those places, and which of them each span covers.
fn innermost_spans(spans: [Span]) -> (List<Span>, List<Cover>) {
  var places = List<Span>()
  var covers = spans.map(span => Cover { start: 0, end: 0, count: span.count })
  var opened: F64? = none, reached = -F64.infinity()

  // Counts are given slack here too. That only matters above 1e14, where spans that overlap by a
  // few counts are taken to touch.
  for end in sorted_ends(spans.map(span => without_slack(span, :continuous))) {
    span = spans[end.span_index]
    if end.is_low() {
      covers[end.span_index].start = places.size
      opened = span.low
      continue
    }

    if opened.take() is some(opening) {
      // Ends that were meant to touch may overlap in their last digits.
      low = max(opening, reached)
      reached = max(span.high, low)
      places.push(Span { low, high: reached, count: 0.0 })
    }

    covers[end.span_index].end = places.size
  }

  (places, covers)
}

pub fn sorted_ends(spans: [Span]) -> List<SpanEnd> {
  var ends = List<SpanEnd>()
  for span_index, span in spans {
    (low, high) = if span.is_point() {
      (Side.point_low, Side.point_high)
    } else {
      (Side.range_low, Side.range_high)
    }

    ends.push(SpanEnd { position: span.low, side: low, span_index })
    ends.push(SpanEnd { position: span.high, side: high, span_index })
  }

  ends.sort_by(end => (end.position, Int(end.side)))
  ends
}
