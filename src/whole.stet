// Which ranges the cumulative and quantile plots keep whole.
//
// Turnbull's estimate moves all of a range's count onto any finer observations inside it. If those
// are few, its shares there say little, so the plots only show the share at the range's top.
import ./empirical { Empirical, SpanEnd, sorted_ends }
import ./family { Kind }
import ./sample { Sample }
import ./slack { without_slack }
import ./span { Span }

// This many values that cut a range are enough to plot inside it, however large its own count is.
const enough_cutting = 100.0

// Replaces the cells inside each range that's kept whole with one cell, which is that range.
pub fn merge_cells(empirical: Empirical, sample: Sample) -> Empirical {
  (kind, ranges) = (sample.kind, kept_whole(sample))
  var cells = List<Span>(), before: List<F64> = [0.0], next = 0, start = 0
  while start < empirical.cells.size {
    var place = empirical.cells[start], end = start + 1
    while next < ranges.size and is_above(place, ranges[next], kind) { next += 1 }
    if ranges.get(next) is some(range) and not is_below(place, range, kind) {
      place = range
      while end < empirical.cells.size and not is_above(empirical.cells[end], range, kind) {
        end += 1
      }
    }

    // Rounding may put an exact value on a range's top just below it, but it has to stay in order.
    low = max(place.low, cells.last()?.high else place.low)
    count = empirical.cells[start..end].sum(cell => cell.count)
    cells.push(Span { low, high: max(place.high, low), count })
    before.push(empirical.before[end])
    start = end
  }

  Empirical { kind, cells, before, size: empirical.size }
}

// A cell of counts goes by its last, which is where it's drawn.
fn is_above(cell: Span, range: Span, kind: Kind) -> Bool {
  if kind == :discrete { cell.high > range.high } else { is_below(range, cell, kind) }
}

fn is_below(span: Span, other: Span, kind: Kind) -> Bool {
  without_slack(span, kind).high <= without_slack(other, kind).low
}

// Lists the ranges that are kept whole, in order, apart from those inside another. Two can't partly
// overlap, since each would cut the other and so need the larger count.
fn kept_whole(sample: Sample) -> List<Span> {
  if not sample.spans.any(is_finite_range) { return [] }

  layout = Layout.new(sample)
  var ranges = Map<Interior, Span>()
  for at, span in sample.spans {
    if not is_finite_range(span) { continue }
    ranges.get_or_insert(layout.interiors[at], Span { ..span, count: 0.0 }).count += span.count
  }

  // In this order, a range comes before those that are inside it.
  var kept = List<Span>(), reached = 0
  for entry in ranges.entry_list().sorted_by(each => (each.key.start, -each.key.end)) {
    (interior, range) = (entry.key, entry.value)
    if interior.end > reached and layout.is_kept_whole(interior, range.count) {
      kept.push(range)
      reached = interior.end
    }
  }

  kept
}

fn is_finite_range(span: Span) -> Bool { -F64.infinity() < span.low < span.high < F64.infinity() }

// All of the spans' ends in order, and for each span, which of them are inside it.
data Layout { spans: [Span], ends: List<SpanEnd>, interiors: List<Interior> }

// The ends `start..end` are inside a span, and aren't the same as its own. So two ranges have equal
// interiors just when they're the same but for rounding.
data Interior { start: Int, end: Int }

fn Layout.new(sample: Sample) -> Layout {
  ends = sorted_ends(sample.spans.map(span => without_slack(span, sample.kind)))
  var interiors = List.filled(sample.spans.size, Interior { start: 0, end: 0 }), first = 0
  for past in 1..=ends.size {
    if past < ends.size and is_same_end(ends[first], ends[past], sample.kind) { continue }
    for end in ends[first..past] {
      edit interior = interiors[end.span_index]
      if end.is_low() { interior.start = past } else { interior.end = first }
    }

    first = past
  }

  Layout { spans: sample.spans, ends, interiors }
}

fn is_same_end(first: SpanEnd, second: SpanEnd, kind: Kind) -> Bool {
  // The larger of the two may be infinite.
  size = min(first.position.abs(), second.position.abs())
  first.side == second.side and second.position - first.position <= slack.of_number(size, kind)
}

// A span cuts a range if it covers some but not all of it, which is when it has an end inside. Each
// count is at least 1, so this looks at few ends, however many there are.
fn Layout.is_kept_whole(self, interior: Interior, count: F64) -> Bool {
  var cutting = 0.0
  for end in @ends[interior.start..interior.end] {
    is_counted = not end.is_low() and @interiors[end.span_index].start > interior.start
    if is_counted { continue }

    cutting += @spans[end.span_index].count
    if cutting >= min(count, enough_cutting) { return false }
  }

  true
}
