// The observations, in the form that's searched and plotted.
import ./family { Kind }
import ./observation { Observation, span_of }
import ./slack
import ./span { Span }

// The spans are in order, and equal ones are merged, so rounded data costs only as much as it has
// different values. `size` is the total of their counts, and `edges` has their ends in order,
// between the two infinities.
pub data Sample { kind: Kind, spans: List<Span>, size: F64, edges: List<F64> }

pub fn Sample.new(observations: [Observation], kind: Kind) -> Sample {
  seen = observations.filter_map(each => if each.count > 0 { span_of(each, kind) } else { none })
  of_spans(seen, kind)
}

// Moves onto this edge each range's end that only rounding has kept from it.
pub fn Sample.joined_at(self, edge: F64) -> Sample {
  spans = @spans.map(span => Span {
    low: if span.low.is_near(edge, slack.of_end(span, edge, @kind)) { edge } else { span.low },
    high: if span.high.is_near(edge, slack.of_end(span, edge, @kind)) { edge } else { span.high },
    count: span.count,
  })

  of_spans(spans, @kind)
}

fn of_spans(take seen: List<Span>, kind: Kind) -> Sample {
  seen.sort_by(span => (span.low, span.high))

  var spans = List<Span>()
  for span in seen {
    if edit spans.last() is some(last) and last.low == span.low and last.high == span.high {
      last.count += span.count
    } else {
      spans.push(span)
    }
  }

  var edges: List<F64> = [-F64.infinity(), F64.infinity()]
  for span in spans { edges.extend([span.low, span.high]) }
  edges.sort()
  edges.dedup()
  Sample { kind, size: spans.sum(span => span.count), spans, edges }
}

// Says whether one number is inside every span, or on its edge.
pub fn Sample.has_common_point(self) -> Bool {
  var low = -F64.infinity(), high = F64.infinity()
  for span in @spans {
    low = max(low, span.low - slack.of_end(span, span.low, @kind))
    high = min(high, span.high + slack.of_end(span, span.high, @kind))
  }

  low <= high
}
