import random
import ../tests/support/helpers { agrees, draw, exactly, seen }
import ./observation { Observation }

fn cells_of(observations: [Observation], kind: Kind = :continuous) -> List<(F64, F64, F64)> {
  Empirical.new(Sample.new(observations, kind)).cells
    .map(cell => (cell.low, cell.high, cell.count.round_to(4)))
}

test "exact values and separate bins keep their counts" {
  values = exactly([3.0, 1.0, 3.0]) + [seen(:bin(4.0, 6.0), 5), seen(:bin(6.0, 7.0), 2)]
  expect cells_of(values) == [(1.0, 1.0, 1.0), (3.0, 3.0, 2.0), (4.0, 6.0, 5.0), (6.0, 7.0, 2.0)]
  expect cells_of(exactly([3.0, 4.0, 3.0]), :discrete) == [(3.0, 4.0, 2.0), (4.0, 5.0, 1.0)]
}

test "rounded neighbors don't overlap, whatever their last digits are" {
  (step, offset) = each((0.1, 0.0), (1.0 / 60.0, 0.0), (5.0 / 9.0, -160.0 / 9.0), (0.001, 1.7e9))
  cells = cells_of(List.filled_by(100, n => seen(:rounded(offset + F64(n) * step, step))))
  expect cells.size == 100
    and cells.all(((low, high, count)) => count == 1.0 and agrees(high - low, step, 1e-3))
}

test "ranges that overlap put their values where they overlap" {
  values = [seen(:between(0.0, 4.0)), seen(:between(3.0, 8.0), 3), seen(:between(6.0, 9.0), 2)]
  expect cells_of(values) == [(3.0, 4.0, 2.0), (6.0, 8.0, 4.0)]
}

test "with lower limits, it's the Kaplan-Meier estimate" {
  var rng = random.new(1)
  lives = draw(:exponential(1.0), 500, edit rng)
  stops = draw(:exponential(each(0.2, 3.0)), 500, edit rng)
  records = List.filled_by(500, i => (min(lives[i], stops[i]), lives[i] <= stops[i])).sorted()
  values = records.map(((time, ended)) => seen(if ended { :exact(time) } else { :at_least(time) }))
  empirical = Empirical.new(Sample.new(values, :continuous))

  var surviving = 1.0, cell = 0
  for at, (time, ended) in records {
    if not ended { continue }
    surviving *= 1.0 - 1.0 / F64(500 - at)
    expect empirical.cells[cell].low == time
    cell += 1
    expect (empirical.before[cell] / 500.0).is_near(1.0 - surviving, 1e-12)
  }

  // Upper limits are the mirror image.
  negated =
    records.map(((time, ended)) => seen(if ended { :exact(-time) } else { :at_most(-time) }))
  mirrored = Empirical.new(Sample.new(negated, :continuous)).cells.reversed()
  expect mirrored.size == empirical.cells.size
  for at, image in mirrored { expect agrees(image.count, empirical.cells[at].count, 1e-12) }
}

// This is the condition for a maximum: moving a little of the estimate to any one place mustn't
// help.
test "no other place would make overlapping ranges more likely" (ranges: List<(u8, u8, u8)>) {
  spans = ranges.map(((low, width, count)) => {
    Span {
      low: F64(low % 32),
      high: F64(low % 32) + F64(width % 16) + 1.0,
      count: F64(count) + 1.0,
    }
  })

  if spans.is_empty() { return }
  values = spans.map(span => seen(:bin(span.low, span.high), Int(span.count)))
  empirical = Empirical.new(Sample.new(values, :continuous))
  expect agrees(empirical.size, spans.sum(span => span.count), 1e-9)

  held = spans.map(span => {
    empirical.cells
      .filter(cell => span.low <= cell.low and cell.high <= span.high)
      .sum(cell => cell.count)
  })

  for x in 0..48 {
    var gain = 0.0
    for at, span in spans {
      if span.low <= F64(x) < span.high { gain += span.count / held[at] }
    }

    expect gain <= 1.0 + 1e-6
  }
}

expect cells_of([seen(:at_least(F64.max_value()))]) == [(F64.max_value(), F64.infinity(), 1.0)]
