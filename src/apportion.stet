// Shares out observations among a row of cells, when each is only known to be in a run of them.
//
// It finds the most likely shares by Wellner and Zhan's method, which takes turns between two kinds
// of step. Either would get there alone, but very slowly for some data.
import math

// `count` observations are somewhere in the cells `start..end`, of which there's at least one.
pub data Cover { start: Int, end: Int, count: F64 }

// It stops when moving values to any cell would raise the likelihood by less than this for each.
const tolerance = 1e-7

// Most data needs under 200 rounds. The answer is only used for diagnostics, so it's taken as it is
// after this many.
const max_rounds = 1000

// Returns how many observations are in each cell.
pub fn apportion(covers: [Cover], cell_count: Size) -> List<F64> {
  total = covers.sum(cover => cover.count)
  var counts = first_guess(covers, cell_count)
  for _ in 0..max_rounds {
    factors = growth_factors(covers, Tally.new(counts))
    if factors.all(factor => factor <= 1.0 + tolerance) { break }

    for at, factor in factors { counts[at] *= factor }
    if newton_step(covers, Tally.new(counts), total) is some(better) { counts = better }
  }

  counts
}

// This is already the answer for exact values with limits on one side, where the rounds are
// slowest.
fn first_guess(covers: [Cover], cell_count: Size) -> List<F64> {
  if covers.count(cover => cover.end == cell_count) >= covers.count(cover => cover.start == 0) {
    return hand_on_upward(covers, cell_count)
  }

  mirrored = covers.map(cover => Cover {
    ..cover,
    start: cell_count - cover.end,
    end: cell_count - cover.start,
  })

  hand_on_upward(mirrored, cell_count).reversed()
}

// A cover that runs to the last cell hands its count on to the observations that lie beyond its
// start. Any other is split between its two ends.
fn hand_on_upward(covers: [Cover], cell_count: Size) -> List<F64> {
  var counts = List.filled(cell_count, 0.0), handed_on = List.filled(cell_count, 0.0)
  for cover in covers {
    if cover.end == cell_count and cover.end - cover.start > 1 {
      handed_on[cover.start] += cover.count
    } else {
      counts[cover.start] += cover.count / 2.0
      counts[cover.end - 1] += cover.count / 2.0
    }
  }

  var raises = List.filled(cell_count, 0.0), beyond = 0.0
  for at in reverse 0..cell_count {
    beyond += counts[at]
    raises[at] = 1.0 + handed_on[at] / beyond
    beyond += handed_on[at]
  }

  var weight = 1.0
  for at, raise in raises {
    weight *= raise
    counts[at] *= weight
  }

  counts
}

// `before[i]` is the total of the counts before cell i.
data Tally { counts: [F64], before: List<F64> }

fn Tally.new(counts: [F64]) -> Tally {
  var before: List<F64> = [0.0], total = 0.0
  for count in counts {
    total += count
    before.push(total)
  }

  Tally { counts, before }
}

// A small count after a huge one can be lost from the running total, so the first cell is read
// directly.
fn Tally.inside(self, cover: Cover) -> F64 {
  @counts[cover.start] + (@before[cover.end] - @before[cover.start + 1])
}

fn Tally.log_likelihood(self, covers: [Cover]) -> F64 {
  math.sum_of(covers, cover => cover.count * @inside(cover).ln())
}

// The first kind of step splits each cover among its cells, in proportion to what they hold now.
// This returns what that multiplies each cell's count by. At the most likely counts, none is
// above 1.
fn growth_factors(covers: [Cover], tally: Tally) -> List<F64> {
  var changes = List.filled(tally.counts.size + 1, 0.0)
  for cover in covers {
    portion = cover.count / tally.inside(cover)
    changes[cover.start] += portion
    changes[cover.end] -= portion
  }

  var factor = 0.0
  changes[..tally.counts.size].map(change => {
    factor += change
    factor
  })
}

// The second moves each running total by Newton's method, keeping them in order. It returns none if
// that's no better, even with a shorter step.
fn newton_step(covers: [Cover], tally: Tally, total: F64) -> List<F64>? {
  size = tally.counts.size
  var slopes = List.filled(size + 1, 0.0), curvatures = List.filled(size + 1, 0.0)
  for cover in covers {
    inside = tally.inside(cover)
    slope = cover.count / inside
    slopes[cover.start] -= slope
    slopes[cover.end] += slope
    curvatures[cover.start] += slope / inside
    curvatures[cover.end] += slope / inside
  }

  var targets = List.filled_by(size + 1, at => tally.before[at] + slopes[at] / curvatures[at])
  put_in_order(edit targets[1..size], curvatures[1..size])
  for edit target in targets { target = target.clamp(0.0, total) }
  (targets[0], targets[size]) = (0.0, total)

  current = tally.log_likelihood(covers)
  for length in [1.0, 0.5, 0.25, 0.125] {
    counts = List.filled_by(
      size,
      at => (1.0 - length) * tally.counts[at] + length * (targets[at + 1] - targets[at]),
    )
    if Tally.new(counts).log_likelihood(covers) > current { return counts }
  }

  none
}

data Pool { start: Int, mean: F64, weight: F64 }

// Replaces each run of values that's out of order with its weighted mean.
fn put_in_order(edit values: [F64], weights: [F64]) {
  var pools = List<Pool>()
  for at, value in values {
    var pool = Pool { start: at, mean: value, weight: weights[at] }
    while pools.last() is some(last) and last.mean > pool.mean {
      decreases pools.size

      weight = last.weight + pool.weight
      pool = Pool {
        start: last.start,
        mean: last.mean + (pool.mean - last.mean) * (pool.weight / weight),
        weight,
      }

      _ = pools.pop()
    }

    pools.push(pool)
  }

  var end = values.size
  for pool in reverse pools {
    values[pool.start..end].fill(pool.mean)
    end = pool.start
  }
}
