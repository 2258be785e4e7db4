// Compares how many values a fit expects in a stretch with how many were seen there.
import ./distribution { Formula }
import ./empirical { Empirical }

// For a discrete family, it's the counts from `low` to `high`, including both. Either end may be
// infinite. Where observations' ranges overlap, `observed` is an estimate, and may not be whole.
pub data Stretch { low: F64, high: F64, observed: F64, expected: F64 }

// A place that isn't inside any cell, so it's known how many values were below it.
pub data Boundary { position: F64, observed_below: F64 }

fn expected_below(boundary: Boundary, formula: Formula, empirical: Empirical) -> F64 {
  empirical.size * formula.tails(boundary.position).ln_below.exp()
}

pub fn stretch_between(
  start: Boundary,
  end: Boundary,
  formula: Formula,
  empirical: Empirical,
) -> Stretch {
  (low, high) = match empirical.kind {
    :continuous => (start.position, end.position)
    :discrete => (max(start.position, 0.0), end.position - 1.0)
  }

  observed = end.observed_below - start.observed_below
  expected = expected_below(end, formula, empirical) - expected_below(start, formula, empirical)
  Stretch { low, high, observed, expected }
}

// Returns the stretch whose observed and expected counts differ the most, as in Kuiper's test.
//
// The surplus of observed over expected values below a place falls across each gap between cells.
// So it's highest at the start of some gap and lowest at the end of one, and the stretch joins
// those two.
pub fn worst_stretch(formula: Formula, empirical: Empirical) -> Stretch {
  var highest = 0, highest_surplus = -F64.infinity()
  var lowest = 0, lowest_surplus = F64.infinity()
  for gap, observed in empirical.before {
    at_start = observed - expected_below(gap_start(empirical, gap), formula, empirical)
    at_end = observed - expected_below(gap_end(empirical, gap), formula, empirical)
    if at_start > highest_surplus { (highest, highest_surplus) = (gap, at_start) }

    // Taking the last of a tie keeps a perfect fit's stretch from being empty.
    if at_end <= lowest_surplus { (lowest, lowest_surplus) = (gap, at_end) }
  }

  (top, bottom) = (gap_start(empirical, highest), gap_end(empirical, lowest))
  (start, end) = match (highest == 0, lowest == empirical.cells.size) {
    (true, false) => lesser_side(bottom, formula, empirical)
    (false, true) => lesser_side(top, formula, empirical)
    else => if lowest < highest { (bottom, top) } else { (top, bottom) }
  }

  stretch_between(start, end, formula, empirical)
}

// All that's below a place is off by just as much as all that's above it. "Too many zeros" says
// more than "too few of everything else", so this picks the side that has fewer values.
fn lesser_side(cut: Boundary, formula: Formula, empirical: Empirical) -> (Boundary, Boundary) {
  if cut.observed_below + expected_below(cut, formula, empirical) <= empirical.size {
    (gap_start(empirical, 0), cut)
  } else {
    (cut, gap_end(empirical, empirical.cells.size))
  }
}

// Gap i is the one before cell i, and there's one more after the last cell.
fn gap_start(empirical: Empirical, gap: Int) -> Boundary {
  position = if gap == 0 { -F64.infinity() } else { empirical.cells[gap - 1].high }
  Boundary { position, observed_below: empirical.before[gap] }
}

fn gap_end(empirical: Empirical, gap: Int) -> Boundary {
  position = if gap == empirical.cells.size { F64.infinity() } else { empirical.cells[gap].low }
  Boundary { position, observed_below: empirical.before[gap] }
}
