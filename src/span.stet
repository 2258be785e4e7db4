// An observation as the calculations see it.

// It's an exact point if its ends are equal, and otherwise includes `low` but not `high`. The count
// 3 is the span from 3 to 4, so both kinds are alike.
pub data Span { low: F64, high: F64, count: F64 }

pub fn Span.is_point(self) -> Bool { @low == @high }
