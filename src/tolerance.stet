// How far apart two log-likelihoods have to be for the difference to count. Each function takes
// their noise, which is about how much rounding error one of them has.
//
// The factors are round numbers that work in practice, and aren't derived bounds.

// With more rounding error than this in a log-likelihood, it would show in the scores and
// intervals.
pub const max_noise = 0.1

// Two peaks that are this close are a tie. A search stops within the noise of its top, and each
// peak comes from one search inside another, so equal ones can differ by several times the noise.
// More room than that would throw away a fit that's really better.
pub fn for_tie(noise: F64) -> F64 { min(10.0 * noise, max_noise) }

// A real peak beats by this much a limit that the likelihood only approaches. A search toward one
// ends at extreme parameters, where rounding is worse than the noise says. With only a tie's
// tolerance, that error would pass for a peak, such as a cut-off normal with a mean of -4e14.
pub fn for_limit(noise: F64) -> F64 { 100.0 * noise }

// How nearly an interval's end has to meet its drop. The noise is a generous bound, and an end can
// usually be placed much more closely.
pub fn for_interval_end(noise: F64) -> F64 { 1e-7 + noise / 100.0 }
