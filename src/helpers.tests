// Says whether a number is within this fraction of the expected one.
pub fn agrees(actual: F64, expected: F64, tolerance: F64) -> Bool {
  actual == expected or actual.is_near(expected, tolerance * expected.abs())
}
