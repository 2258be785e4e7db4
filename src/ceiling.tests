import ../tests/support/helpers { seen }
import ./family { Kind }
import ./observation { Value }

fn highest(kind: Kind, values: [Value]) -> F64 {
  unseen = seen(:exact(0.0), 0)
  Ceiling.new(Sample.new(values.map(value => seen(value)) + [unseen], kind)).highest()
}

test "the ceiling is the lowest top, and stays below an exact value" {
  expect highest(:continuous, [:exact(32.0), :exact(31.0), :exact(31.0)]) == 30.9
  expect highest(:continuous, [:exact(31.0), :between(20.0, 36.0), :exact(41.0)]) == 30.5
  expect highest(:continuous, [:exact(31.0), :at_least(51.0)]) == 29.0
  expect highest(:continuous, [:exact(31.0), :at_least(31.0)]) == 0.0
  expect highest(:continuous, [:exact(1.0), :exact(12.0)]) == 0.0
  expect highest(:continuous, [:exact(0.0), :exact(12.0)]) == 0.0
  expect highest(:continuous, [:exact(31.0), :at_most(30.5), :exact(41.0)]) == 30.0
  expect highest(:continuous, [:exact(31.0), :at_most(8.0), :exact(41.0)]) == 7.999999999999999
  expect highest(:continuous, [:bin(30.0, 32.0), :bin(32.0, 34.0)]) == 31.999999999999996
  expect highest(:continuous, [:exact(1.0), :exact(1.0000000000000002)]) == 0.9999999999999999
  expect highest(:discrete, [:exact(16.0), :exact(17.0)]) == 16.0
  expect highest(:discrete, [:bin(10.0, 20.0), :exact(25.0)]) == 19.0
  expect highest(:discrete, [:at_most(4.5), :at_least(2.0)]) == 4.0
}

// The rounded value's top is 0.15000000000000002, which was meant to be the exact value.
expect highest(:continuous, [:exact(0.15), :rounded(0.1, 0.1), :exact(0.25)]).is_near(0.14, 1e-15)

test "the ceiling passes over what's within a millionth of the smallest value, or of the spread" {
  for (smallest, near, far, ceiling) in [
    (1e6, 0.5, 3e6, 7e5),
    (1e6, 1.0, 3e6, 1e6 - 0.1),
    (3e6, 0.5, 1e6, 2.9e6),
    (3e6, 1.0, 1e6, 3e6 - 0.1),
  ] {
    (second, last) = (smallest + near, smallest + far)
    expect highest(:continuous, [:exact(smallest), :exact(second), :exact(last)]) == ceiling
    expect highest(:continuous, [:exact(smallest), :at_most(second), :at_least(last)]) == ceiling
  }
}
