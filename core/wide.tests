import random

test "a sum keeps what a float would lose" {
  sum = Wide(1.0).plus(Wide(1e-25))
  expect sum.minus(Wide(1.0)) == Wide(1e-25)
  expect Wide(1.0).is_below(sum) and not sum.is_below(Wide(1.0)) and not sum.is_below(sum)
}

test "a product of two floats is exact" {
  tiny = F64.epsilon()
  expect Wide(1.0 + tiny).times(Wide(1.0 - tiny)) == Wide { high: 1.0, low: -tiny * tiny }
}

test "multiplying undoes dividing, to 30 digits" (seed: u32) {
  var rng = random.new(seed)
  (a, b) = (Wide(rng.normal()).over(Wide(3.0)), Wide(rng.normal()).over(Wide(7.0)))
  expect a.over(b).times(b).minus(a).high.abs() <= 1e-30 * a.high.abs()
}
