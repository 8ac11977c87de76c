import ../areacut { Layout }
import ./figures { at, box, ring, solid, two_squares }
import ./ground { survey }
import ./shape { Polygon }

const upward: Layout = :parallel(at(1.0, 0.0))

// Returns how high above the polygon's lowest corner each value is reached.
fn heights(parts: [Polygon], values: [F64], most_snap: F64 = 1e-9) -> List<F64> {
  find_levels(survey(parts, [], upward), values, most_snap)
}

test "a rectangle fills evenly" {
  expect heights([solid(box(0.0, 0.0, 2.0, 10.0))], [0.0, 8.0, 8.0, 15.0, 20.0])
    == [0.0, 4.0, 4.0, 7.5, 10.0]
}

test "a funnel fills as the square root" {
  value = each(1e-8, 1e-3, 0.25, 0.7, 0.999999)
  funnel = solid(ring([0.0, 0.0, 1.0, 1.0, -1.0, 1.0]))
  expect heights([funnel], [value])[0].is_near(value.sqrt(), 1e-15)
}

test "each value is solved for between the right corners" {
  stairs =
    solid(ring([0.0, 0.0, 4.0, 0.0, 4.0, 1.0, 2.0, 1.0, 2.0, 2.0, 1.0, 2.0, 1.0, 3.0, 0.0, 3.0]))
  expect heights([stairs], [1.0, 4.0, 5.0, 6.0, 6.5]) == [0.25, 1.0, 1.5, 2.0, 2.5]
}

test "a cut that could lie anywhere in a gap goes in the middle" {
  expect heights(two_squares(), [0.5, 1.0, 1.0, 1.5]) == [0.5, 2.5, 2.5, 4.5]
}

test "a cut that's farther than rounding from a gap stays where it is, however far it may snap" {
  expect heights(two_squares(), [0.875, 1.0, 1.125], most_snap: 0.2) == [0.875, 2.5, 4.125]
}

test "a cut that's within rounding of a corner goes through it" {
  step = solid(ring([0.0, 0.0, 3.0, 0.0, 3.0, 0.1, 1.0, 0.1, 1.0, 1.0, 0.0, 1.0]))
  expect heights([step], [0.3 + each(-2e-16, 0.0, 2e-16)]) == [0.1]
}

test "rounding leaves a level in more doubt where the polygon is narrow" {
  bottle = [solid(box(0.0, 0.0, 1.0, 1.0)), solid(box(0.0, 2.0, 1e-6, 3.0))]
  levels = earliest_levels(survey(bottle, [], upward).valuation, [0.0, 0.5, 1.0 + 0.5e-6])
  expect levels[0] == 0.0 and 1e-15 < 0.5 - levels[1] < 1e-13 and 1e-9 < 2.5 - levels[2] < 1e-7
}
