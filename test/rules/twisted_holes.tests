// Holes that touch their outline at a corner, or pass through it there.

import ../../areacut { Division, Polygon, Zone, divide, point }
import ../../core/figures { box, ring, solid }
import ../helpers/fields { rightward }

fn halve(parts: [Polygon], zones: [Zone] = []) -> Division {
  divide(parts, [1.0, 1.0], rightward, zones: zones)
}

fn square_with_hole(numbers: [F64]) -> Polygon {
  Polygon { outline: box(0.0, 0.0, 100.0, 100.0), holes: [ring(numbers)] }
}

test "a bow-tie hole whose knot is on the outline is refused, in a part or in a zone" {
  polygon =
    square_with_hole([60.0, 30.0, 100.0, 50.0, 120.0, 60.0, 120.0, 40.0, 100.0, 50.0, 60.0, 70.0])
  expect halve([polygon]) fails :tangled(_)

  field = solid(box(0.0, 0.0, 300.0, 100.0))
  expect halve([field], [Zone { polygon, rate: 2.0 }]) fails :bad_zone(0, :tangled(_))
}

test "a hole may touch its outline, and another part may touch it there too" {
  parts = [
    square_with_hole([60.0, 30.0, 100.0, 50.0, 60.0, 70.0]),
    solid(ring([100.0, 50.0, 120.0, 60.0, 120.0, 40.0])),
  ]

  (count, x, area) = each((1, 46.0, 4600.0), (2, 47.0, 4700.0))
  division = halve(parts[..count])
  expect division.cuts[0].origin.x.is_near(x, 1e-9)
  expect division.shares.all(share => share.area().is_near(area, 1e-9))
}

test "a bow-tie hole in a later part is refused at its knot" {
  twisted =
    square_with_hole([60.0, 30.0, 100.0, 50.0, 120.0, 60.0, 120.0, 40.0, 100.0, 50.0, 60.0, 70.0])
  knot = point(100.0, 50.0)
  expect halve([solid(box(-200.0, 0.0, -100.0, 100.0)), twisted]) fails :tangled(knot)
}
