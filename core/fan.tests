import math
import ./faces { find_faces }
import ./figures { at, box, letter_u, solid, square_with }
import ./shape { Polygon }

fn laid_out(polygon: Polygon, pivot: Point, start: Point? = none) -> Boundary {
  fan_boundary(find_faces([polygon]), pivot, start)
}

fn has_area_before(boundary: Boundary, degrees: F64, area: F64) -> Bool {
  math
    .sum_of(boundary.spans, span => boundary.sweep.area_before(span, degrees.to_radians()))
    .is_near(area, 1e-14)
}

test "area builds up counterclockwise from the start" {
  boundary = laid_out(square_with([]), at(1.0, 1.0))
  expect has_area_before(boundary, 45.0, 4.5) and has_area_before(boundary, 90.0, 9.0)
  expect has_area_before(boundary, 270.0, 13.0) and has_area_before(boundary, 360.0, 16.0)
  expect has_area_before(laid_out(square_with([]), at(1.0, 1.0), at(-1.0, 0.0)), 90.0, 1.0)
}

test "a fan starts in the middle of its widest gap" {
  expect (laid_out(letter_u(), at(1.5, 2.0)).sweep.direction - at(0.0, 1.0)).length() < 1e-15
  expect (laid_out(square_with([]), at(4.0, 2.0)).sweep.direction - at(1.0, 0.0)).length() < 1e-15

  from_corner = laid_out(square_with([]), at(0.0, 0.0))
  expect has_area_before(from_corner, 135.0, 0.0) and has_area_before(from_corner, 180.0, 8.0)
}

test "a fan with no gap starts along the x axis" {
  pivot = each(at(0.5, 0.5), at(2.0, 2.0), at(1.0, 1.0))
  expect laid_out(square_with([box(1.0, 1.0, 3.0, 3.0)]), pivot).sweep.direction == at(1.0, 0.0)
}

test "a pivot that rounding has moved off the boundary is put back on it" {
  nudge = each(-1e-16, 0.0, 1e-16)
  expect laid_out(square_with([]), at(nudge, 4.0)).sweep.origin == at(0.0, 4.0)

  gap = widest_gap(laid_out(square_with([]), at(nudge, 1.0))) else panic("there's a gap")
  expect (gap.high - gap.low).is_near(pi, 1e-14)
}

test "an edge along the start leaves the gap on its other side open" {
  below = laid_out(solid(box(1.0, -1.0, 2.0, 0.0)), at(0.0, 0.0), at(1.0, 0.0))
  expect below.spans.all(span => span.low() > pi)

  above = laid_out(solid(box(1.0, 0.0, 2.0, 1.0)), at(0.0, 0.0), at(1.0, 0.0))
  expect above.spans.all(span => span.high() < pi)
}

test "a fan's grain allows for the rounding of a distant pivot" {
  pivot = at(1e9, 1e9) * each(-1.0, 1.0)
  grain = laid_out(square_with([]), pivot).sweep.grain
  expect min(grain.x, grain.y) >= 2e9 * F64.epsilon()
}
