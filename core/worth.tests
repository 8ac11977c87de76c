import ./faces { find_faces }
import ./fan { fan_boundary }
import ./figures { at, box, ring, solid, square_with, zone }
import ./rounding { find_area_doubt }
import ./sweep { parallel_boundary }

fn worth_of(polygon: Polygon, zones: [Zone]) -> Worth {
  find_worth([polygon], find_faces([polygon]), zones)
}

fn has_value_before(boundary: Boundary, level: F64, value: F64) -> Bool {
  values = List.filled_by(boundary.spans.size, i => boundary.value_before(i, level))
  math.sum(values).is_near(value, 1e-13)
}

test "value builds up at the rate of the ground that a cut passes" {
  faces = find_faces([square_with([])])
  worth = worth_of(square_with([]), [zone(box(2.0, 2.0, 9.0, 9.0), 5.0)])
  expect worth.total == 32.0

  upward = lay_out_edges(worth.edges, parallel_boundary(faces, at(1.0, 0.0)).sweep)
  expect has_value_before(upward, 2.0, 8.0) and has_value_before(upward, 3.0, 20.0)

  // The pivot is a corner of two patches, and on the side of the third.
  fan = lay_out_edges(worth.edges, fan_boundary(faces, at(2.0, 2.0), none).sweep)
  for (degrees, value) in [(45.0, 10.0), (135.0, 22.0), (270.0, 28.0), (360.0, 32.0)] {
    expect has_value_before(fan, degrees.to_radians(), value)
  }
}

test "at one rate, a value's rounding is the area's times that rate" {
  frame = square_with([ring([1.0, 1.0, 3.0, 1.5, 2.0, 3.0])])
  expect worth_of(frame, [zone(box(-1.0, -1.0, 5.0, 5.0), 8.0)]).own_doubt()
    == 8.0 * find_area_doubt(find_faces([frame]))
}

test "ground that's worthless apart from a hairline has no value" {
  plot = solid(ring([0.0, 0.0, 3.0, 0.0, 3.0, 1.0]))
  for miss in [0.0, 1e-15, 1e-12] {
    expect worth_of(plot, [zone(ring([0.0, 0.0, 3.0, 0.0, 3.0, 1.0 - miss]), 0.0)]) fails :no_value
  }

  expect worth_of(plot, [zone(ring([0.0, 0.0, 3.0, 0.0, 3.0, 1.0 - 1e-11]), 0.0)]) succeeds
  expect worth_of(plot, [zone(plot.outline, 1e-190)]) succeeds
  expect worth_of(plot, [zone(plot.outline, 1e-210)]) fails :no_value
}

test "the sides between patches at one rate are left out" {
  frame = square_with([ring([1.0, 1.0, 3.0, 1.5, 2.0, 3.0])])
  sides = worth_of(frame, []).edges.filter(edge => edge.from.x == edge.to.x)
  expect sides.map(side => side.from) == [at(0.0, 4.0), at(4.0, 0.0)]
}
