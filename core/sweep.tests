import ./faces { find_faces }
import ./figures { at, box, ring, solid }
import ./shape { Polygon }

fn Boundary.area_before(self, level: F64) -> F64 {
  math.sum_of(@spans, span => @sweep.area_before(span, level))
}

test "area builds up to the left of the direction" {
  triangle = find_faces([solid(ring([10.0, 10.0, 14.0, 10.0, 10.0, 14.0]))])
  upward = parallel_boundary(triangle, at(1.0, 0.0))
  expect [-1.0, 0.0, 2.0, 4.0, 5.0].map(level => upward.area_before(level))
    == [0.0, 0.0, 6.0, 8.0, 8.0]

  downward = parallel_boundary(triangle, at(-1.0, 0.0))
  expect downward.area_before(-2.0) == 2.0
}

test "a hole takes its area away" {
  frame = Polygon { outline: box(0.0, 0.0, 4.0, 4.0), holes: [box(1.0, 1.0, 3.0, 3.0)] }
  expect parallel_boundary(find_faces([frame]), at(1.0, 0.0)).area_before(1.5) == 5.0
}
