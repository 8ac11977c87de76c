import ./faces { find_faces }
import ./figures { at, two_squares }
import ./sweep { parallel_boundary }

test "a cut is in a gap only if it's within rounding of every corner that it has passed" {
  var boundary = parallel_boundary(find_faces(two_squares()), at(1.0, 0.0))
  for edit span in boundary.spans {
    span.from.slack = if span.from.point.x == 0.0 { 0.125 } else { 0.25 }
    span.to.slack = if span.to.point.x == 0.0 { 0.125 } else { 0.25 }
  }

  gaps = find_gaps(boundary)
  expect [0.8, 0.875, 1.0, 2.0, 4.0, 4.125, 4.2].filter(level => gap_at(gaps, level) is not none)
    == [0.875, 1.0, 2.0, 4.0, 4.125]
}
