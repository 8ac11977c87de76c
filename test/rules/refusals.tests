// A call that can't be met fails, with a problem that says why.

import ../../areacut { Polygon, divide, point }
import ../../core/figures { box, solid, square_with }
import ../helpers/fields { upward }
import ../helpers/readings { areas }

test "bad arguments are refused" {
  plot = [square_with([])]
  (nan, infinity) = (F64.nan(), F64.infinity())
  for bad in [-1.0, nan, infinity] {
    expect divide(plot, [1.0, bad], upward) fails :bad_share(1)
    expect divide(plot, [1.0], upward, tolerance: bad) fails :bad_tolerance
  }

  for bad in [0.0, nan, infinity] {
    expect divide(plot, [1.0], :parallel(point(0.0, bad))) fails :bad_direction
  }

  expect divide(plot, [1.0], upward, tolerance: 0.0) fails :bad_tolerance
  expect divide(plot, [], upward) fails :bad_share_total
  expect divide(plot, [0.0, 0.0], upward) fails :bad_share_total
  expect divide(plot, [1e308, 1e308], upward) fails :bad_share_total
  expect divide([solid(box(0.0, 0.0, 1e-160, 1e-160))], [1.0], upward) fails :no_area
}

test "a bad pivot or start is refused" {
  (plot, nowhere) = ([square_with([])], point(0.0, each(F64.nan(), F64.infinity(), 1e101)))
  expect divide(plot, [1.0], :fan(nowhere)) fails :bad_pivot
  expect divide(plot, [1.0], :fan_from(nowhere, point(1.0, 0.0))) fails :bad_pivot
  expect divide(plot, [1.0], :fan_from(point(1.0, 1.0), point(0.0, 0.0))) fails :bad_direction
}

test "a tolerance that the coordinates can't meet is refused" {
  coarse = [solid(box(0.0, 1e15, 1.0, 1e15 + 10.0))]
  expect divide(coarse, [1.0, 2.0], upward) fails :out_of_precision
  expect areas(divide(coarse, [1.0, 2.0], upward, tolerance: 0.01)) == [3.375, 6.625]
}

test "a problem says where it is" {
  _ = divide([square_with([[]])], [1.0], upward) catch e {
    expect "{e}" == "hole 0 of part 0 has fewer than three corners"
    return
  }

  expect false
}

fn complaint(parts: [Polygon], shares: [F64] = [1.0]) -> Text {
  _ = divide(parts, shares, upward) catch e { return "{e}" }
  "none"
}

test "a problem names the ring, the corner or the share that's at fault" {
  (plot, nan) = (square_with([]), F64.nan())
  holed = Polygon { outline: box(5.0, 0.0, 9.0, 4.0), holes: [box(6.0, 1.0, 7.0, 2.0), []] }
  expect complaint([plot, holed]) == "hole 1 of part 1 has fewer than three corners"
  expect complaint([plot, solid(box(5.0, 0.0, 6.0, nan))])
    == "the outline of part 1 has a coordinate that isn't between -1e100 and 1e100"
  expect complaint([plot, solid(box(4.0, 1.0, 5.0, 2.0))])
    == "two edges run along each other from (4, 1)"
  expect complaint([square_with([box(5.0, 1.0, 6.0, 2.0)])])
    == "at the corner (5, 1), an edge crosses another or a ring is misplaced"
  expect complaint([plot], [1.0, 2.0, -1.0]) == "share 2 is negative or isn't finite"
}
