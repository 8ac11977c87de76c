import ./faces { find_faces }
import ./figures { at, box }
import ./shape { Polygon }

test "the grain allows for the rounding of the farthest corner, on either side of the origin" {
  (low, high) = each((at(1.0, 1e6), at(1e3, 1e6 + 1.0)), (at(-1e3, -1e6 - 1.0), at(-1.0, -1e6)))
  grain = grain_within(low, high) / F64.epsilon()
  expect 2e3 <= grain.x < 1e4 and 2e6 <= grain.y < 1e7
}

test "the rounding of an area is the bound that README.md gives" {
  frame = Polygon { outline: box(100.0, -8.0, 110.0, -5.0), holes: [box(101.0, -7.0, 103.0, -6.0)] }
  expect find_area_doubt(find_faces([frame])) / F64.epsilon()
    == 24.0 * (2.0 * 8.0 + 4.0 * 3.0) + 8.0 * (2.0 * 110.0 + 4.0 * 10.0)
}
