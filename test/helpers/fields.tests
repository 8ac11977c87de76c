// Plots, zones and directions that the tests of several rules share.

import ../../areacut { Division, Layout, Point, Polygon, Zone, divide, point }
import ../../core/figures { box, solid }

pub const upward: Layout = :parallel(point(1.0, 0.0))
pub const rightward: Layout = :parallel(point(0.0, -1.0))

// The angle is in radians from the x axis.
pub fn heading(angle: F64) -> Point { point(angle.cos(), angle.sin()) }

// Both of these reach from y = 0 to y = 100.
pub fn plot(left: F64, right: F64) -> Polygon { solid(box(left, 0.0, right, 100.0)) }
pub fn strip(left: F64, right: F64, rate: F64) -> Zone { Zone { polygon: plot(left, right), rate } }

// Returns two shares whose cut misses the middle by a fraction of the whole area.
pub fn halves_off_by(miss: F64) -> List<F64> { [0.5 + miss, 0.5 - miss] }

// Three plots side by side, which aren't given in order.
pub fn row_of_plots() -> List<Polygon> {
  [3.0, 5.0, 1.0].map(x => solid(box(x, -1.0, x + 1.0, 1.0)))
}

// Divides a field of 300 by 100 from left to right.
pub fn divide_field(zones: [Zone], shares: [F64], tolerance: F64 = 1e-9) -> Division {
  divide([plot(0.0, 300.0)], shares, rightward, tolerance, zones)
}

// Divides a square of side 20 like a pie.
pub fn divide_square(zones: [Zone], shares: [F64]) -> Division {
  divide([solid(box(-10.0, -10.0, 10.0, 10.0))], shares, :fan(point(0.0, 0.0)), zones: zones)
}
