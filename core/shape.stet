// Points and polygons, with exact answers to the two questions that everything else rests on: how
// much area a ring encloses, and which way a path turns.

import big { Integer }
import math { ExactSum }
import vectors { Vec2 }

// A position or a direction. Words such as "left" and "counterclockwise" take y to point up.
pub type Point = Vec2<F64>

// The corners of a closed path. The last one joins the first.
pub type Ring = List<Point>

pub data Segment { from: Point, to: Point }

pub data Polygon { outline: Ring, holes: List<Ring> = [] }

// Returns the area inside the outline and outside the holes, whichever way each of them winds.
pub fn Polygon.area(self) -> F64 {
  signed_area(@outline).abs() - math.exact_sum(@holes.map(hole => signed_area(hole).abs()))
}

pub fn total_area(polygons: [Polygon]) -> F64 {
  math.exact_sum(polygons.map(polygon => polygon.area()))
}

// Returns the area of a ring, which is negative if it winds clockwise. It's rounded only once, so a
// small plot far from the origin is measured as well as any other.
pub fn signed_area(ring: [Point]) -> F64 {
  var from = ring.last() else return 0.0
  var twice = ExactSum.new()
  for to in ring {
    twice.add_product(from.x, to.y)
    twice.add_product(-from.y, to.x)
    from = to
  }

  twice.value() / 2.0
}

// The same for a triangle. It's much faster, but is rounded several times.
pub fn triangle_area(a: Point, b: Point, c: Point) -> F64 { (b - a).cross(c - b) / 2.0 }

// Returns 1 if `c` is left of the line from `a` to `b`, -1 if it's right of it, and 0 if it's on
// it. The answer is exact for all finite points.
pub fn turn(a: Point, b: Point, c: Point) -> Int {
  ab = b - a
  ac = c - a
  (left, right) = (ab.x * ac.y, ab.y * ac.x)
  doubt = 4.0 * F64.epsilon() * (left.abs() + right.abs()) + F64.smallest_normal()
  if left - right > doubt { return 1 }
  if right - left > doubt { return -1 }
  if b == c or ((ab.x == 0.0 or ac.y == 0.0) and (ab.y == 0.0 or ac.x == 0.0)) { return 0 }

  exact_difference(b.x, a.x)
    .mul(exact_difference(c.y, a.y))
    .sub(exact_difference(b.y, a.y).mul(exact_difference(c.x, a.x)))
    .sign()
}

fn exact_difference(a: F64, b: F64) -> Integer { scaled_up(a).sub(scaled_up(b)) }

// Multiplies by a power of two that's large enough to make any float whole.
fn scaled_up(x: F64) -> Integer {
  (fraction, exponent) = x.frexp()
  digits = fraction.ldexp(53).to_int() else panic("a coordinate is finite")
  Integer.from_int(digits).shl(exponent + 1100)
}
