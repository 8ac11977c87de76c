// Shapes that several modules' tests share.

import ./shape { Point, Polygon, Ring }
import ./zones { Zone }

pub fn at(x: F64, y: F64) -> Point { Point { x, y } }

// Makes a ring from x, y, x, y and so on.
pub fn ring(numbers: [F64]) -> Ring {
  List.filled_by(numbers.size / 2, i => at(numbers[2 * i], numbers[2 * i + 1]))
}

pub fn box(left: F64, bottom: F64, right: F64, top: F64) -> Ring {
  ring([left, bottom, right, bottom, right, top, left, top])
}

pub fn solid(take outline: Ring) -> Polygon { Polygon { outline } }
pub fn zone(take outline: Ring, rate: F64) -> Zone { Zone { polygon: solid(outline), rate } }

pub fn square_with(take holes: List<Ring>) -> Polygon {
  Polygon { outline: box(0.0, 0.0, 4.0, 4.0), holes }
}

// A square of side 3 with a slot in its top. `notch` is the height of the slot's right corner.
pub fn letter_u(notch: F64 = 1.0) -> Polygon {
  solid(ring([0.0, 0.0, 3.0, 0.0, 3.0, 3.0, 2.0, 3.0, 2.0, notch, 1.0, 1.0, 1.0, 3.0, 0.0, 3.0]))
}

// Two squares of side 1, with a gap from y = 1 to y = 4.
pub fn two_squares() -> List<Polygon> {
  [solid(box(0.0, 0.0, 1.0, 1.0)), solid(box(0.0, 4.0, 1.0, 5.0))]
}
