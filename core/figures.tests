// Shapes that several modules' tests share.

import ./shape { Point, Polygon, Ring }

pub fn at(x: F64, y: F64) -> Point { Point { x, y } }

// Makes a ring from x, y, x, y and so on.
pub fn ring(numbers: [F64]) -> Ring {
  List.filled_by(numbers.size / 2, i => at(numbers[2 * i], numbers[2 * i + 1]))
}

pub fn box(left: F64, bottom: F64, right: F64, top: F64) -> Ring {
  ring([left, bottom, right, bottom, right, top, left, top])
}

pub fn solid(take outline: Ring) -> Polygon { Polygon { outline } }
