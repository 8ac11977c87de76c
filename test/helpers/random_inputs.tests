// Random shapes and layouts that the tests of several rules share.

import math { tau }
import random { Rng }
import ../../areacut { Layout, Point, Polygon, point }
import ../../core/shape { Ring }
import ../model/mosaic { map_rings }
import ./fields { heading }

// Returns a spiky ring whose corners are between one and two times `radius` from the origin.
pub fn star(edit rng: Rng, radius: F64) -> Ring {
  count = 8 + rng.below(40)
  List.filled_by(count, i => {
    angle = (F64(i) + 0.9 * rng.float()) / F64(count) * tau
    heading(angle) * radius * (1.0 + rng.float())
  })
}

// Each island is within 2 of its center.
pub fn island(edit rng: Rng, center: Point) -> Polygon {
  shore = Polygon { outline: star(edit rng, 1.0), holes: [star(edit rng, 0.25)] }
  map_rings([shore], ring => ring.map(corner => corner + center))[0]
}

pub fn anywhere(edit rng: Rng) -> Point { point(rng.normal(), rng.normal()) }

// A fan that's given a start has `start`, or else the direction that parallel cuts would have.
pub fn any_layout(edit rng: Rng, pivot: Point, direction: Point, start: Point? = none) -> Layout {
  [Layout.parallel(direction), :fan(pivot), :fan_from(pivot, start else direction)][rng.below(3)]
}

pub fn any_fan(edit rng: Rng, pivot: Point, start: Point) -> Layout {
  if rng.chance(0.5) { :fan(pivot) } else { :fan_from(pivot, start) }
}

pub fn any_tolerance(edit rng: Rng) -> F64 { [1e-12, 1e-9, 1e-4, 0.05, 3.0][rng.below(5)] }
