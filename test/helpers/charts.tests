// Redraws a figure on a map that's turned, scaled or moved, so that its coordinates are rounded.

import math { pi }
import random { Rng }
import ../../areacut { Cut, Point, Polygon, Segment, Zone, point }
import ../../core/figures { solid }
import ./fields { heading }

// `spin` is where the x axis goes, so its length is the map's scale.
pub data Chart { spin: Point, shift: Point }

pub const plain_chart = Chart { spin: point(1.0, 0.0), shift: point(0.0, 0.0) }

pub fn random_chart(edit rng: Rng) -> Chart {
  (unit, shift) = [
    (1.0, point(0.0, 0.0)),
    (0.1, point(5e5, 5.4e6)),     // Meters on a national grid.
    (1e-5, point(174.7, -41.3)),  // Longitude and latitude.
  ][rng.below(3)]

  // Edges along the axes are a case of their own, and so are edges that are nearly so.
  quarters = rng.below(4)
  square = [point(1.0, 0.0), point(0.0, 1.0), point(-1.0, 0.0), point(0.0, -1.0)][quarters]
  angle = F64(quarters) * pi / 2.0 + rng.normal() * [0.0, 1e-9, 1e-3, 1.0, 1.0][rng.below(5)]
  turned = if rng.chance(0.3) { square } else { heading(angle) }
  Chart { spin: turned * unit, shift }
}

pub fn Chart.there(self, p: Point) -> Point { p.rotate(@spin) + @shift }

pub fn Chart.draw(self, corners: [Point]) -> Polygon {
  solid(corners.map(corner => @there(corner)))
}

pub fn Chart.zone(self, corners: [Point], rate: F64) -> Zone {
  Zone { polygon: @draw(corners), rate }
}

pub fn Chart.back(self, p: Point) -> Point {
  (p - @shift).rotate(point(@spin.x, -@spin.y)) / @spin.length_squared()
}

pub fn Chart.cut_back(self, cut: Cut) -> Cut {
  direction = cut.direction.rotate(point(@spin.x, -@spin.y)) / @spin.length()
  segments = cut.segments.map(part => Segment { from: @back(part.from), to: @back(part.to) })
  Cut { origin: @back(cut.origin), direction, segments }
}
