// Says how far rounding may put things off. The package has five words for that.
//
//   Word      Unit            Meaning
//   grain     x and y         How far rounding may have moved a point.
//   slack     level           How far rounding may have moved a corner's level, or a cut's. That's
//                             a distance for parallel cuts, and an angle in radians for a fan.
//   doubt     area or value   How much of it rounding may have added or taken away.
//   hairline  x and y         How far a zone may miss an edge that it was drawn along. It's more
//                             than the grain, since the zone's own corners may be far away.
//   play      x and y         How far a sharp corner moves when its edges move by a hairline.
//
// Slack and doubt both come from grain, which moves a point across the cuts, and an edge over a
// strip of ground. None of the five depends on the tolerance.

import ./faces { Face, bounds }
import ./shape { Point }

// Allows for the rounding in coordinates within a box, and in the arithmetic on their differences.
// The axes are kept apart because they may have different units, as a chart's do.
pub fn grain_within(low: Point, high: Point) -> Point {
  (low.abs().max(high.abs()) * 2.0 + (high - low) * 4.0) * F64.epsilon()
}

// This allows for the rounding of a zone whose corners are a thousand widths from the box.
pub fn hairline_within(low: Point, high: Point) -> Point {
  low.abs().max(high.abs()) * 2e-15 + (high - low) * 1e-12
}

// How far rounding may have moved an angle.
pub const angle_slack = 16.0 * F64.epsilon()

// Returns how much the area of a strip along `offset` is left in doubt by rounding. If the offset's
// length is 1, that's also the strip's width.
pub fn strip_doubt(offset: Point, grain: Point) -> F64 {
  offset.x.abs() * grain.y + offset.y.abs() * grain.x
}

// Returns how much area is left in doubt by the rounding of the polygon's own coordinates. It
// doesn't use a Sweep's grain, which grows with the distance to a pivot.
pub fn find_area_doubt(faces: [Face]) -> F64 {
  var travel = Point { x: 0.0, y: 0.0 }
  for face in faces {
    for walk in face.walks {
      for i, from in walk { travel += (walk[(i + 1) % walk.size] - from).abs() }
    }
  }

  (low, high) = bounds(faces)
  strip_doubt(travel, grain_within(low, high))
}
