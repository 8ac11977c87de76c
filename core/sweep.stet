// Describes a polygon as a moving cut meets it.
//
// Each position of the cut has a *level*, and each point on it is some way *along* it. Once the
// boundary is given in those terms, the area table and the carving needn't know how the cut moves.

import ./faces { Face }
import ./shape { Point }

// At level 0 the cut runs from `origin` in `direction`, whose length is 1. Its level is how far it
// has moved to its left since. `grain` is how far rounding may have moved a corner in x and in y.
pub data Sweep { origin: Point, direction: Point, grain: Point }

// A point of the boundary. A cut within `slack` of its level can't be told from one through it.
pub data Station { point: Point, level: F64, along: F64, slack: F64 }

// A straight part of the boundary, with the inside on its left.
pub data Span { from: Station, to: Station }

// A closed walk around a face, as a range of a Boundary's spans.
pub data Track { face: Int, first: Int, end: Int }

pub data Boundary { sweep: Sweep, spans: List<Span> = [], tracks: List<Track> = [] }

// Lays the faces out for cuts that are parallel to a direction of length 1.
pub fn parallel_boundary(faces: [Face], direction: Point) -> Boundary {
  (low, high) = bounds(faces)
  sweep = Sweep { origin: low, direction, grain: grain_within(low, high) }
  var boundary = Boundary { sweep }
  for index, face in faces {
    for walk in face.walks {
      first = boundary.spans.size
      stations = walk.map(corner => sweep.station(corner))
      for i, from in stations {
        boundary.spans.push(Span { from, to: stations[(i + 1) % stations.size] })
      }

      boundary.tracks.push(Track { face: index, first, end: boundary.spans.size })
    }
  }

  boundary
}

// Returns the lowest and the highest corner of the box around the faces.
pub fn bounds(faces: [Face]) -> (Point, Point) {
  var low = faces[0].walks[0][0], high = low
  for face in faces {
    for walk in face.walks {
      for corner in walk { (low, high) = (low.min(corner), high.max(corner)) }
    }
  }

  (low, high)
}

// Allows for the rounding in coordinates within a box, and in the arithmetic on their differences.
// The axes are kept apart because they may have different units, as a chart's do.
pub fn grain_within(low: Point, high: Point) -> Point {
  (low.abs().max(high.abs()) * 2.0 + (high - low) * 4.0) * F64.epsilon()
}

// Returns how much the area of a strip along `offset` is left in doubt by rounding.
pub fn Sweep.doubt_along(self, offset: Point) -> F64 {
  offset.x.abs() * @grain.y + offset.y.abs() * @grain.x
}

pub fn Sweep.along(self, point: Point) -> F64 { @direction.dot(point - @origin) }

pub fn Sweep.station(self, point: Point) -> Station {
  level = @direction.cross(point - @origin)
  Station { point, level, along: @along(point), slack: @doubt_along(@direction) }
}

pub fn Span.low(self) -> F64 { min(@from.level, @to.level) }
pub fn Span.high(self) -> F64 { max(@from.level, @to.level) }

// Returns the signed area that a span adds up to a level. Summed over the boundary, that's the
// polygon's area up to that level, by Green's theorem.
pub fn Sweep.area_before(self, span: Span, level: F64) -> F64 {
  (low, high, sign) = if span.from.level < span.to.level {
    (span.from, span.to, 1.0)
  } else {
    (span.to, span.from, -1.0)
  }

  reached = min(level, high.level)
  if reached <= low.level { return 0.0 }

  rise = reached - low.level
  sign * rise * (low.along + (high.along - low.along) * (rise / (high.level - low.level)) / 2.0)
}

// Returns where the cut at a level meets a span whose ends are on either side of it.
pub fn Sweep.crossing(self, span: Span, level: F64) -> Point {
  fraction = (level - span.from.level) / (span.to.level - span.from.level)
  var point = span.from.point.mix(span.to.point, fraction)

  // A horizontal or vertical cut comes out exactly so.
  if @direction.y == 0.0 { point.y = @line_at(level).0.y }
  if @direction.x == 0.0 { point.x = @line_at(level).0.x }
  point
}

// Returns a point of the cut at a level, and the cut's direction.
pub fn Sweep.line_at(self, level: F64) -> (Point, Point) {
  (@origin + @direction.perpendicular() * level, @direction)
}
