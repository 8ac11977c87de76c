// Describes a polygon as a moving cut meets it.
//
// Each position of the cut has a *level*, and each point on it is some way *along* it. Once the
// boundary is given in those terms, the table and the carving needn't know how the cut moves.

import math { tau }
import ./faces { Face, bounds }
import ./rounding { angle_slack, grain_within, strip_doubt }
import ./shape { Point, triangle_area }

// A cut that slides moves to its left, and its level is a distance. One that swings is a ray that
// turns counterclockwise about the origin, and its level is an angle from 0 to tau.
pub type Motion = slide | swing

// At level 0 the cut runs from `origin` in `direction`, whose length is 1. `grain` is that of the
// polygon's corners, and of any pivot.
pub data Sweep { motion: Motion, origin: Point, direction: Point, grain: Point }

// A point of the boundary. A cut within `slack` of its level can't be told from one through it.
pub data Station { point: Point, level: F64, along: F64, slack: F64 } where not level.is_nan()

// A straight part of the boundary, with the inside on its left.
pub data Span { from: Station, to: Station }

// A closed walk around a face, as a range of a Boundary's spans.
pub data Track { face: Int, first: Int, end: Int }

// `rates` has the rate of the ground on each span's left, or is empty if there are no zones.
pub data Boundary {
  sweep: Sweep,
  spans: List<Span> = [],
  tracks: List<Track> = [],
  rates: List<F64> = [],
}

// Returns the signed value that a span adds up to a level.
pub inline fn Boundary.value_before(self, span: Int, level: F64) -> F64 {
  area = @sweep.area_before(@spans[span], level)
  if @rates.is_empty() { area } else { area * @rates[span] }
}

// Returns how much value is left in doubt by working in levels, even if the corners are exact.
pub fn Boundary.level_doubt(self) -> F64 {
  var sum = 0.0
  for i, span in @spans { sum += @sweep.level_doubt(span) * (@rates.get(i) else 1.0) }
  sum
}

// Returns the levels of the first corner and the last.
pub fn Boundary.extent(self) -> (F64, F64) {
  var first = F64.infinity(), last = -F64.infinity()
  for span in @spans {
    (first, last) = (min(first, span.low()), max(last, span.high()))
  }

  (first, last)
}

pub fn Boundary.corners(self, track: Track) -> List<Point> {
  @spans[track.first..track.end].map(span => span.from.point)
}

// Returns the signed area of each span's triangle with the first corner of its face. The spans
// before a gap add up to the area before it, which a far pivot's rounded angles would blur.
pub fn Boundary.span_areas(self) -> List<F64> {
  var areas = List<F64>()
  for tracks in @tracks.chunks_by(track => track.face) {
    // If a fan's start splits the face, this corner is on it, so the split needs no triangles.
    spans = @spans[tracks[0].first..tracks[tracks.size - 1].end]
    first = spans.min_by(span => span.from.level) else panic("a face has edges")
    for span in spans {
      areas.push(triangle_area(first.from.point, span.from.point, span.to.point))
    }
  }

  areas
}

// Lays the faces out for cuts that are parallel to a direction of length 1.
pub fn parallel_boundary(faces: [Face], direction: Point) -> Boundary {
  (low, high) = bounds(faces)
  sweep = Sweep { motion: :slide, origin: low, direction, grain: grain_within(low, high) }
  var boundary = Boundary { sweep }
  for index, face in faces {
    for walk in face.walks {
      first = boundary.spans.size
      stations = walk.map(corner => sweep.station(corner))
      for i, from in stations {
        boundary.spans.push(Span { from, to: stations[(i + 1) % stations.size] })
      }

      boundary.tracks.push(Track { face: index, first, end: boundary.spans.size })
    }
  }

  boundary
}

pub fn Sweep.doubt_along(self, offset: Point) -> F64 { strip_doubt(offset, @grain) }

// Returns how far rounding may have moved the level of a cut.
pub fn Sweep.cut_slack(self) -> F64 {
  if @motion is :slide { @doubt_along(@direction) } else { angle_slack }
}

pub fn Sweep.along(self, point: Point) -> F64 {
  offset = point - @origin
  match @motion {
    :slide => @direction.dot(offset)
    :swing => offset.x.hypot(offset.y)
  }
}

// A fan's pivot has no level of its own, so `point` has to be some other point.
pub fn Sweep.station(self, point: Point) -> Station {
  offset = point - @origin
  along = @along(point)
  if @motion is :slide {
    return Station { point, level: @direction.cross(offset), along, slack: @cut_slack() }
  }

  // A corner that's all but on the pivot has no clear angle, but mustn't swing far from its edges.
  slack = min(@doubt_along(offset / along) / along + angle_slack, 0.01)
  angle = @direction.cross(offset).atan2(@direction.dot(offset))
  level = if angle.abs() <= slack { 0.0 } else if angle < 0.0 { angle + tau } else { angle }
  Station { point, level, along, slack }
}

// Returns the most that a point of a fan's cut may be to one side of it, this far from the pivot.
pub fn Sweep.sideways_grain(self, along: F64) -> F64 { @grain.x + @grain.y + angle_slack * along }

pub fn Span.low(self) -> F64 { min(@from.level, @to.level) }
pub fn Span.high(self) -> F64 { max(@from.level, @to.level) }

// Returns the signed area that a span adds up to a level: a trapezoid, or a triangle on the pivot.
// Summed over the boundary, that's the polygon's area up to that level, by Green's theorem.
pub fn Sweep.area_before(self, span: Span, level: F64) -> F64 {
  (low, high, sign) = if span.from.level < span.to.level {
    (span.from, span.to, 1.0)
  } else {
    (span.to, span.from, -1.0)
  }

  if level <= low.level or high.level == low.level { return 0.0 }

  rise = min(level, high.level) - low.level
  fraction = if level < high.level { @fraction(low, high, rise, high.level - level) } else { 1.0 }
  sign * match @motion {
    :slide => rise * (low.along + (high.along - low.along) * fraction / 2.0)
    :swing => fraction * low.along * high.along * (high.level - low.level).sin() / 2.0
  }
}

// Returns how far rounding may put `area_before` off. A level and a distance along the cut are both
// measured from the origin, so this grows with how far that is, however thin the polygon may be.
fn Sweep.level_doubt(self, span: Span) -> F64 {
  Span { from, to } = span
  if @motion is :swing {
    return angle_slack * max(from.along, to.along) * (to.point - from.point).length()
  }

  grain = (from.point.max(to.point) - @origin) * 4.0 * F64.epsilon()
  strip_doubt(@direction, grain) * (to.along - from.along).abs()
    + strip_doubt(@direction.perpendicular(), grain) * (to.level - from.level).abs()
}

// Returns how far from one station to another a cut crosses, given its levels from each of them.
fn Sweep.fraction(self, from: Station, to: Station, before: F64, after: F64) -> F64 {
  match @motion {
    :slide => fraction_by(before, after)
    :swing => fraction_by(from.along * before.sin().abs(), to.along * after.sin().abs())
  }
}

// The same, given its distance from each of them.
fn fraction_by(near: F64, far: F64) -> F64 {
  if near == 0.0 { 0.0 } else { near / (near + far) }
}

// Returns where the cut at a level meets a span whose ends are on either side of it.
pub fn Sweep.crossing(self, span: Span, level: F64) -> Point {
  @crossing_by(span, level, (level - span.from.level).abs(), (span.to.level - level).abs())
}

// The same, given how far the cut is in level from each end.
pub fn Sweep.crossing_by(self, span: Span, level: F64, before: F64, after: F64) -> Point {
  if before == 0.0 { return span.from.point }
  if after == 0.0 { return span.to.point }

  // A horizontal or vertical cut comes out exactly so. Going by a far pivot's rounded angles, that
  // would pull the point off the span.
  (origin, direction) = @line_at(level)
  (from, to) = (span.from.point, span.to.point)
  fraction = if @motion is :swing and (direction.x == 0.0 or direction.y == 0.0) {
    fraction_by(direction.cross(from - origin).abs(), direction.cross(to - origin).abs())
  } else {
    @fraction(span.from, span.to, before, after)
  }

  var point = from.mix(to, fraction)
  if direction.y == 0.0 { point.y = origin.y }
  if direction.x == 0.0 { point.x = origin.x }
  point
}

// Returns a point of the cut at a level, and the cut's direction.
pub fn Sweep.line_at(self, level: F64) -> (Point, Point) {
  match @motion {
    :slide => (@origin + @direction.perpendicular() * level, @direction)
    :swing if level == tau => (@origin, @direction)
    :swing => (@origin, @direction.rotate(Point { x: level.cos(), y: level.sin() }))
  }
}

// Returns where a cut goes if it has nothing before it, and if it has nothing after it, given the
// levels of the first corner and the last. A fan's ends meet, so the gap between them has a middle,
// and those cuts get as near to it as they can without passing the start.
pub fn Sweep.end_levels(self, first: F64, last: F64) -> (F64, F64) {
  if @motion is :slide { return (first, last) }
  middle = (first + (last - tau)) / 2.0
  (max(middle, 0.0), max(min(middle + tau, tau), last))
}
