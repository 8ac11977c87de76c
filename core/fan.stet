// Lays a polygon out for cuts that fan from a pivot.
//
// Two things set a fan apart. Its levels jump from tau to 0 at the ray where it starts, so edges
// are split there. And the pivot is at every level at once, so it's treated as a hole or a notch of
// no size, whose rim is made of spans that stay on the pivot while their level falls.

import math { pi, tau }
import ./faces { Face, bounds }
import ./gaps { Gap, find_gaps, roads_among }
import ./rounding { grain_within }
import ./shape { Point, turn }
import ./sweep { Boundary, Span, Station, Sweep, Track }

// `start` has length 1. Without one, the fan starts in the middle of its widest gap, so that it
// sweeps from one side of the polygon to the other, or along the x axis if it has no gap.
pub fn fan_boundary(take faces: List<Face>, pivot: Point, start: Point?) -> Boundary {
  (low, high) = bounds(faces)
  grain = grain_within(low.min(pivot), high.max(pivot))
  direction = start else Point { x: 1.0, y: 0.0 }
  var sweep = Sweep { motion: :swing, origin: pivot, direction, grain }

  // A pivot that was meant to be on the boundary is seldom exactly on it, and would leave slivers.
  if nearby_corner(faces, sweep) is some(corner) {
    sweep.origin = corner
  } else if nearby_edge(faces, sweep) is some((face, walk, at)) {
    faces[face].walks[walk].insert(at + 1, pivot)
  }

  boundary = unroll(faces, sweep)
  if start is none and widest_gap(boundary) is some(gap) {
    return unroll(faces, Sweep { ..sweep, direction: sweep.line_at(gap.middle()).1 })
  }

  boundary
}

// Returns the nearest corner that's within rounding of the pivot.
fn nearby_corner(faces: [Face], sweep: Sweep) -> Point? {
  var near = List<Point>()
  for face in faces {
    for walk in face.walks {
      for corner in walk {
        offset = (corner - sweep.origin).abs()
        if offset.x <= sweep.grain.x and offset.y <= sweep.grain.y { near.push(corner) }
      }
    }
  }

  near.min_by(corner => sweep.along(corner))
}

// Returns the face, walk and first corner of the nearest edge that's within rounding of the pivot.
fn nearby_edge(faces: [Face], sweep: Sweep) -> (Int, Int, Int)? {
  var nearest: (Int, Int, Int)? = none, least = F64.infinity()
  for face_index, face in faces {
    for walk_index, walk in face.walks {
      for at, from in walk {
        to = walk[(at + 1) % walk.size]
        edge = to - from
        is_beside = edge.dot(sweep.origin - from) > 0.0 and edge.dot(to - sweep.origin) > 0.0
        miss = edge.cross(sweep.origin - from).abs()
        if not is_beside or miss > sweep.doubt_along(edge) { continue }

        distance = if turn(from, to, sweep.origin) == 0 { -1.0 } else { miss / edge.length() }
        if distance < least {
          (nearest, least) = (some((face_index, walk_index, at)), distance)
        }
      }
    }
  }

  nearest
}

fn widest_gap(boundary: Boundary) -> Gap? {
  claim if result is some(widest) {
    every gap in gaps_around(boundary) { not (gap.high - gap.low > widest.high - widest.low) }
  }

  claim (result is none) == gaps_around(boundary).is_empty()

  gaps_around(boundary).max_by(gap => gap.high - gap.low)
}

// Returns all of a fan's roads, and any gap between its last corner and its first.
fn gaps_around(boundary: Boundary) -> List<Gap> {
  (first, last) = boundary.extent()
  var gaps = roads_among(find_gaps(boundary))
  if first > last - tau { gaps.insert(0, Gap.new(last - tau, first, 0.0)) }

  gaps
}

fn unroll(faces: [Face], sweep: Sweep) -> Boundary {
  var boundary = Boundary { sweep }
  for index, face in faces {
    var laps = 0
    for walk in face.walks {
      first = boundary.spans.size
      laps += add_walk(edit boundary, walk)
      boundary.tracks.push(Track { face: index, first, end: boundary.spans.size })
    }

    // A face whose boundary goes around the pivot has the pivot inside it.
    if laps != 0 {
      first = boundary.spans.size
      rim = Station { point: sweep.origin, level: 0.0, along: 0.0, slack: 0.0 }
      _ = add_turning_edge(edit boundary, rim, rim, -4 * laps)
      boundary.tracks.push(Track { face: index, first, end: boundary.spans.size })
    }
  }

  boundary
}

// Adds a walk's spans, and returns how many times it goes counterclockwise around the pivot.
fn add_walk(edit boundary: Boundary, walk: [Point]) -> Int {
  sweep = boundary.sweep
  pivot = sweep.origin
  corners = List.filled_by(walk.size, i => i).filter(i => walk[i] != pivot)
  stations = corners.map(i => sweep.station(walk[i]))

  var laps = 0
  for i, from in stations {
    to = stations[(i + 1) % stations.size]
    side = turn(pivot, from.point, to.point)
    if walk[(corners[i] + 1) % walk.size] != pivot {
      laps += add_turning_edge(edit boundary, from, to, side)
      continue
    }

    // The walk goes in to the pivot, clockwise around its rim, and out again.
    inward = Station { ..from, point: pivot, along: 0.0 }
    outward = Station { ..to, point: pivot, along: 0.0 }
    laps += add_turning_edge(edit boundary, from, inward, 0)
    laps += add_turning_edge(edit boundary, inward, outward, -2 - side)
    laps += add_turning_edge(edit boundary, outward, to, 0)
  }

  laps
}

// Adds an edge that's in no walk, and is only there for its area. One that meets the pivot has
// none.
pub fn add_loose_edge(edit boundary: Boundary, from: Point, to: Point) {
  sweep = boundary.sweep
  if from == sweep.origin or to == sweep.origin { return }
  _ = add_turning_edge(
    edit boundary,
    sweep.station(from),
    sweep.station(to),
    turn(sweep.origin, from, to),
  )
}

// Adds an edge that turns about the pivot by `quarters` right angles, give or take one, and
// splits it wherever it crosses the starting ray. Returns the count of those crossings, which is
// negative for clockwise ones.
fn add_turning_edge(edit boundary: Boundary, from: Station, to: Station, quarters: Int) -> Int {
  missing = F64(quarters) * pi / 2.0 - (to.level - from.level)
  laps = (missing / tau).round().to_int() else panic("levels are between 0 and tau")
  (leaves, returns) = if laps > 0 { (tau, 0.0) } else { (0.0, tau) }

  var at = from
  for _ in 0..laps.abs() {
    (before, after) = ((leaves - at.level).abs(), (to.level - returns).abs())
    point = boundary.sweep.crossing_by(Span { from: at, to }, 0.0, before, after)
    seam = Station { point, level: leaves, along: boundary.sweep.along(point), slack: 0.0 }
    add_span(edit boundary, at, seam)
    at = Station { ..seam, level: returns }
  }

  add_span(edit boundary, at, to)
  laps
}

// A span along the starting ray is put at the end of the fan that its inside is on, so that it
// doesn't hide a gap at the other end.
fn add_span(edit boundary: Boundary, from: Station, to: Station) {
  var span = Span { from, to }
  if from.level == to.level and (to.level == 0.0 or to.level == tau) {
    // Anywhere else even a span of no length is needed, since a cut may claim just one of its ends.
    if from.point == to.point { return }
    if to.along < from.along { (span.from.level, span.to.level) = (tau, tau) }
  }

  boundary.spans.push(span)
}
