// Checks that pieces make up a polygon of any shape and size, for the tests and the scripts.
//
// Edges that neighbors share have to cancel exactly, and those that are left have to run once along
// the polygon's boundary. Every point is then inside as many pieces as parts, which is one or none,
// provided that each piece is itself a valid polygon.

import ../../areacut { Point, Polygon }
import ../../core/shape { Ring, signed_area }

// Each of these holds a corner where it went wrong.
pub type Flaw = wound_backward(Point) | boundary_missing(Point) | stray_edge(Point)

// The far ends of the edges that leave each corner.
type Edges { leaving: Map<(u64, u64), List<Point>> = Map() }

// `grain` is how far from the boundary a corner that a cut added to it may be.
pub fn find_flaw(parts: [Polygon], pieces: [Polygon], grain: F64) -> Flaw? {
  var edges = Edges {}
  for piece in pieces {
    for i, ring in [piece.outline] + piece.holes {
      if (signed_area(ring) > 0.0) != (i == 0) { return :wound_backward(ring[0]) }
      for at, from in ring { edges.add_or_cancel(from, ring[(at + 1) % ring.size]) }
    }
  }

  for ring in parts.flat_map(part => rings_with_inside_on_left(part)) {
    for at, from in ring {
      to = ring[(at + 1) % ring.size]
      if not edges.remove_path(from, to, grain) { return :boundary_missing(from) }
    }
  }

  for _, ends in edges.leaving {
    if ends.first() is some(end) { return :stray_edge(end) }
  }

  none
}

fn rings_with_inside_on_left(part: Polygon) -> List<Ring> {
  var rings = [part.outline] + part.holes
  for i, edit ring in rings {
    if (signed_area(ring) > 0.0) != (i == 0) { ring.reverse() }
  }

  rings
}

// Adding 0 turns -0 into 0.
fn key_of(point: Point) -> (u64, u64) { ((point.x + 0.0).bits(), (point.y + 0.0).bits()) }

fn Edges.add_or_cancel(edit self, from: Point, to: Point) {
  // Looking from the end finds a fan's latest edge first, among the many that leave its pivot.
  if edit @leaving.get(key_of(to)) is some(ends)
      and ends.find_last_where(end => end == from) is some(twin) {
    _ = ends.swap_remove(twin)
    if ends.is_empty() { _ = @leaving.swap_remove(key_of(to)) }
    return
  }

  @leaving.get_or_insert(key_of(from), []).push(to)
}

// Removes edges that lead from one point to another along the line between them. Returns false if
// there are none.
fn Edges.remove_path(edit self, from: Point, to: Point, grain: F64) -> Bool {
  var at = from
  while at != to {
    edit ends = @leaving.get(key_of(at)) else return false
    next = ends.find_min_by(end => distance_to_edge(end, from, to)) else return false
    at = ends.swap_remove(next)
    if at != to and distance_to_edge(at, from, to) > grain { return false }
  }

  true
}

pub fn distance_to_edge(p: Point, a: Point, b: Point) -> F64 {
  fraction = if a == b { 0.0 } else { (p - a).dot(b - a) / (b - a).length_squared() }
  (p - a.mix(b, fraction.clamp(0.0, 1.0))).length()
}
