// A plain version of cutting, for polygons that are given as triangles. It clips each triangle to
// the space between two cuts, and calls none of the package's code.

import graph { UnionFind }
import math { tau }
import ../../areacut { Cut, Point, Polygon }
import ../../core/shape { Ring }
import ../helpers/cover { distance_to_edge }
import ../helpers/fields { heading }
import ./mosaic { edges }

// The lengths and areas of a mosaic's features are far above this, and its rounding is far below.
const speck = 1e-9

pub fn area(ring: [Point]) -> F64 { math.sum_of(edges(ring), ((a, b)) => a.cross(b)) / 2.0 }

pub fn area_of(all: [Ring]) -> F64 { math.sum_of(all, ring => area(ring)) }

// Returns what's left of a line in a convex ring.
pub fn clip(ring: [Point], origin: Point, direction: Point) -> Ring {
  var kept = List<Point>()
  for (a, b) in edges(ring) {
    (from, to) = (direction.cross(a - origin), direction.cross(b - origin))
    if from >= 0.0 { kept.push(a) }
    if (from >= 0.0) != (to >= 0.0) { kept.push(a.mix(b, from / (from - to))) }
  }

  kept
}

fn between(tiles: [Ring], first: Cut, second: Cut) -> List<Ring> {
  tiles
    .map(tile => clip(clip(tile, first.origin, first.direction), second.origin, -second.direction))
    .filter(cell => area(cell) > speck * 1e-3)
}

// Returns the convex cells that make up each share between parallel cuts.
pub fn strips(tiles: [Ring], direction: Point, cuts: [Cut]) -> List<List<Ring>> {
  far = direction.perpendicular() * 100.0
  lines = [Cut { origin: -far, direction, segments: [] }]
    + cuts
    + [Cut { origin: far, direction, segments: [] }]
  List.filled_by(lines.size - 1, i => between(tiles, lines[i], lines[i + 1]))
}

// The same for a fan, given its cuts' angles from the start. A wedge is clipped a third at a time,
// since a wide one isn't convex.
pub fn wedges(tiles: [Ring], start: Cut, angles: [F64]) -> List<List<Ring>> {
  all = [0.0] + angles + [tau]
  List.filled_by(all.size - 1, i => {
    third = (all[i + 1] - all[i]) / 3.0
    rays = List.filled_by(4, k => turned(start, all[i] + F64(k) * third))
    if third < speck {
      []
    } else {
      [0, 1, 2].flat_map(k => between(tiles, rays[k], rays[k + 1]))
    }
  })
}

fn turned(ray: Cut, angle: F64) -> Cut {
  Cut { ..ray, direction: ray.direction.rotate(heading(angle)) }
}

fn is_on_border(p: Point, ring: [Point]) -> Bool {
  for i, a in ring {
    if distance_to_edge(p, a, ring[(i + 1) % ring.size]) < speck { return true }
  }

  false
}

// Returns the length of the border that two convex cells share.
fn common_border(a: [Point], b: [Point]) -> F64 {
  if (a[0] - b[0]).max_abs_component() > 2.1 { return 0.0 }

  common = a.filter(p => is_on_border(p, b)) + b.filter(p => is_on_border(p, a))
  common.flat_map(p => common.map(q => (p - q).length())).max() else 0.0
}

pub fn count_pieces(cells: [Ring]) -> Int {
  var joined = UnionFind.new(), count = cells.size
  for i, cell in cells {
    for j in 0..i {
      if joined.find(i) != joined.find(j) and common_border(cell, cells[j]) > 100.0 * speck {
        _ = joined.union(i, j)
        count -= 1
      }
    }
  }

  count
}

// Returns how many times a ring goes counterclockwise around a point.
pub fn winding(ring: [Point], p: Point) -> Int {
  edges(ring).sum(((a, b)) => {
    is_left = (b - a).cross(p - a) > 0.0
    if a.y <= p.y < b.y and is_left { 1 } else if b.y <= p.y < a.y and not is_left { -1 } else { 0 }
  })
}

pub fn covers(polygon: Polygon, p: Point) -> Bool {
  winding(polygon.outline, p) != 0 and polygon.holes.all(hole => winding(hole, p) == 0)
}
