// Turns closed walks into polygons with holes.

import ./shape { Point, Polygon, Ring, signed_area, turn }

// Makes polygons from walks that have the inside on their left. No outline may lie in another's
// hole, which holds for any walks that were cut from one face.
pub fn assemble(walks: [Ring]) -> List<Polygon> {
  var pieces = List<Polygon>(), holes = List<Ring>()
  for walk in walks {
    for ring in take simple_rings(walk) {
      area = signed_area(ring)
      if area > 0.0 { pieces.push(Polygon { outline: ring }) }
      if area < 0.0 { holes.push(ring) }
    }
  }

  // A hole that's in no outline is a sliver that rounding has turned inside out.
  owners = find_owners(pieces, holes.map(hole => point_inside(hole)))
  for i, hole in take holes {
    if owners[i] is some(owner) { pieces[owner].holes.push(hole) }
  }

  pieces
}

// Splits a walk wherever it comes back to a point, so that no ring touches itself.
fn simple_rings(walk: [Point]) -> List<Ring> {
  var rings = List<Ring>(), path = List<Point>(), positions = Map<(u64, u64), Int>()
  for point in walk {
    position = positions.get_or_insert(key_of(point), path.size)
    if position == path.size {
      path.push(point)
      continue
    }

    ring = copy path[position..]
    path.truncate(position + 1)
    for passed in ring[1..] { _ = positions.swap_remove(key_of(passed)) }
    if ring.size >= 3 { rings.push(ring) }
  }

  if path.size >= 3 { rings.push(path) }
  rings
}

// Adding 0 turns -0 into 0.
fn key_of(point: Point) -> (u64, u64) { ((point.x + 0.0).bits(), (point.y + 0.0).bits()) }

// Returns a point halfway up a ring and well inside it, so that rounding in a nearby outline can't
// change which side of that outline it's on.
fn point_inside(ring: [Point]) -> Point {
  var low = ring[0].y, high = low
  for corner in ring { (low, high) = (min(low, corner.y), max(high, corner.y)) }
  y = min((low + high) / 2.0, high.nextafter(low))

  var crossings = List<F64>()
  for i, from in ring {
    to = ring[(i + 1) % ring.size]
    if (from.y <= y) != (to.y <= y) {
      crossings.push(from.mix(to, (y - from.y) / (to.y - from.y)).x)
    }
  }

  crossings.sort()
  Point { x: (crossings[0] + crossings[1]) / 2.0, y }
}

// Returns the piece whose outline is around each point. An edge to a point's right adds its piece's
// number if it runs up and subtracts it if it runs down, so all other outlines cancel out.
fn find_owners(pieces: [Polygon], points: [Point]) -> List<Int?> {
  by_height = List.filled_by(points.size, i => i).sorted_by(i => points[i].y)
  sorted = by_height.map(i => points[i])
  var sums = List.filled(points.size, 0)
  for index, piece in pieces {
    for i, from in piece.outline {
      to = piece.outline[(i + 1) % piece.outline.size]
      (low, high, number) = if from.y < to.y {
        (from, to, index + 1)
      } else {
        (to, from, -index - 1)
      }

      first = sorted.partition_point(point => point.y < low.y)
      end = sorted.partition_point(point => point.y < high.y)
      for at in first..end {
        if turn(low, high, sorted[at]) > 0 { sums[by_height[at]] += number }
      }
    }
  }

  sums.map(sum => if 1 <= sum <= pieces.size { some(sum - 1) } else { none })
}
