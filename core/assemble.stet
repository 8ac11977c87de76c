// Turns closed walks into polygons with holes.

import ./shape { Point, Polygon, Ring, signed_area, turn }

// Makes polygons from walks that have the inside on their left. No outline may lie in another's
// hole, which holds for any walks that were cut from one face.
pub fn assemble(walks: [Ring]) -> List<Polygon> {
  var pieces = List<Polygon>(), holes = List<Ring>()
  for walk in walks {
    for ring in take simple_rings(walk) {
      area = signed_area(ring)
      if area > 0.0 { pieces.push(Polygon { outline: ring }) }
      if area < 0.0 { holes.push(ring) }
    }
  }

  // A hole that's in no outline is a sliver that rounding has turned inside out.
  owners = find_owners(pieces, holes.map(hole => point_inside(hole)))
  for i, hole in take holes {
    if owners[i] is some(owner) { pieces[owner].holes.push(hole) }
  }

  pieces
}

// Splits a walk wherever it comes back to a point, so that no ring touches itself.
fn simple_rings(walk: [Point]) -> List<Ring> {
  var rings = List<Ring>(), path = List<Point>(), positions = Map<(u64, u64), Int>()
  for point in walk {
    position = positions.get_or_insert(key_of(point), path.size)
    if position == path.size {
      path.push(point)
      continue
    }

    ring = copy path[position..]
    path.truncate(position + 1)
    for passed in ring[1..] { _ = positions.swap_remove(key_of(passed)) }
    if ring.size >= 3 { rings.push(ring) }
  }

  if path.size >= 3 { rings.push(path) }
  rings
}

// Adding 0 turns -0 into 0.
fn key_of(point: Point) -> (u64, u64) { ((point.x + 0.0).bits(), (point.y + 0.0).bits()) }

// Returns a point well inside a ring, so that an outline that touches the ring, or nearly does,
// can't pass through it. It's level with none of the corners, unless no float lies between them.
fn point_inside(ring: [Point]) -> Point {
  heights = ring.map(corner => corner.y).sorted()
  (low, high) = widest_interval(heights, stride: 1)
  y = min((low + high) / 2.0, high.nextafter(low))

  var crossings = List<F64>()
  for i, from in ring {
    to = ring[(i + 1) % ring.size]
    if (from.y <= y) != (to.y <= y) { crossings.push(x_at(from, to, y)) }
  }

  // Every other interval is inside the ring.
  crossings.sort()
  (left, right) = widest_interval(crossings, stride: 2)
  Point { x: (left + right) / 2.0, y }
}

// Returns the successive values that are farthest apart, of the pairs that start every `stride`.
fn widest_interval(values: [F64], stride: Int) -> (F64, F64) {
  var best = 0
  for i in 0..values.size - 1 by stride {
    if values[i + 1] - values[i] > values[best + 1] - values[best] { best = i }
  }

  (values[best], values[best + 1])
}

// An edge of an outline. Its number is its piece's, counting from 1, and negative if it runs down.
type Wall { low: Point, high: Point, number: Int }

// Returns the piece whose outline is around each point. That's the sum of the numbers of the walls
// to the point's right, in which all other outlines cancel out.
fn find_owners(pieces: [Polygon], points: [Point]) -> List<Int?> {
  if points.is_empty() { return [] }

  var walls = List<Wall>()
  for index, piece in pieces {
    for i, from in piece.outline {
      to = piece.outline[(i + 1) % piece.outline.size]
      if from.y < to.y { walls.push(Wall { low: from, high: to, number: index + 1 }) }
      if from.y > to.y { walls.push(Wall { low: to, high: from, number: -index - 1 }) }
    }
  }

  by_height = List.filled_by(points.size, i => i).sorted_by(i => points[i].y)
  var sums = List.filled(points.size, 0)
  add_walls_on_right(walls, points, by_height, edit sums)
  sums.map(sum => if 1 <= sum <= pieces.size { some(sum - 1) } else { none })
}

// The walls that pass all of the chosen points are in one order from left to right, so each point
// finds its place among them by a search. The others are left for the lower and the upper half.
fn add_walls_on_right(walls: [Wall], points: [Point], by_height: [Int], edit sums: [Int]) {
  claim terminates
  decreases by_height.size

  (bottom, top) = (points[by_height[0]].y, points[by_height[by_height.size - 1]].y)
  var passing = List<Wall>(), others = List<Wall>()
  for wall in walls {
    if wall.high.y <= bottom or top < wall.low.y { continue }
    if wall.low.y <= bottom and top < wall.high.y { passing.push(wall) } else { others.push(wall) }
  }

  passing.sort_by(wall => x_at(wall.low, wall.high, (bottom + top) / 2.0))
  var sum_from = List.filled(passing.size + 1, 0)
  for i, wall in reverse passing { sum_from[i] = sum_from[i + 1] + wall.number }
  for i in by_height {
    sums[i] += sum_from[passing.partition_point(wall => turn(wall.low, wall.high, points[i]) <= 0)]
  }

  half = by_height.size / 2
  if half == 0 or others.is_empty() { return }
  add_walls_on_right(others, points, by_height[..half], edit sums)
  add_walls_on_right(others, points, by_height[half..], edit sums)
}

// Returns where the line through two points is at a height.
fn x_at(a: Point, b: Point, y: F64) -> F64 { a.mix(b, (y - a.y) / (b.y - a.y)).x }
