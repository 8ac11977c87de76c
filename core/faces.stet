// Checks that a polygon has a well-defined inside, and finds the connected regions of it.
//
// A vertical line moves across the corners from left to right, and keeps the edges that it crosses
// in order. Going up that line they have to enter and leave the polygon by turns, and any two edges
// that cross are next to each other at some time before they do, unless they cross at a corner.

import graph { UnionFind }
import ./lineup { Lineup }
import ./problem { Problem, RingName }
import ./shape { Point, Polygon, Ring, signed_area, turn }

// A connected region of the polygon's inside. Each walk goes around one part of its boundary with
// the inside on its left. Rings that touch are in the same walk, which passes that point twice.
pub data Face { walks: List<Ring> }

// A floor has the inside above it, and is walked from left to right. Any other edge is a ceiling,
// and is walked back. The left end of a vertical edge is its lower one.
type Edge { left: Point, right: Point, is_floor: Bool, ring: RingName, next: Int = 0 }

// `crossed` lists the edges that the line crosses, from the bottom up. `knotted` has the rings that
// pass through some point more than once.
type Scan {
  edges: List<Edge>,
  crossed: Lineup = Lineup.new(),
  faces: UnionFind = UnionFind.new(),
  knotted: Set<RingName> = Set(),
}

// Areas are sums of products of coordinates, and this keeps them far from overflow.
pub fn is_in_range(point: Point) -> Bool { point.x.abs() <= 1e100 and point.y.abs() <= 1e100 }

pub fn find_faces(parts: [Polygon]) -> List<Face> {
  var scan = scan_rings(parts)

  // The scan only sees what the rings enclose together. A knotted one may have a loop that winds
  // backward or twice, and that another ring makes up for. So it has to be valid by itself too.
  for RingName { part, hole } in scan.knotted {
    outline = hole.map(index => parts[part].holes[index]) else parts[part].outline
    _ = scan_rings([Polygon { outline }])
  }

  scan.walk_faces()
}

// Returns the lowest and the highest corner of the box around the faces.
pub fn bounds(faces: [Face]) -> (Point, Point) {
  var low = faces[0].walks[0][0], high = low
  for face in faces {
    for walk in face.walks {
      for corner in walk { (low, high) = (low.min(corner), high.max(corner)) }
    }
  }

  (low, high)
}

fn scan_rings(parts: [Polygon]) -> Scan {
  var edges = List<Edge>()
  for part, polygon in parts {
    add_ring(edit edges, polygon.outline, RingName { part })
    for hole, ring in polygon.holes { add_ring(edit edges, ring, RingName { part, hole }) }
  }

  if edges.is_empty() { fail Problem.no_area }

  var corners = edges.map(edge => edge.start())
  corners.sort_with(is_left_of)
  corners.dedup()
  edges.sort_with((a, b) => is_left_of(a.left, b.left))

  given = edges.size
  var scan = Scan { edges }, waiting = 0
  for corner in corners {
    var starting = List<Int>()
    while waiting < given and scan.edges[waiting].left == corner {
      starting.push(waiting)
      waiting += 1
    }

    scan.pass(corner, starting)
  }

  scan
}

fn add_ring(edit edges: List<Edge>, ring: [Point], name: RingName) {
  if not ring.all(is_in_range) { fail Problem.bad_coordinate(name) }

  is_inside_on_left = (signed_area(ring) >= 0.0) == (name.hole is none)
  before = edges.size
  for i, from in ring {
    to = ring[(i + 1) % ring.size]
    if from == to { continue }

    runs_right = is_left_of(from, to)
    (left, right) = if runs_right { (from, to) } else { (to, from) }
    edges.push(Edge { left, right, is_floor: runs_right == is_inside_on_left, ring: name })
  }

  if edges.size - before < 3 { fail Problem.too_few_corners(name) }
}

fn is_left_of(a: Point, b: Point) -> Bool { a.x < b.x or (a.x == b.x and a.y < b.y) }

fn Edge.start(self) -> Point {
  if @is_floor { @left } else { @right }
}

// Returns 1 if the point is above the edge's line, -1 if it's below, and 0 if it's on it.
fn Edge.side(self, point: Point) -> Int { turn(@left, @right, point) }

fn Edge.crosses(self, other: Edge) -> Bool {
  @side(other.left) * @side(other.right) < 0 and other.side(@left) * other.side(@right) < 0
}

// Moves the line past a corner, given the edges whose left end it is.
fn Scan.pass(edit self, corner: Point, take starting: List<Int>) {
  @crossed.seek(edge => @edges[edge].side(corner) > 0)
  var ending = List<Int>()
  while @crossed.next() is some(edge) and @edges[edge].side(corner) == 0 {
    ending.push(edge)
    @crossed.remove_next()
  }

  // A corner may touch the middle of an edge, which then becomes two. If it's in the middle of
  // several, they cross here.
  if ending.count(edge => @edges[edge].right != corner) > 1 { fail Problem.tangled(corner) }
  for edge in ending {
    if @edges[edge].right == corner { continue }
    starting.push(@edges.size)
    @edges.push(Edge { ..@edges[edge], left: corner })
    @edges[edge].right = corner
  }

  starting.sort_with((a, b) => @edges[a].side(@edges[b].right) > 0)
  for i in 1..starting.size {
    if @edges[starting[i - 1]].side(@edges[starting[i]].right) == 0 {
      fail Problem.edges_overlap(corner)
    }
  }

  for edge in starting {
    @check_between(@crossed.previous(), edge, corner)
    @crossed.insert(edge)
  }

  @check_between(@crossed.previous(), @crossed.next(), corner)
  @link(starting, ending)
  if starting.size + ending.size > 2 { @note_knots(starting + ending) }
}

// Takes all of the edges at a corner. A ring has two for each time that it passes through.
fn Scan.note_knots(edit self, edges: [Int]) {
  var counts = Map<RingName, Int>()
  for edge in edges { counts.increment(@edges[edge].ring) }
  for ring, count in counts {
    if count > 2 { @knotted.add(ring) }
  }
}

// Checks the space between two edges that have become neighbors, or beyond the lowest or highest
// one. If it's inside, its two edges bound one face.
fn Scan.check_between(edit self, below: Int?, above: Int?, corner: Point) {
  has_floor = below is some(edge) and @edges[edge].is_floor
  has_ceiling = above is some(edge) and not @edges[edge].is_floor
  if has_floor != has_ceiling { fail Problem.tangled(corner) }

  lower = below else return
  upper = above else return
  if @edges[lower].crosses(@edges[upper]) { fail Problem.tangled(corner) }
  if has_floor {
    if @edges[lower].ring.part != @edges[upper].ring.part { fail Problem.tangled(corner) }
    _ = @faces.union(lower, upper)
  }
}

// Joins each edge that arrives at a corner to the one that's next clockwise, which is the sharpest
// left turn. So a walk stays in its own face where rings touch.
fn Scan.link(edit self, starting: [Int], ending: [Int]) {
  clockwise = starting.reversed() + ending
  for i, edge in clockwise {
    is_ending = i >= starting.size
    if @edges[edge].is_floor != is_ending { continue }

    next = clockwise[(i + 1) % clockwise.size]
    @edges[edge].next = next
    _ = @faces.union(edge, next)
  }
}

fn Scan.walk_faces(edit self) -> List<Face> {
  var walks = Map<Int, List<Ring>>(), is_walked = List.filled(@edges.size, false)
  for first in 0..@edges.size {
    var walk = List<Point>(), edge = first
    while not is_walked[edge] {
      is_walked[edge] = true
      walk.push(@edges[edge].start())
      edge = @edges[edge].next
    }

    if not walk.is_empty() { walks.get_or_insert(@faces.find(first), []).push(walk) }
  }

  walks.map((_, rings) => Face { walks: rings })
}
