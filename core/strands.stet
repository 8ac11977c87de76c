// Describes rings as a vertical line meets them, moving from left to right.
//
// A *strand* is a part of a ring that never turns back, so the line crosses it once. Strands start
// and end in pairs. Vertical edges are left out, so a strand jumps where it has one.

import math { ExactSum }
import ./shape { Point, Polygon }
import ./wide { Wide }

// What a ring belongs to: a zone, or the ground of an owner such as a share.
pub type Layer = zone(Int) | owner(Int)

// It runs from x = `left` to x = `right`, which is greater.
pub data Edge { strand: Int, left: F64, right: F64, left_height: Wide, right_height: Wide }

// At a corner, two strands start or end with these edges, or one goes on to this edge.
pub type Change = start(Int, Int) | bend(Int) | end(Int, Int)

pub data Corner { x: F64, change: Change }

// Only what's between x = `left` and x = `right` is kept. `layers` has an entry for each strand.
pub data Strands {
  left: F64,
  right: F64,
  layers: List<Layer> = [],
  edges: List<Edge> = [],
  corners: List<Corner> = [],
}

pub fn Strands.add(edit self, polygon: Polygon, layer: Layer) {
  @add_ring(polygon.outline, layer)
  for hole in polygon.holes { @add_ring(hole, layer) }
}

fn Strands.add_ring(edit self, ring: [Point], layer: Layer) {
  first = @edges.size
  var runs_right = List<Bool>()
  for i, from in ring {
    to = ring[(i + 1) % ring.size]
    (left, right) = (max(min(from.x, to.x), @left), min(max(from.x, to.x), @right))
    if left >= right { continue }

    (left_height, right_height) = (height_on_line(from, to, left), height_on_line(from, to, right))
    @edges.push(Edge { strand: 0, left, right, left_height, right_height })
    runs_right.push(from.x < to.x)
  }

  // Beginning where the ring turns back keeps each strand in one run.
  count = runs_right.size
  turning = runs_right.find_where(is_right => is_right != runs_right[0]) else return
  for step in turning..turning + count {
    (before, at) = (first + (step - 1) % count, first + step % count)
    (was_right, is_right) = (runs_right[before - first], runs_right[at - first])
    if was_right != is_right { @layers.push(layer) }
    @edges[at].strand = @layers.size - 1

    change: Change = match (was_right, is_right) {
      (true, true) => :bend(at)
      (false, false) => :bend(before)
      (false, true) => :start(before, at)
      (true, false) => :end(before, at)
    }

    @corners.push(Corner { x: if is_right { @edges[at].left } else { @edges[at].right }, change })
  }
}

// The answer has all of its digits, however far away the two points are.
fn height_on_line(a: Point, b: Point, x: F64) -> Wide {
  if x == a.x or a.y == b.y { return Wide(a.y) }
  if x == b.x { return Wide(b.y) }

  var sum = ExactSum.new()
  sum.add_dot([a.y, -a.y, b.y, -b.y], [b.x, x, x, a.x])
  high = sum.value()
  sum.add(-high)
  Wide { high, low: sum.value() }.over(Wide(b.x).minus(Wide(a.x)))
}

pub fn Edge.height_at(self, x: Wide) -> Wide {
  if x == Wide(@left) { return @left_height }
  if x == Wide(@right) { return @right_height }
  @left_height.mix(@right_height, x.minus(Wide(@left)).over(Wide(@right).minus(Wide(@left))))
}

// Returns how far another edge is above this one. It's exactly 0 if they lie along one line.
pub fn Edge.clearance(self, upper: Edge, x: Wide) -> Wide {
  found = upper.height_at(x).minus(@height_at(x))
  if found.high.abs() <= max(@y_grain(), upper.y_grain()) { Wide(0.0) } else { found }
}

// Returns true if this edge is above another just to the right of `x`, where both of them are.
pub fn Edge.passes_above(self, other: Edge, x: Wide) -> Bool {
  here = @clearance(other, x).high
  if here != 0.0 { return here < 0.0 }
  @clearance(other, Wide(min(@right, other.right))).high < 0.0
}

// Returns how far rounding may move one of the edge's heights.
fn Edge.y_grain(self) -> F64 {
  1e-30 * max(@left_height.high.abs(), @right_height.high.abs())
}
