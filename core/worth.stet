// Describes a polygon's value as a moving cut meets it.

import math
import ./faces { Face, bounds }
import ./fan { add_loose_edge }
import ./overlay { Patch, find_patches }
import ./problem { Problem }
import ./rounding { grain_within, hairline_within, strip_doubt }
import ./shape { Point, Polygon }
import ./solids { Solid, is_hairline }
import ./sweep { Boundary, Span, Sweep }
import ./zones { Zone }

// It has ground at this rate on its left.
pub data RatedEdge { from: Point, to: Point, rate: F64 }

pub data Worth {
  total: F64,
  // These go around the ground at each rate above 0.
  edges: List<RatedEdge>,
  solids: List<Solid>,
  // How far, in x and in y, a zone may miss an edge that it was drawn along.
  hairline: Point,
  // How far the rounding of the zones' own corners may have moved their edges, up to a hairline.
  zone_grain: Point,
  // The box around the polygon.
  low: Point,
  high: Point,
}

// Below this, values lose digits to underflow.
const least_value = 1e-200

pub fn find_worth(parts: [Polygon], faces: [Face], zones: [Zone]) -> Worth {
  var patches = find_patches(parts, zones)
  (low, high) = bounds(faces)

  // Where nothing is worthless, thin ground wasn't left over from anything, and is taken as it is.
  has_worthless = patches.any(patch => patch.rate == 0.0)
  hairline = if has_worthless { hairline_within(low, high) } else { Point { x: 0.0, y: 0.0 } }

  total = math.exact_sum(patches.map(patch => patch.value))
  patches.retain(patch => patch.rate > 0.0 and patch.area() > 0.0)
  edges = edges_around(patches)

  patches.retain(patch => not is_hairline(patch, hairline))
  if total < least_value or (has_worthless and patches.is_empty()) { fail Problem.no_value }
  solids = patches.map(patch => Solid(patch, hairline))
  zone_grain = grain_of(zones).min(hairline_within(low, high))
  Worth { total, edges, solids, hairline, zone_grain, low, high }
}

// Returns how much value is left in doubt if rounding may move each corner this far.
pub fn Worth.doubt(self, grain: Point) -> F64 {
  math.sum_of(@edges, edge => edge.rate * strip_doubt(edge.to - edge.from, grain))
}

// The same for the rounding of the polygon's own coordinates.
pub fn Worth.own_doubt(self) -> F64 { @doubt(grain_within(@low, @high)) }

// Most vertical sides just divide two patches at one rate. They're canceled, or else a cut across a
// large zone would cross one for each of the polygon's corners.
fn edges_around(patches: [Patch]) -> List<RatedEdge> {
  var edges = List<RatedEdge>(), ends = List<SideEnd>()
  for Patch { corners: [a, b, c, d], rate, .. } in patches {
    edges.extend([RatedEdge { from: a, to: b, rate }, RatedEdge { from: c, to: d, rate }])
    for (point, step) in [(a, -1), (b, 1), (c, -1), (d, 1)] {
      ends.push(SideEnd { point, rate, step })
    }
  }

  ends.sort_by(end => (end.point.x, end.rate, end.point.y))
  var upward = 0
  for i, end in ends {
    if upward != 0 and ends[i - 1].point != end.point {
      (from, to) = if upward > 0 {
        (ends[i - 1].point, end.point)
      } else {
        (end.point, ends[i - 1].point)
      }

      edges.push(RatedEdge { from, to, rate: end.rate * F64(upward.abs()) })
    }

    upward += end.step
  }

  edges
}

// Going up past it adds `step` to the count of sides that run upward, less those that run downward.
data SideEnd { point: Point, rate: F64, step: Int }

fn grain_of(zones: [Zone]) -> Point {
  var reach = Point { x: 0.0, y: 0.0 }
  for zone in zones {
    for corner in zone.polygon.outline { reach = reach.max(corner.abs()) }
  }

  reach * 2.0 * F64.epsilon()
}

pub fn lay_out_edges(edges: [RatedEdge], sweep: Sweep) -> Boundary {
  var boundary = Boundary { sweep }
  for RatedEdge { from, to, rate } in edges {
    add_edge(edit boundary, from, to)
    boundary.rates.grow_to(boundary.spans.size, rate)
  }

  boundary
}

pub fn add_edge(edit boundary: Boundary, from: Point, to: Point) {
  sweep = boundary.sweep
  match sweep.motion {
    :slide => boundary.spans.push(Span { from: sweep.station(from), to: sweep.station(to) })
    :swing => add_loose_edge(edit boundary, from, to)
  }
}
