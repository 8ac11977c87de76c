// Describes a polygon's value as a moving cut meets it.

import math
import ./faces { Face }
import ./fan { unroll }
import ./overlay { Patch, find_patches }
import ./problem { Problem }
import ./shape { Point, Polygon, Ring }
import ./sweep { Boundary, Sweep, bounds, grain_within, slide_over, strip_doubt }
import ./zones { Zone }

pub data Worth {
  total: F64,
  // The ground that has value, apart from slivers whose rounded corners enclose nothing.
  patches: List<Patch>,
  // The sums of |Δx| and |Δy| over that ground's edges, weighted by rate.
  travel: Point,
  // How much value is left in doubt by the rounding of the polygon's own coordinates.
  rounding: F64,
  // How far, in x and in y, a zone may miss an edge that it was drawn along.
  hairline: Point,
}

// Below this, values lose digits to underflow.
const least_value = 1e-200

pub fn find_worth(parts: [Polygon], faces: [Face], zones: [Zone]) -> Worth {
  var patches = find_patches(parts, zones)
  (low, high) = bounds(faces)

  // Where nothing is worthless, thin ground wasn't left over from anything, and is taken as it is.
  has_worthless = patches.any(patch => patch.rate == 0.0)
  hairline = if has_worthless { hairline_within(low, high) } else { Point { x: 0.0, y: 0.0 } }

  total = math.exact_sum(patches.map(patch => patch.value))
  patches.retain(patch => patch.rate > 0.0 and patch.area() > 0.0)
  if total < least_value or (has_worthless and patches.all(patch => is_hairline(patch, hairline))) {
    fail Problem.no_value
  }

  if patches.is_empty() { fail Problem.out_of_precision }
  travel = weighted_travel(patches)
  Worth { total, patches, travel, rounding: strip_doubt(travel, grain_within(low, high)), hairline }
}

// This allows for the rounding of a zone whose corners are a thousand widths from the box.
fn hairline_within(low: Point, high: Point) -> Point {
  low.abs().max(high.abs()) * 2e-15 + (high - low) * 1e-12
}

// Most vertical sides just divide one patch from the next, and those cancel.
fn weighted_travel(patches: [Patch]) -> Point {
  var travel = Point { x: 0.0, y: 0.0 }, sides = Map<u64, F64>()
  for patch in patches {
    [a, b, c, d] = patch.corners
    travel += ((b - a).abs() + (c - d).abs()) * patch.rate
    sides.get_or_insert(a.x.bits(), 0.0) += (d.y - a.y) * patch.rate
    sides.get_or_insert(b.x.bits(), 0.0) -= (c.y - b.y) * patch.rate
  }

  for _, side in sides { travel.y += side.abs() }
  travel
}

fn is_hairline(patch: Patch, hairline: Point) -> Bool {
  [a, b, c, d] = patch.corners
  patch.area() <= strip_doubt(c.max(d) - a.min(b), hairline)
}

// A steep edge meets a patch's side in a long, thin tip, which may be the end of a hairline.
// Returns the patch's corners, with any such tip moved back along that side.
fn without_tips(patch: Patch, hairline: Point) -> Ring {
  var corners = patch.corners
  for (tip, along_edge, along_side) in [(0, 1, 3), (1, 0, 2), (2, 3, 1), (3, 2, 0)] {
    edge = patch.corners[along_edge] - patch.corners[tip]
    side = corners[along_side].y - corners[tip].y
    length = strip_doubt(edge, hairline) / edge.x.abs()
    if length > 8.0 * hairline.y and (edge.y > 0.0) == (side > 0.0) {
      corners[tip].y += min(length, min(edge.y.abs(), side.abs())).copysign(side)
    }
  }

  corners
}

// Lays out each patch as a face of its own, for the sweep that the polygon has.
pub fn Worth.lay_out(self, sweep: Sweep) -> Boundary {
  var boundary = lay_out_faces(@patches.map(patch => Face { walks: [patch.corners] }), sweep)
  for track in boundary.tracks { boundary.rates.grow_to(track.end, @patches[track.face].rate) }
  boundary
}

pub fn Worth.lay_out_without_hairlines(self, sweep: Sweep) -> Boundary {
  thick = @patches.filter(patch => not is_hairline(patch, @hairline))
  lay_out_faces(thick.map(patch => Face { walks: [without_tips(patch, @hairline)] }), sweep)
}

fn lay_out_faces(faces: [Face], sweep: Sweep) -> Boundary {
  match sweep.motion {
    :slide => slide_over(faces, sweep)
    :swing => unroll(faces, sweep)
  }
}
