// Divides spiky islands with lakes, whose corners are on no grid, into as many as 200 shares.

import math { tau }
import random { Rng }
import ../../areacut { Division, Layout, Point, divide, point }
import ../../core/faces { find_faces }
import ../helpers/cover { find_flaw }
import ../helpers/fields { heading }
import ../helpers/random_inputs { any_layout, island }
import ../helpers/readings { all_pieces }

fn any_tolerance(edit rng: Rng) -> F64 { [1e-12, 1e-9, 1e-4, 0.05, 3.0][rng.below(5)] }

// Returns how far a cut has to move to pass through a point: a distance, or an angle from the
// start.
fn level_of(division: Division, direction: Point, p: Point) -> F64 {
  start = division.start else return direction.cross(p)
  offset = p - start.origin
  start.direction.cross(offset).atan2(start.direction.dot(offset)).floor_mod(tau)
}

test "the pieces make up the islands, and lie between their share's cuts" (seed: u32) {
  var rng = random.new(seed)
  parts = List.filled_by(1 + rng.below(6), i => {
    island(edit rng, point(F64(i % 3) * 5.0 + rng.float(), F64(i / 3) * 5.0 + rng.float()))
  })

  shares =
    List.filled_by(1 + rng.below([5, 30, 200][rng.below(3)]), _ => rng.float().powi(3) + 1e-4)
  (pivot, direction) = (point(rng.normal(), rng.normal()) * 4.0, heading(rng.float() * tau))
  layout = any_layout(edit rng, pivot, direction)
  division = divide(parts, shares, layout, any_tolerance(edit rng))

  pieces = all_pieces(division)
  expect find_flaw(parts, pieces, 1e-13) is none
  expect pieces.all(piece => find_faces([piece]).size == 1)

  cuts = division.cuts.map(cut => level_of(division, direction, cut.origin + cut.direction))
  limits = [-F64.infinity()] + cuts + [F64.infinity()]
  for i, share in division.shares {
    for corner in share.pieces.flat_map(piece => piece.outline).filter(corner => corner != pivot) {
      level = level_of(division, direction, corner)
      is_on_start = division.start is not none and min(level, tau - level) < 1e-9
      if is_on_start {
        expect i == 0 or i == shares.size - 1
      } else {
        expect limits[i] - 1e-9 < level < limits[i + 1] + 1e-9
      }
    }
  }
}

test "cuts between whole islands go midway between their nearest corners" (seed: u32) {
  var rng = random.new(seed)
  (count, is_fan, turn) = (2 + rng.below(30), rng.chance(0.5), rng.float() * tau)

  // The islands are in a row, or on an arc that leaves the widest gap between its ends.
  parts = List.filled_by(count, i => {
    step = F64(i) + 0.2 * rng.float()
    (on_arc, in_row) = (heading(turn + 0.15 * step) * 50.0, point(rng.normal(), 6.0 * step))
    island(edit rng, if is_fan { on_arc } else { in_row.rotate(heading(turn)) })
  })

  // Each share is off by too little to keep a cut out of its gap.
  tolerance = any_tolerance(edit rng)
  shares = parts.map(part => part.area() * (1.0 + min(tolerance, 0.01) * 0.2 * rng.float()))
  layout: Layout = if is_fan { :fan(point(0.0, 0.0)) } else { :parallel(heading(turn)) }
  division = divide(parts, shares, layout, tolerance)

  levels = parts.map(part => part.outline.map(p => level_of(division, heading(turn), p)).sorted())
  for i, cut in division.cuts {
    middle = (levels[i][levels[i].size - 1] + levels[i + 1][0]) / 2.0
    expect level_of(division, heading(turn), cut.origin + cut.direction).is_near(middle, 1e-12)
    expect cut.segments == []
  }

  for i, share in division.shares { expect find_flaw([parts[i]], share.pieces, 0.0) is none }
}
