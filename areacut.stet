// Finds straight cuts that divide a polygon into required shares of area, or of value.
//
//     field = Polygon { outline: [point(0.0, 0.0), point(90.0, 0.0), point(30.0, 60.0)] }
//     strips = divide([field], [2.0, 1.0, 1.0], :parallel(point(0.0, 1.0)))

pub module

import math
import ./core/bands { is_largest_first }
import ./core/carve { carve, is_in_order }
import ./core/drafts { draft_division, redraw_on_marks }
import ./core/ground { lay_out, survey }
import ./core/levels { find_levels }
import ./core/marks { move_to_marks }
import ./core/overlay { appraise }
import ./core/problem
import ./core/rounding { find_area_doubt }
import ./core/shape { total_area }
import ./core/shares { Goal, check_total_area, total_weight }
import ./core/worth { find_worth }
import ./core/zones as zone_rules

pub type Point = shape.Point
pub type Polygon = shape.Polygon
pub type Segment = shape.Segment
pub type Zone = zone_rules.Zone
pub type Problem = problem.Problem
pub type RingName = problem.RingName

pub fn point(x: F64, y: F64) -> Point { Point { x, y } }

// How the cuts run. Each share lies to the left of the one before, as you look along a cut with y
// pointing up, so `:parallel(point(1.0, 0.0))` fills from the bottom and a fan turns
// counterclockwise.
pub type Layout =
  // Lines that run in this direction.
  | parallel(Point)
  // Rays from this pivot, which may be anywhere. The fan starts in the middle of the widest angle
  // that has none of the polygon in it, or else along the x axis.
  | fan(Point)
  // Rays from a pivot, starting in a direction.
  | fan_from(Point, Point)

// A line through `origin`, or in a fan a ray from it, whose `direction` has length 1. `segments`
// are the parts of it that run through the polygon's inside, in order.
pub data Cut { origin: Point, direction: Point, segments: List<Segment> }

// `target` is the value that was asked for. The largest piece by area comes first. Outlines wind
// counterclockwise and holes clockwise, and neither repeats a corner. `appraisal` is what the zones
// make the pieces worth, if any were given.
pub data Share { target: F64, pieces: List<Polygon>, appraisal: F64? = none }

pub fn Share.area(self) -> F64 { total_area(@pieces) }

// With no zones, value is area.
pub fn Share.value(self) -> F64 { @appraisal else total_area(@pieces) }

// Pieces that meet only at a point aren't connected.
pub fn Share.is_disconnected(self) -> Bool { @pieces.size > 1 }

// Cut i lies between shares i and i + 1. A fan also has a `start`, between its last share and its
// first.
pub data Division { shares: List<Share>, cuts: List<Cut>, start: Cut? }

// Divides a polygon of one or more parts in proportion to `shares`. Each share's value is within
// `tolerance` of its target, as a fraction of the whole value. Whatever the tolerance, the sum of
// their areas is as near to the whole as the rounding of the polygon's own coordinates allows.
//
// A unit of area is worth the rate of the last of the `zones` that covers it, or 1 if none does.
//
// With a `step`, each cut goes to the nearest whole multiple of it: a distance from the first
// corner that a moving cut meets, or in a fan, degrees from the start. Cuts at either end or in the
// middle of a gap stay. The tolerance still holds, so it has to leave room for those moves.
pub fn divide(
  parts: [Polygon],
  shares: [F64],
  layout: Layout,
  tolerance: F64 = 1e-9,
  zones: [Zone] = [],
  step: F64? = none,
) -> Division fails Problem {
  claim if succeeds {
    result.shares.size == shares.size and result.cuts.size == shares.size - 1
  }

  claim if succeeds and zones.is_empty() {
    every i in 0..shares.size {
      identical(result.shares[i].target, total_area(parts) * (shares[i] / math.exact_sum(shares)))
    }
  }

  claim if succeeds and zones.is_empty() {
    every share in result.shares {
      total_area(share.pieces).is_near(share.target, tolerance * total_area(parts))
        and identical(share.value(), total_area(share.pieces))
    }
  }

  // With zones, the same goes for value.
  claim if succeeds and not zones.is_empty() {
    last find_worth returned worth and every i, share in result.shares {
      identical(share.target, worth.total * (shares[i] / math.exact_sum(shares)))
        and share.value().is_near(share.target, tolerance * worth.total)
    }
  }

  // A share's value is measured on the very pieces that it gets, and not taken from its cuts.
  claim if succeeds and not zones.is_empty() {
    last appraise(result.shares.map(share => share.pieces), zones) returned values
      and every i, share in result.shares { identical(share.value(), values[i]) }
  }

  // Shares that are each within the tolerance could still lose much of the polygon between them.
  claim if succeeds {
    math.exact_sum(result.shares.map(share => total_area(share.pieces)))
      .is_near(total_area(parts), tolerance * total_area(parts))
  }

  // However loose the tolerance is, only the polygon's own rounding may lose or add ground.
  claim if succeeds {
    last find_area_doubt returned area_doubt
      and math.exact_sum(result.shares.map(share => total_area(share.pieces)))
        .is_near(total_area(parts), area_doubt)
  }

  claim if succeeds {
    last find_area_doubt returned area_doubt
      and last carve returned carving
      and carving.flattened <= area_doubt
  }

  // Each piece that's carved is given to exactly one share.
  claim if succeeds {
    last carve returned carving
      and is_permutation(
        result.shares.flat_map(share => share.pieces),
        carving.bands.flat_map(band => band),
      )
  }

  claim if succeeds {
    every share in result.shares { is_largest_first(share.pieces) }
  }

  // The cuts are at the levels that `find_levels` chose, so its claims are about them.
  claim if succeeds and step is none {
    last lay_out returned boundary
      and last find_levels returned levels
      and levels.size == shares.size + 1
      and every i, cut in result.cuts {
        identical((cut.origin, cut.direction), boundary.sweep.line_at(levels[i + 1]))
      }
  }

  // With a step, they're where `move_to_marks` took them from those levels.
  claim if succeeds and step is not none {
    last lay_out returned boundary
      and last find_levels returned levels
      and last move_to_marks(levels, _, shares, _, _) returned marked
      and marked.size == shares.size + 1
      and every i, cut in result.cuts {
        identical((cut.origin, cut.direction), boundary.sweep.line_at(marked[i + 1]))
      }
  }

  // A step leaves nobody who has a share with nothing, or with just a sliver of rounding.
  claim if succeeds and step is not none {
    last find_area_doubt returned area_doubt and every i, share in result.shares {
      if shares[i] > 0.0 { total_area(share.pieces) > area_doubt }
    }
  }

  claim if succeeds {
    last lay_out returned boundary
      and every cut in result.cuts { is_in_order(boundary.sweep, cut.segments) }
      and if result.start is some(start) { is_in_order(boundary.sweep, start.segments) }
  }

  claim if shares.any(share => share < 0.0 or not share.is_finite()) { fails }
  claim if zones.any(zone => zone.rate < 0.0 or not zone.rate.is_finite()) { fails }
  claim if step is some(size) and (size <= 0.0 or not size.is_finite()) { fails }

  if not (tolerance > 0.0 and tolerance.is_finite()) { fail Problem.bad_tolerance }
  if step is some(size) and not (size > 0.0 and size.is_finite()) { fail Problem.bad_step }
  weight = total_weight(shares)

  ground = survey(parts, zones, layout)
  goal = Goal(shares, weight, ground.valuation.total(), tolerance)
  draft = draft_division(ground, goal)
  division = match step {
    some(size) => redraw_on_marks(ground, goal, draft, size)
    none => draft.division
  }

  check_total_area(division.shares, ground.area, ground.area_doubt, tolerance * ground.area)
  division
}
