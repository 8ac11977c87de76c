// Finds straight cuts that divide a polygon into required shares of area, or of value.
//
//     field = Polygon { outline: [point(0.0, 0.0), point(90.0, 0.0), point(30.0, 60.0)] }
//     strips = divide([field], [2.0, 1.0, 1.0], :parallel(point(0.0, 1.0)))

pub module

import math { ExactSum }
import ./core/bands { hand_out, is_largest_first, without_repeats }
import ./core/carve { Carving, carve, is_in_order }
import ./core/faces { Face, find_faces, is_in_range }
import ./core/ground { lay_out, survey }
import ./core/levels { earliest_levels, find_levels }
import ./core/marks { Marks, move_to_marks }
import ./core/moves { move_into_gaps }
import ./core/overlay { appraise }
import ./core/problem
import ./core/shape { total_area }
import ./core/sweep { Boundary, Sweep, area_rounding, parallel_boundary }
import ./core/worth { Worth, find_worth }
import ./core/zones as zone_rules { check_zones }

pub type Point = shape.Point
pub type Polygon = shape.Polygon
pub type Segment = shape.Segment
pub type Zone = zone_rules.Zone
pub type Problem = problem.Problem
pub type RingName = problem.RingName

pub fn point(x: F64, y: F64) -> Point { Point { x, y } }

// How the cuts run. Each share lies to the left of the one before, as you look along a cut with y
// pointing up, so `:parallel(point(1.0, 0.0))` fills from the bottom and a fan turns
// counterclockwise.
pub type Layout =
  // Lines that run in this direction.
  | parallel(Point)
  // Rays from this pivot, which may be anywhere. The fan starts in the middle of the widest angle
  // that has none of the polygon in it, or else along the x axis.
  | fan(Point)
  // Rays from a pivot, starting in a direction.
  | fan_from(Point, Point)

// A line through `origin`, or in a fan a ray from it, whose `direction` has length 1. `segments`
// are the parts of it that run through the polygon's inside, in order.
pub data Cut { origin: Point, direction: Point, segments: List<Segment> }

// `target` is the value that was asked for. The largest piece by area comes first. Outlines wind
// counterclockwise and holes clockwise, and neither repeats a corner. `appraisal` is what the zones
// make the pieces worth, if any were given.
pub data Share { target: F64, pieces: List<Polygon>, appraisal: F64? = none }

pub fn Share.area(self) -> F64 { total_area(@pieces) }

// With no zones, value is area.
pub fn Share.value(self) -> F64 { @appraisal else total_area(@pieces) }

// Pieces that meet only at a point aren't connected.
pub fn Share.is_disconnected(self) -> Bool { @pieces.size > 1 }

// Cut i lies between shares i and i + 1. A fan also has a `start`, between its last share and its
// first.
pub data Division { shares: List<Share>, cuts: List<Cut>, start: Cut? }

// Divides a polygon of one or more parts in proportion to `shares`. Each share's value is within
// `tolerance` of its target, as a fraction of the whole value. Whatever the tolerance, the sum of
// their areas is as near to the whole as the rounding of the polygon's own coordinates allows.
//
// A unit of area is worth the rate of the last of the `zones` that covers it, or 1 if none does.
//
// With a `step`, each cut goes to the nearest whole multiple of it: a distance from the first
// corner that a moving cut meets, or in a fan, degrees from the start. Cuts at either end or in the
// middle of a gap stay. The tolerance still holds, so it has to leave room for those moves.
pub fn divide(
  parts: [Polygon],
  shares: [F64],
  layout: Layout,
  tolerance: F64 = 1e-9,
  zones: [Zone] = [],
  step: F64? = none,
) -> Division fails Problem {
  claim if succeeds {
    result.shares.size == shares.size and result.cuts.size == shares.size - 1
  }

  claim if succeeds and zones.is_empty() {
    every i in 0..shares.size {
      identical(result.shares[i].target, total_area(parts) * (shares[i] / math.exact_sum(shares)))
    }
  }

  claim if succeeds and zones.is_empty() {
    every share in result.shares {
      total_area(share.pieces).is_near(share.target, tolerance * total_area(parts))
        and identical(share.value(), total_area(share.pieces))
    }
  }

  // With zones, the same goes for value.
  claim if succeeds and not zones.is_empty() {
    last find_worth returned worth and every i, share in result.shares {
      identical(share.target, worth.total * (shares[i] / math.exact_sum(shares)))
        and share.value().is_near(share.target, tolerance * worth.total)
    }
  }

  // A share's value is measured on the very pieces that it gets, and not taken from its cuts.
  claim if succeeds and not zones.is_empty() {
    last appraise(result.shares.map(share => share.pieces), zones) returned values
      and every i, share in result.shares { identical(share.value(), values[i]) }
  }

  // Shares that are each within the tolerance could still lose much of the polygon between them.
  claim if succeeds {
    math.exact_sum(result.shares.map(share => total_area(share.pieces)))
      .is_near(total_area(parts), tolerance * total_area(parts))
  }

  // However loose the tolerance is, only the polygon's own rounding may lose or add ground.
  claim if succeeds {
    last area_rounding returned rounding
      and math.exact_sum(result.shares.map(share => total_area(share.pieces)))
        .is_near(total_area(parts), rounding)
  }

  claim if succeeds {
    last area_rounding returned rounding
      and last carve returned carving
      and carving.flattened <= rounding
  }

  // Each piece that's carved is given to exactly one share.
  claim if succeeds {
    last carve returned carving
      and is_permutation(
        result.shares.flat_map(share => share.pieces),
        carving.bands.flat_map(band => band),
      )
  }

  claim if succeeds {
    every share in result.shares { is_largest_first(share.pieces) }
  }

  // The cuts are at the levels that `find_levels` chose, so its claims are about them.
  claim if succeeds and step is none {
    last lay_out returned boundary
      and last find_levels returned levels
      and levels.size == shares.size + 1
      and every i, cut in result.cuts {
        identical((cut.origin, cut.direction), boundary.sweep.line_at(levels[i + 1]))
      }
  }

  // With a step, they're where `move_to_marks` took them from those levels.
  claim if succeeds and step is not none {
    last lay_out returned boundary
      and last find_levels returned levels
      and last move_to_marks(levels, _, shares, _, _) returned marked
      and marked.size == shares.size + 1
      and every i, cut in result.cuts {
        identical((cut.origin, cut.direction), boundary.sweep.line_at(marked[i + 1]))
      }
  }

  // A step leaves nobody who has a share with nothing, or with just a sliver of rounding.
  claim if succeeds and step is not none {
    last area_rounding returned rounding and every i, share in result.shares {
      if shares[i] > 0.0 { total_area(share.pieces) > rounding }
    }
  }

  claim if succeeds {
    last lay_out returned boundary
      and every cut in result.cuts { is_in_order(boundary.sweep, cut.segments) }
      and if result.start is some(start) { is_in_order(boundary.sweep, start.segments) }
  }

  claim if shares.any(share => share < 0.0 or not share.is_finite()) { fails }
  claim if zones.any(zone => zone.rate < 0.0 or not zone.rate.is_finite()) { fails }
  claim if step is some(size) and (size <= 0.0 or not size.is_finite()) { fails }

  if not (tolerance > 0.0 and tolerance.is_finite()) { fail Problem.bad_tolerance }
  if step is some(size) and not (size > 0.0 and size.is_finite()) { fail Problem.bad_step }
  weight = total_weight(shares)
  ground = survey(parts, zones, layout)
  (boundary, valuation) = (ground.boundary.value, ground.valuation)
  (area, total, rounding) = (ground.area, valuation.total(), ground.area_doubt)
  (values, allowed) = (values_before(shares, weight, total), tolerance * total)
  rests = valuation.stretches.map(stretch => stretch.value_before)
  targets = shares.map(share => total * (share / weight))

  // Moves into gaps may use all of the tolerance. If rounding then takes a share beyond it, the
  // next try leaves room for twice that rounding. A miss only fails the call once no cut moves.
  var leeway = allowed
  loop {
    stops = move_into_gaps(values, shares, rests, leeway, valuation.tie)

    // Both of a share's cuts may snap to corners, which leaves a third for other rounding.
    levels = find_levels(ground, stops, allowed / 3.0)
    var (pieces, cuts) = cut_at(boundary, levels, rounding)
    var results = make_shares(pieces, targets, zones)
    check_values(results, total, allowed) catch failure {
      if stops == values { fail failure }
      leeway = allowed - 2.0 * (worst_miss(results, total) - leeway)
      continue
    }

    // Only now is it known which moves into gaps stand, and so where each cut is with no step.
    if step is some(size) {
      earliest = earliest_levels(valuation, stops)
      marked = move_to_marks(levels, earliest, shares, valuation.stretches, Marks(boundary, size))
      (pieces, cuts) = cut_at(boundary, marked, rounding)
      results = make_shares(pieces, targets, zones)
      check_step(results, shares, rounding, allowed)
      check_values(results, total, allowed)
    }

    check_ground(results, area, rounding, tolerance * area)
    start = start_of(boundary.sweep, cuts[0])
    return Division { shares: results, cuts: cuts[1..shares.size], start }
  }
}

// The shares met the tolerance before their cuts went to marks, so the step is to blame for a miss.
fn check_step(shares: [Share], weights: [F64], rounding: F64, allowed: F64) {
  claim if succeeds {
    every i, share in shares {
      if weights[i] > 0.0 { total_area(share.pieces) > rounding }
    }
  }

  for i, share in shares {
    if weights[i] > 0.0 and not (share.area() > rounding) { fail Problem.step_too_coarse(i) }
  }

  for i, share in shares {
    if not share.value().is_near(share.target, allowed) { fail Problem.step_beyond_tolerance(i) }
  }
}

fn make_shares(take pieces: List<List<Polygon>>, targets: [F64], zones: [Zone]) -> List<Share> {
  proved require pieces.size == targets.size
  claim result.size == targets.size
  claim every i, share in result {
    identical(share.target, targets[i]) and identical(share.pieces, (old pieces)[i])
  }

  claim identical(result.map(share => share.pieces), old pieces)
  claim identical(result.flat_map(share => share.pieces), (old pieces).flat_map(band => band))
  claim if zones.is_empty() {
    every share in result { share.appraisal is none }
  } else {
    last appraise(old pieces, zones) returned values
      and values.size == result.size
      and every i, share in result { identical(share.value(), values[i]) }
  }

  appraisals: List<F64> = if zones.is_empty() { [] } else { appraise(pieces, zones) }
  shares = List.filled_by(targets.size, i => {
    Share { target: targets[i], pieces: pieces[i].take(), appraisal: appraisals.get(i) }
  })

  proof flat_map_same(shares, share => share.pieces, old pieces, band => band)
  shares
}

fn check_ground(shares: [Share], area: F64, rounding: F64, allowed: F64) {
  spec sum = math.exact_sum(shares.map(share => total_area(share.pieces)))

  claim succeeds == (sum.is_near(area, rounding) and sum.is_near(area, allowed))

  given_out = math.exact_sum(shares.map(share => total_area(share.pieces)))
  if not (given_out.is_near(area, rounding) and given_out.is_near(area, allowed)) {
    fail Problem.out_of_precision
  }
}

// Returns the most that a share misses its target by, or that all of them miss the total by.
fn worst_miss(shares: [Share], total: F64) -> F64 {
  var worst = (math.exact_sum(shares.map(share => share.value())) - total).abs()
  for share in shares { worst = max(worst, (share.value() - share.target).abs()) }
  worst
}

fn check_values(shares: [Share], total: F64, allowed: F64) {
  claim succeeds
    == (shares.all(share => share.value().is_near(share.target, allowed))
      and math.exact_sum(shares.map(share => share.value())).is_near(total, allowed))

  values = shares.map(share => share.value())
  for i, share in shares {
    if not values[i].is_near(share.target, allowed) { fail Problem.out_of_precision }
  }

  if not math.exact_sum(values).is_near(total, allowed) { fail Problem.out_of_precision }
}

fn total_weight(shares: [F64]) -> F64 {
  claim if succeeds { identical(result, math.exact_sum(shares)) }
  claim if succeeds {
    every share in shares { share >= 0.0 and share.is_finite() }
  }

  for i, share in shares {
    if not (share >= 0.0 and share.is_finite()) { fail Problem.bad_share(i) }
  }

  weight = math.exact_sum(shares)
  if shares.is_empty() or not (weight > 0.0 and weight.is_finite()) { fail Problem.bad_share_total }
  weight
}

// Returns the value before each share, and then the total.
fn values_before(shares: [F64], weight: F64, total: F64) -> List<F64> {
  claim result.size == shares.size + 1

  var values: List<F64> = [0.0], sum = ExactSum.new()
  for share in shares {
    sum.add(share)
    values.push(total * (sum.value() / weight))
  }

  values
}

// Returns the pieces between each level and the next, and the cut at each level. Levels may repeat.
fn cut_at(boundary: Boundary, levels: [F64], rounding: F64) -> (List<List<Polygon>>, List<Cut>) {
  claim if succeeds {
    result.0.size == levels.size - 1 and result.1.size == levels.size
  }

  claim if succeeds {
    every pieces in result.0 { is_largest_first(pieces) }
  }

  claim if succeeds {
    last carve returned carving
      and carving.flattened <= rounding
      and is_permutation(result.0.flat_map(band => band), carving.bands.flat_map(band => band))
  }

  claim if succeeds {
    every cut in result.1 { is_in_order(boundary.sweep, cut.segments) }
  }

  claim if succeeds {
    every i, cut in result.1 {
      identical((cut.origin, cut.direction), boundary.sweep.line_at(levels[i]))
    }
  }

  (distinct, places) = without_repeats(levels)
  if distinct.size < 2 { fail Problem.out_of_precision }
  carving = carve(boundary, distinct)
  check_carving(carving, rounding)

  cuts = List.filled_by(levels.size, i => {
    (origin, direction) = boundary.sweep.line_at(levels[i])
    Cut { origin, direction, segments: carving.segments[places[i]] }
  })

  (hand_out(take carving.bands, places), cuts)
}

// Looks for lost or added ground that the pieces' total area may not show.
fn check_carving(carving: Carving, rounding: F64) {
  claim if succeeds { carving.flattened <= rounding }

  if not (carving.flattened <= rounding) { fail Problem.out_of_precision }
  if carving.strayed <= rounding { return }

  // If a cut strays across an edge, one piece covers what isn't ground, and the next is tangled.
  for band in carving.bands {
    for piece in band {
      _ = find_faces([piece]) catch _ { fail Problem.out_of_precision }
    }
  }
}

// The cut before the first share is on the starting ray, unless both are in one gap.
fn start_of(sweep: Sweep, first: Cut) -> Cut? {
  match sweep.motion {
    :slide => none
    :swing => Cut { ..first, direction: sweep.direction }
  }
}
