// Compares a division's pieces and cuts with those of the plain version.

import math { pi, tau }
import ../../areacut { Cut, Division, Point, Polygon, Share, point }
import ../../core/faces { find_faces }
import ../../core/shape { Ring }
import ../helpers/charts { Chart }
import ../helpers/cover { distance_to_edge }
import ../helpers/readings { all_pieces }
import ./clipping { area, area_of, count_pieces, winding }
import ./mosaic { edges, map_rings }
import ./plain_rules { PlainGap }
import ./trials { Setting, Trial }

pub fn check_share(share: Share, chart: Chart, cells: [Ring], value: F64) {
  expect value.is_near(share.value() / chart.spin.length_squared(), 1e-10)
  check_pieces(map_rings(share.pieces, ring => ring.map(corner => chart.back(corner))), cells)
  expect share.is_disconnected() == (count_pieces(cells) > 1)
  expect share.pieces.all(piece => find_faces([piece]).size == 1)
}

fn rings(piece: Polygon) -> List<Ring> { [piece.outline] + piece.holes }

// The pieces cover the same ground as the cells, once, and the largest comes first.
fn check_pieces(pieces: [Polygon], cells: [Ring]) {
  expect pieces.size == count_pieces(cells)
  expect pieces.all(
    piece => area(piece.outline) > 0.0 and piece.holes.all(hole => area(hole) < 0.0)
  )

  areas = pieces.map(piece => area_of(rings(piece)))
  for i in 1..areas.size { expect areas[i] < areas[i - 1] + 1e-10 }

  expect math.sum(areas).is_near(area_of(cells), 1e-10)
  for cell in cells {
    var middle = point(0.0, 0.0)
    for corner in cell { middle += corner / F64(cell.size) }
    depths = pieces.map(piece => rings(piece).sum(ring => winding(ring, middle)))
    expect depths.filter(depth => depth != 0) == [1]
  }
}

// Every corner is kept, and every edge of a piece is either exactly an edge of its neighbor or on
// the polygon's boundary.
pub fn check_seams(division: Division, parts: [Polygon]) {
  given = parts.flat_map(part => rings(part)).flat_map(ring => edges(ring))
  pieces = all_pieces(division)
  made = pieces.flat_map(piece => rings(piece)).flat_map(ring => edges(ring))
  expect given.all(((corner, _)) => made.any(edge => edge.0 == corner))
  for (from, to) in made {
    expect made.has((to, from)) or given.any(((a, b)) => {
      distance_to_edge(from, a, b) < 1e-12 and distance_to_edge(to, a, b) < 1e-12
    })
  }
}

// A point of a cut is on one of its segments just when there's a tile on both sides of it.
pub fn check_segments(trial: Trial, cut: Cut, is_ray: Bool) {
  check_segment_order(cut)
  half = F64(trial.side) / 2.0
  nearest = if is_ray {
    0.0
  } else {
    cut.direction.dot(point(half, half) - cut.origin) - 1.5 * half
  }

  for step in 0..5 * trial.side {
    p = cut.origin + cut.direction * (nearest + (F64(step) + 0.5) / pi)
    aside = cut.direction.perpendicular() * 1e-10
    is_inside = [p + aside, p - aside].all(q => trial.tiles.any(tile => winding(tile, q) == 1))
    expect cut.segments.any(part => distance_to_edge(p, part.from, part.to) < 1e-11) == is_inside
  }
}

// The segments lie on the cut, run its way, and follow one another without overlapping.
fn check_segment_order(cut: Cut) {
  ends = cut.segments.flat_map(part => [part.from - cut.origin, part.to - cut.origin])
  expect ends.all(end => cut.direction.cross(end).abs() < 1e-11)
  for i in 1..ends.size { expect cut.direction.dot(ends[i] - ends[i - 1]) > -1e-11 }
}

// Given the range of positions that each tile covers, a cut that's clear of them all and has tiles
// on both sides is halfway between the nearest two.
pub fn check_gap(ranges: [(F64, F64)], cut: F64) {
  before = ranges.filter(range => range.0 < cut - 1e-9).map(range => range.1).max() else return
  after = ranges.filter(range => range.1 > cut + 1e-9).map(range => range.0).min() else return
  if before < after { expect cut.is_near((before + after) / 2.0, 1e-9) }
}

// Each cut is in the middle of the best gap that will do, and has moved only if there is one.
// Returns the value that should then be before each share, and the total.
pub fn check_moves(trial: Trial, total: F64, gaps: [PlainGap], cuts: [F64]) -> List<F64> {
  targets = trial.targets(total)
  var stops: List<F64> = [0.0]
  for i, cut in cuts {
    if targets[i] == 0.0 {
      if i > 0 { expect cut == cuts[i - 1] }
      stops.push(stops[i])
      continue
    }

    // A gap's room is how far inside both limits a move to it would be.
    wanted = math.sum(targets[..i + 1])
    after = targets[i + 1..].first_where(target => target > 0.0) else 0.0
    moves = gaps.map(gap => (gap.value_before - wanted).abs())
    rooms = List.filled_by(gaps.size, k => {
      miss = max((gaps[k].value_before - stops[i] - targets[i]).abs(), moves[k])
      min(trial.tolerance * total - miss, min(targets[i], after) / 3.0 - moves[k])
    })

    reached = gaps.find_where(gap => gap.middle.is_near(cut, 1e-9))
    if reached is some(chosen) { expect rooms[chosen] > -1e-11 }
    for k in 0..gaps.size {
      will_do = rooms[k] > 1e-11 or moves[k] < 1e-12
      if not will_do { continue }

      expect reached is some(chosen)
        and moves[chosen] - moves[k] < if k < chosen { -1e-11 } else { 1e-11 }
    }

    stops.push(reached.map(chosen => gaps[chosen].value_before) else wanted)
  }

  stops + [total]
}

// `start` is on the chart, as the call returned it.
pub fn check_start(trial: Trial, setting: Setting, start: Cut, ranges: [(F64, F64)]) {
  on_grid = setting.chart.cut_back(start)
  expect (on_grid.origin - setting.pivot).length() < 1e-12
  check_segments(trial, on_grid, is_ray: true)
  if setting.layout is :fan(_) { check_default_start(ranges, start.direction) }
}

// Going around from the start, the empty angle at the end is as wide as the one at the beginning,
// and no other is wider than those two together. If there's none, the start is the map's x axis.
fn check_default_start(ranges: [(F64, F64)], direction: Point) {
  sorted = ranges.sorted()
  var covered = sorted[0].1, widest_other = 0.0
  for (low, high) in sorted {
    widest_other = max(widest_other, low - covered)
    covered = max(covered, high)
  }

  (before, after) = (max(sorted[0].0, 0.0), max(tau - covered, 0.0))
  expect before.is_near(after, 1e-9) and before + after > widest_other - 1e-9
  if before < 1e-9 { expect direction == point(1.0, 0.0) }
}
