// Hides the difference between fans and parallel cuts from the rest of the model.

import math { tau }
import ../../areacut { Cut, Division, Point }
import ../../core/shape { Ring }
import ../helpers/charts { Chart }
import ./clipping { strips, wedges }
import ./mosaic { edges }

// How cuts move over the grid: from a fan's start if there is one, or else beside `unit`. A cut's
// position is an angle or a distance.
pub data Course { start: Cut?, unit: Point }

// `direction` is that of parallel cuts on the grid.
pub fn course_of(division: Division, chart: Chart, direction: Point) -> Course {
  Course {
    start: division.start.map(ray => chart.cut_back(ray)),
    unit: direction.normalize_or_zero(),
  }
}

// Returns true if the cut is on this course, so that its position says all about where it is.
pub fn Course.has(self, cut: Cut) -> Bool {
  start = @start else return (cut.direction - @unit).length() < 1e-14
  cut.origin == start.origin
}

pub fn Course.positions(self, cuts: [Cut], shares: [F64]) -> List<F64> {
  start = @start else return cuts.map(cut => @unit.cross(cut.origin))
  cut_angles(start, cuts, shares)
}

pub fn Course.ranges(self, tiles: [Ring]) -> List<(F64, F64)> {
  start = @start else return level_ranges(tiles, @unit)
  angle_ranges(tiles, start)
}

pub fn Course.split(self, tiles: [Ring], positions: [F64]) -> List<List<Ring>> {
  if @start is some(start) {
    return wedges(tiles, start, positions.map(angle => min(angle, tau)))
  }

  origins = positions.map(level => @unit.perpendicular() * level)
  strips(tiles, @unit, origins.map(origin => Cut { origin, direction: @unit, segments: [] }))
}

fn cut_angles(start: Cut, cuts: [Cut], shares: [F64]) -> List<F64> {
  List.filled_by(cuts.size, i => {
    angle = angle_from(start, cuts[i].direction)
    if angle < 1e-9 and shares[..i + 1].any(share => share > 0.0) { tau } else { angle }
  })
}

fn level_ranges(tiles: [Ring], direction: Point) -> List<(F64, F64)> {
  levels = tiles.map(tile => tile.map(corner => direction.cross(corner)).sorted())
  levels.map(sorted => (sorted[0], sorted[2]))
}

fn angle_from(ray: Cut, direction: Point) -> F64 {
  angle = ray.direction.cross(direction).atan2(ray.direction.dot(direction))
  if angle < -1e-9 { angle + tau } else { max(angle, 0.0) }
}

// Each edge covers a range of angles. One that crosses the start is counted at both ends.
fn angle_ranges(tiles: [Ring], start: Cut) -> List<(F64, F64)> {
  var ranges = List<(F64, F64)>()
  for (from, to) in tiles.flat_map(tile => edges(tile)) {
    (a, b) = (from - start.origin, to - start.origin)
    if a.cross(b) < 1e-9 { continue }

    low = angle_from(start, a)
    high = low + a.cross(b).atan2(a.dot(b))
    ranges.push((low, high))
    if high > tau + 1e-9 { ranges.push((low - tau, high - tau)) }
  }

  ranges
}
