// Plain versions of the rules for gaps and marks. They call none of the package's code.

import math
import ../../core/shape { Ring }
import ./course { Course }
import ./trials { Soil, Trial, value_of }

pub data PlainGap { middle: F64, width: F64, value_before: F64 }

// There's no gap where tiles just meet, whatever rounding makes of it.
fn plain_gaps(ranges: [(F64, F64)], value_before: fn(F64) -> F64) -> List<PlainGap> {
  var ends = ranges.map(range => range.1).sorted()
  ends.dedup()
  ends.filter_map(end => {
    next = try ranges.filter(range => range.1 > end + 1e-9).map(range => range.0).min()
    if next < end + 1e-9 { return none }
    middle = (end + next) / 2.0
    PlainGap { middle, width: next - end, value_before: value_before(middle) }
  })
}

// A gap in the valued ground takes its middle from the first of its widest gaps in all the ground.
pub fn plain_stretches(course: Course, tiles: [Ring], ground: [Soil]) -> List<PlainGap> {
  roads = plain_gaps(course.ranges(tiles), _ => 0.0)
  stretches = plain_gaps(course.ranges(ground.flat_map(soil => soil.tiles)), position => {
    value_of(ground, all => course.split(all, [position])[0])
  })

  stretches.map(gap => {
    within = roads.filter(road => (road.middle - gap.middle).abs() < gap.width / 2.0)
    widest = within.first_where(road => within.all(other => other.width < road.width + 1e-9))
    PlainGap { ..gap, middle: widest?.middle else gap.middle }
  })
}

// Returns where a step puts each cut, given its position without one.
pub fn plain_marks(trial: Trial, course: Course, spacing: F64, before: [F64]) -> List<F64> {
  Trial { tiles, shares, .. } = trial
  first = if course.start is none { course.ranges(tiles).sorted()[0].0 } else { 0.0 }
  gaps = plain_stretches(course, tiles, trial.valued_ground())
  List.filled_by(before.size, i => {
    is_at_end = math.sum(shares[..i + 1]) == 0.0 or math.sum(shares[i + 1..]) == 0.0
    is_in_gap = gaps.any(gap => gap.middle.is_near(before[i], 1e-9))
    if is_at_end or is_in_gap { before[i] } else { plain_mark(first, spacing, before[i]) }
  })
}

// Counts along the marks for as long as the next is nearer.
fn plain_mark(first: F64, step: F64, position: F64) -> F64 {
  var mark = first
  while (mark + step - position).abs() < (mark - position).abs() - 1e-9 { mark += step }
  mark
}
