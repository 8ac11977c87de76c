// Finds the levels at which a cut goes through a corner.

import sorted/numbers { sort_floats }
import ./sweep { Boundary }

// Returns every level at which a span begins or ends, in order.
pub fn station_levels(boundary: Boundary) -> List<F64> {
  var levels = boundary.spans.flat_map(span => [span.from.level, span.to.level])
  sort_floats(edit levels)
  levels.dedup()
  levels
}

// Returns the levels for cuts through corners, and those of the first corner and the last. Of
// corners that are on one ray to within their slack, only the surest gives a level. A cut at the
// level of one that's nearer the pivot could miss the others.
pub fn corner_levels(boundary: Boundary) -> List<F64> {
  if boundary.sweep.motion is :slide { return station_levels(boundary) }

  var corners = boundary.spans.map(span => (span.from.level, span.from.slack))
  corners.sort_with((a, b) => a.0 < b.0)

  // The latest level has `least_slack`, and could go up to `limit` without missing a corner.
  (first, last) = boundary.extent()
  var levels: List<F64> = [first], least_slack = 0.0, limit = first
  for (level, slack) in corners {
    edit latest = levels[levels.size - 1]
    if slack < least_slack and level <= limit {
      (latest, least_slack) = (level, slack)
    } else if slack < least_slack or level - slack > latest {
      levels.push(level)
      (least_slack, limit) = (slack, F64.infinity())
    }

    limit = min(limit, level + slack)
  }

  levels.push(last)
  levels.dedup()
  levels
}

// Returns the level of the nearest corner if that's within `reach`, or else the level as it is.
pub fn at_corner(corners: [F64], level: F64, reach: F64) -> F64 {
  next = corners.partition_point(corner => corner < level)
  nearest = corners[max(next - 1, 0)..].first_items(2).min_by(corner => (corner - level).abs())
  if nearest is some(corner) and corner.is_near(level, reach) { corner } else { level }
}
