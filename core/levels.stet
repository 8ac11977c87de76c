// Finds the level of each cut from the value that should come before it.

import math
import ./corners { sure_levels }
import ./gaps { Gap, are_all_gaps, gap_at, is_centered }
import ./stretches { Zoning, stretch_at, stretches_of }
import ./sweep { Boundary }
import ./value_table { Row, Table, nearest }

// Returns a level for each of the values, which are in order and between 0 and `total`. A cut
// that's within rounding of a corner or a gap goes there, if it then misses its value by at most
// `most_snap`.
pub fn find_levels(
  boundary: Boundary,
  gaps: [Gap],
  values: [F64],
  total: F64,
  most_snap: F64,
  zoning: Zoning? = none,
) -> List<F64> {
  proved require are_all_gaps(boundary.spans, gaps)
  claim result.size == values.size
  claim every i in 1..result.size { not (result[i] < result[i - 1]) }
  claim every i in 1..result.size {
    if values[i] == values[i - 1] { identical(result[i], result[i - 1]) }
  }

  // A cut that's in a gap is in the middle, unless it's where one with none or all of the value is.
  claim every level in result {
    is_centered(boundary.spans, level) or any i, value in values {
      (value == 0.0 or value == total) and identical(result[i], level)
    }
  }

  (table, doubt) = tabulate(boundary, zoning, total)
  snap = min(doubt, most_snap)
  var levels = table.levels_at(values, snap)

  // It's the polygon's own corners that leave a sliver if they're missed, even on worthless ground.
  // So they outrank those of the valued ground, which may be just beside them.
  if zoning is some(zoned) {
    corners = Table { ..table, levels: zoned.corners }
    for i, corner in corners.nearest_rows(values) {
      if (corner.value - values[i]).abs() <= snap { levels[i] = corner.level }
    }
  }

  stretches = stretches_of(gaps, zoning)
  middles = stretches.map(stretch => Row { level: stretch.rest, value: stretch.value_before })

  // The ends are the whole polygon's, so worthless ground there goes to the nearest share.
  (first, last) = if zoning is none {
    (table.levels[0], table.levels[table.levels.size - 1])
  } else {
    boundary.extent()
  }

  (start, finish) = boundary.sweep.end_levels(first, last)
  rests = [Row { level: start, value: 0.0 }] + middles + [Row { level: finish, value: total }]
  for i, value in values {
    // The cuts that are settled are in order, and each is centered or at an end.
    invariant every j in 1..i { not (levels[j] < levels[j - 1]) }
    invariant every j in 0..i {
      is_centered(boundary.spans, levels[j]) or any k in 0..=j {
        (values[k] == 0.0 or values[k] == total) and identical(levels[k], levels[j])
      }
    }

    rest = nearest(rests, value)
    if (rest.value - value).abs() <= snap { levels[i] = rest.level }

    // Rounding may leave a cut at a gap that its value was too far from.
    if zoning is some(zoned) and stretch_at(zoned.stretches, levels[i]) is some(stretch) {
      levels[i] = stretch.rest
    }

    if gap_at(gaps, levels[i]) is some(gap) { levels[i] = gap.middle() }

    // Rounding mustn't leave out a speck at either end, put cuts out of order, or give ground to a
    // share of nothing.
    if value == 0.0 { levels[i] = start }
    if value == total { levels[i] = finish }
    if i > 0 and (levels[i] < levels[i - 1] or value == values[i - 1]) { levels[i] = levels[i - 1] }
  }

  levels
}

// Returns how low each value's level might be, given how much value rounding leaves in doubt.
pub fn earliest_levels(
  boundary: Boundary,
  values: [F64],
  total: F64,
  zoning: Zoning?,
) -> List<F64> {
  claim result.size == values.size

  (table, doubt) = tabulate(boundary, zoning, total)
  table.levels_at(values.map(value => value - doubt))
}

// Returns the table of the valued ground, and how much of its value rounding leaves in doubt.
fn tabulate(boundary: Boundary, zoning: Zoning?, total: F64) -> (Table, F64) {
  if zoning is some(zoned) {
    return (Table { boundary: zoned.valued, levels: zoned.levels, total }, zoned.doubt)
  }

  sweep = boundary.sweep
  doubt = math.sum_of(boundary.spans, span => sweep.doubt_along(span.to.point - span.from.point))
  (Table { boundary, levels: sure_levels(boundary), total }, doubt + boundary.drift())
}
