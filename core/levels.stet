// Finds the level of each cut from the value that should come before it.

import ./gaps { gap_at, is_centered }
import ./ground { Ground }
import ./stretches { stretch_at }
import ./valuation { Valuation }
import ./value_table { Row, nearest }

// Returns a level for each of the values, which are in order and from 0 to the total. A cut
// that's within rounding of a corner or a gap goes there, if it then misses its value by at most
// `most_snap`.
pub fn find_levels(ground: Ground, values: [F64], most_snap: F64) -> List<F64> {
  claim result.size == values.size
  claim every i in 1..result.size { not (result[i] < result[i - 1]) }
  claim every i in 1..result.size {
    if values[i] == values[i - 1] { identical(result[i], result[i - 1]) }
  }

  // A cut that's in a gap is in the middle, unless it's where one with none or all of the value is.
  claim every level in result {
    is_centered(ground.boundary.spans, level) or any i, value in values {
      (value == 0.0 or value == ground.valuation.total()) and identical(result[i], level)
    }
  }

  valuation = ground.valuation
  snap = min(valuation.doubt, most_snap)
  var levels = levels_through_corners(valuation, values, snap)

  (total, (start, finish)) = (valuation.total(), valuation.ends)
  middles =
    valuation.stretches.map(stretch => Row { level: stretch.rest, value: stretch.value_before })
  rests = [Row { level: start, value: 0.0 }] + middles + [Row { level: finish, value: total }]
  for i, value in values {
    // The cuts that are settled are in order, and each is centered or at an end.
    invariant every j in 1..i { not (levels[j] < levels[j - 1]) }
    invariant every j in 0..i {
      is_centered(ground.boundary.spans, levels[j]) or any k in 0..=j {
        (values[k] == 0.0 or values[k] == total) and identical(levels[k], levels[j])
      }
    }

    rest = nearest(rests, value)
    if (rest.value - value).abs() <= snap { levels[i] = rest.level }

    // Rounding may leave a cut at a gap that its value was too far from.
    if stretch_at(valuation.worthless, levels[i]) is some(stretch) { levels[i] = stretch.rest }
    if gap_at(ground.gaps, levels[i]) is some(gap) { levels[i] = gap.middle() }

    // Rounding mustn't leave out a speck at either end, put cuts out of order, or give ground to a
    // share of nothing.
    if value == 0.0 { levels[i] = start }
    if value == total { levels[i] = finish }
    if i > 0 and (levels[i] < levels[i - 1] or value == values[i - 1]) { levels[i] = levels[i - 1] }
  }

  levels
}

// Returns the level of each value, or of a corner if that misses the value by at most `snap`.
fn levels_through_corners(valuation: Valuation, values: [F64], snap: F64) -> List<F64> {
  claim result.size == values.size

  var levels = valuation.table.levels_at(values, snap)
  corner_table = valuation.corner_table else return levels

  // It's the polygon's own corners that leave a sliver if they're missed, even on worthless ground.
  // So they outrank those of the valued ground, which may be just beside them.
  for i, corner in corner_table.nearest_rows(values) {
    if (corner.value - values[i]).abs() <= snap { levels[i] = corner.level }
  }

  levels
}

// Returns how low each value's level might be, given how much value rounding leaves in doubt.
pub fn earliest_levels(valuation: Valuation, values: [F64]) -> List<F64> {
  claim result.size == values.size

  valuation.table.levels_at(values.map(value => value - valuation.doubt))
}
