// Finds the levels at which given values have built up.
//
// The table has a row for the level of each corner, with the value before it. Between two rows the
// cut crosses the same spans, so the value grows smoothly and is quick to solve for. A row costs as
// much as the spans that cross it, which for a spiky polygon is most of them. So only the rows that
// a binary search looks at are filled in.

import math
import ./corners { sure_levels }
import ./gaps { Gap, are_all_gaps, gap_at, is_centered }
import ./stretches { Zoning, stretch_at, stretches_of }
import ./sweep { Boundary }

data Row { level: F64, value: F64 }

// A cut that's within `snap` of a row's value goes through that corner, to leave no sliver. Any
// other is solved for, or left where it is if the table `only_snaps`.
type Table { boundary: read Boundary, levels: List<F64>, snap: F64, only_snaps: Bool = false }

// The rows from `first` to `last`, with the spans that reach in between them. `settled` is the
// value of the spans that end earlier.
type Section { first: Int, last: Int, low: Row, high: Row, spans: List<Int>, settled: F64 }

// Returns a level for each of the values, which are in order and between 0 and `total`. A cut
// that's within rounding of a corner or a gap goes there, if it then misses its value by at most
// `leeway`.
pub fn find_levels(
  boundary: Boundary,
  gaps: [Gap],
  values: [F64],
  total: F64,
  leeway: F64,
  zoning: Zoning? = none,
) -> List<F64> {
  proved require are_all_gaps(boundary.spans, gaps)
  claim result.size == values.size
  claim every i in 1..result.size { not (result[i] < result[i - 1]) }
  claim every i in 1..result.size {
    if values[i] == values[i - 1] { identical(result[i], result[i - 1]) }
  }

  // A cut that's in a gap is in the middle, unless it's where one with none or all of the value is.
  claim every level in result {
    is_centered(boundary.spans, level) or any i, value in values {
      (value == 0.0 or value == total) and identical(result[i], level)
    }
  }

  table = Table.new(boundary, zoning, leeway)
  whole = table.whole(total)
  var levels = List.filled(values.size, whole.low.level)
  table.search(whole, values, edit levels)

  // It's the polygon's own corners that leave a sliver if they're missed, even on worthless ground.
  // So they outrank those of the valued ground, which may be just beside them.
  if zoning is some(zoned) {
    corners = Table { ..table, levels: zoned.corners, only_snaps: true }
    corners.search(corners.whole(total), values, edit levels)
  }

  stretches = stretches_of(gaps, zoning)
  middles = stretches.map(stretch => Row { level: stretch.rest, value: stretch.value_before })

  // The ends are the whole polygon's, so worthless ground there goes to the nearest share.
  (first, last) = if zoning is none {
    (whole.low.level, whole.high.level)
  } else {
    boundary.extent()
  }

  (start, finish) = boundary.sweep.end_levels(first, last)
  rests = [Row { level: start, value: 0.0 }] + middles + [Row { level: finish, value: total }]
  for i, value in values {
    // The cuts that are settled are in order, and each is centered or at an end.
    invariant every j in 1..i { not (levels[j] < levels[j - 1]) }
    invariant every j in 0..i {
      is_centered(boundary.spans, levels[j]) or any k in 0..=j {
        (values[k] == 0.0 or values[k] == total) and identical(levels[k], levels[j])
      }
    }

    rest = nearest(rests, value)
    if (rest.value - value).abs() <= table.snap { levels[i] = rest.level }

    // Rounding may leave a cut at a gap that its value was too far from.
    if zoning is some(zoned) and stretch_at(zoned.stretches, levels[i]) is some(stretch) {
      levels[i] = stretch.rest
    }

    if gap_at(gaps, levels[i]) is some(gap) { levels[i] = gap.middle() }

    // Rounding mustn't leave out a speck at either end, put cuts out of order, or give ground to a
    // share of nothing.
    if value == 0.0 { levels[i] = start }
    if value == total { levels[i] = finish }
    if i > 0 and (levels[i] < levels[i - 1] or value == values[i - 1]) { levels[i] = levels[i - 1] }
  }

  levels
}

// Returns how low each value's level might be, given how much value rounding leaves in doubt.
pub fn earliest_levels(
  boundary: Boundary,
  values: [F64],
  total: F64,
  zoning: Zoning?,
) -> List<F64> {
  claim result.size == values.size

  var table = Table.new(boundary, zoning, F64.infinity())
  doubt = replace(edit table.snap, 0.0)
  var levels = List.filled(values.size, 0.0)
  table.search(table.whole(total), values.map(value => value - doubt), edit levels)
  levels
}

// Returns the row whose value is nearest. The rows are in order.
fn nearest(rows: [Row], value: F64) -> Row {
  next = rows.partition_point(row => row.value < value)
  if next == 0 { return rows[0] }
  if next == rows.size or value - rows[next - 1].value <= rows[next].value - value {
    rows[next - 1]
  } else {
    rows[next]
  }
}

fn Table.new(boundary: Boundary, zoning: Zoning?, leeway: F64) -> Table {
  if zoning is some(zoned) {
    return Table { boundary: zoned.valued, levels: zoned.levels, snap: min(zoned.doubt, leeway) }
  }

  sweep = boundary.sweep
  doubt = math.sum_of(boundary.spans, span => sweep.doubt_along(span.to.point - span.from.point))
  Table { boundary, levels: sure_levels(boundary), snap: min(doubt + boundary.drift(), leeway) }
}

fn Table.whole(self, total: F64) -> Section {
  last = @levels.size - 1
  low = Row { level: @levels[0], value: 0.0 }
  high = Row { level: @levels[last], value: total }
  spans = List.filled_by(@boundary.spans.size, i => i)
  Section { first: 0, last, low, high, spans, settled: 0.0 }
}

// Halves the section until each value is between two successive rows, and solves for it there.
fn Table.search(self, section: Section, values: [F64], edit levels: [F64]) {
  claim terminates
  decreases section.last - section.first

  if section.last - section.first <= 1 {
    for i, value in values { levels[i] = @level_within(section, value) else levels[i] }
    return
  }

  middle = (section.first + section.last) / 2
  row = Row { level: @levels[middle], value: @value_before(section, @levels[middle]) }
  before = values.partition_point(value => value <= row.value)
  if before > 0 {
    spans = section.spans.filter(i => @boundary.spans[i].low() < row.level)
    lower = Section { ..section, last: middle, high: row, spans }
    @search(lower, values[..before], edit levels[..before])
  }

  if before < values.size {
    var spans = List<Int>(), settled = section.settled
    for i in section.spans {
      if @boundary.spans[i].high() > row.level {
        spans.push(i)
      } else {
        settled += @boundary.value_before(i, row.level)
      }
    }

    upper = Section { ..section, first: middle, low: row, spans, settled }
    @search(upper, values[before..], edit levels[before..])
  }
}

fn Table.value_before(self, section: Section, level: F64) -> F64 {
  section.settled + math.sum_of(section.spans, i => @boundary.value_before(i, level))
}

fn Table.level_within(self, section: Section, value: F64) -> F64? {
  corner = nearest([section.low, section.high], value)
  if (corner.value - value).abs() <= @snap { return corner.level }
  if @only_snaps { return none }
  solve(section.low, section.high, value, level => @value_before(section, level))
}

// Returns the level between two rows whose value is nearest to `value`, by false position. An end
// that stays put has its miss halved (the Illinois rule), so both ends close in within about ten
// steps. The limit on steps only ends a search that's lost in rounding.
fn solve(low: Row, high: Row, value: F64, value_before: fn(F64) -> F64) -> F64 {
  var best = nearest([low, high], value), last_miss = 0.0
  var from = low.level, to = high.level, short = value - low.value, over = high.value - value
  for _ in 0..100 {
    if short <= 0.0 or over <= 0.0 or from.nextafter(to) == to { break }

    guess = from + (to - from) * (short / (short + over))
    level = min(max(guess, from.nextafter(to)), to.nextafter(from))
    found = value_before(level)
    miss = found - value
    if miss.abs() < (best.value - value).abs() { best = Row { level, value: found } }
    if miss.abs() <= value * F64.epsilon() { break }

    if miss < 0.0 {
      (from, short) = (level, -miss)
      if last_miss < 0.0 { over /= 2.0 }
    } else {
      (to, over) = (level, miss)
      if last_miss > 0.0 { short /= 2.0 }
    }

    last_miss = miss
  }

  best.level
}
