// Finds the levels at which given areas have built up.
//
// The table has a row for the level of each corner, with the area before it. Between two rows the
// cut crosses the same spans, so the area grows smoothly and is quick to solve for. A row costs as
// much as the spans that cross it, which for a spiky polygon is most of them. So only the rows that
// a binary search looks at are filled in.
//
// With zones, the table is of the valued ground, and each of its areas is weighted by its rate.

import math
import ./corners { sure_levels }
import ./gaps { Gap, are_all_gaps, gap_at, is_centered }
import ./stretches { Zoning, stretch_at, stretches_of }
import ./sweep { Boundary }

data Row { level: F64, area: F64 }

// A cut that's within `snap` of a row's area goes through that corner, to leave no sliver. Any
// other is solved for, or left where it is if the table `only_snaps`.
type Table { boundary: read Boundary, levels: List<F64>, snap: F64, only_snaps: Bool = false }

// The rows from `first` to `last`, with the spans that reach in between them. `settled` is the area
// of the spans that end earlier.
type Section { first: Int, last: Int, low: Row, high: Row, spans: List<Int>, settled: F64 }

// Returns a level for each of the areas, which are in order and between 0 and `total`. A cut that's
// within rounding of a corner or a gap goes there, if it then misses its area by at most `leeway`.
pub fn find_levels(
  boundary: Boundary,
  gaps: [Gap],
  areas: [F64],
  total: F64,
  leeway: F64,
  zoning: Zoning? = none,
) -> List<F64> {
  proved require are_all_gaps(boundary.spans, gaps)
  claim result.size == areas.size
  claim every i in 1..result.size { not (result[i] < result[i - 1]) }
  claim every i in 1..result.size {
    if areas[i] == areas[i - 1] { identical(result[i], result[i - 1]) }
  }

  // A cut that's in a gap is in the middle, unless it's where one with none or all of the area is.
  claim every level in result {
    is_centered(boundary.spans, level) or any i, area in areas {
      (area == 0.0 or area == total) and identical(result[i], level)
    }
  }

  table = Table.new(boundary, zoning, leeway)
  whole = table.whole(total)
  var levels = List.filled(areas.size, whole.low.level)
  table.search(whole, areas, edit levels)

  // It's the polygon's own corners that leave a sliver if they're missed, even on worthless ground.
  // So they outrank those of the valued ground, which may be just beside them.
  if zoning is some(zoned) {
    corners = Table { ..table, levels: zoned.corners, only_snaps: true }
    corners.search(corners.whole(total), areas, edit levels)
  }

  stretches = stretches_of(gaps, zoning)
  middles = stretches.map(stretch => Row { level: stretch.rest, area: stretch.value_before })

  // The ends are the whole polygon's, so worthless ground there goes to the nearest share.
  (first, last) = if zoning is none {
    (whole.low.level, whole.high.level)
  } else {
    boundary.extent()
  }

  (start, finish) = boundary.sweep.end_levels(first, last)
  rests = [Row { level: start, area: 0.0 }] + middles + [Row { level: finish, area: total }]
  for i, area in areas {
    // The cuts that are settled are in order, and each is centered or at an end.
    invariant every j in 1..i { not (levels[j] < levels[j - 1]) }
    invariant every j in 0..i {
      is_centered(boundary.spans, levels[j]) or any k in 0..=j {
        (areas[k] == 0.0 or areas[k] == total) and identical(levels[k], levels[j])
      }
    }

    rest = nearest(rests, area)
    if (rest.area - area).abs() <= table.snap { levels[i] = rest.level }

    // Rounding may leave a cut at a gap that its area was too far from.
    if zoning is some(zoned) and stretch_at(zoned.stretches, levels[i]) is some(stretch) {
      levels[i] = stretch.rest
    }

    if gap_at(gaps, levels[i]) is some(gap) { levels[i] = gap.middle() }

    // Rounding mustn't leave out a speck at either end, put cuts out of order, or give ground to a
    // share of nothing.
    if area == 0.0 { levels[i] = start }
    if area == total { levels[i] = finish }
    if i > 0 and (levels[i] < levels[i - 1] or area == areas[i - 1]) { levels[i] = levels[i - 1] }
  }

  levels
}

// Returns how low each area's level might be, given how much area rounding leaves in doubt.
pub fn earliest_levels(boundary: Boundary, areas: [F64], total: F64, zoning: Zoning?) -> List<F64> {
  claim result.size == areas.size

  var table = Table.new(boundary, zoning, F64.infinity())
  doubt = replace(edit table.snap, 0.0)
  var levels = List.filled(areas.size, 0.0)
  table.search(table.whole(total), areas.map(area => area - doubt), edit levels)
  levels
}

// Returns the row whose area is nearest. The rows are in order.
fn nearest(rows: [Row], area: F64) -> Row {
  next = rows.partition_point(row => row.area < area)
  if next == 0 { return rows[0] }
  if next == rows.size or area - rows[next - 1].area <= rows[next].area - area {
    rows[next - 1]
  } else {
    rows[next]
  }
}

fn Table.new(boundary: Boundary, zoning: Zoning?, leeway: F64) -> Table {
  if zoning is some(zoned) {
    return Table { boundary: zoned.valued, levels: zoned.levels, snap: min(zoned.doubt, leeway) }
  }

  sweep = boundary.sweep
  doubt = math.sum_of(boundary.spans, span => sweep.doubt_along(span.to.point - span.from.point))
  Table { boundary, levels: sure_levels(boundary), snap: min(doubt + boundary.drift(), leeway) }
}

fn Table.whole(self, total: F64) -> Section {
  last = @levels.size - 1
  low = Row { level: @levels[0], area: 0.0 }
  high = Row { level: @levels[last], area: total }
  spans = List.filled_by(@boundary.spans.size, i => i)
  Section { first: 0, last, low, high, spans, settled: 0.0 }
}

// Halves the section until each area is between two successive rows, and solves for it there.
fn Table.search(self, section: Section, areas: [F64], edit levels: [F64]) {
  claim terminates
  decreases section.last - section.first

  if section.last - section.first <= 1 {
    for i, area in areas { levels[i] = @level_within(section, area) else levels[i] }
    return
  }

  middle = (section.first + section.last) / 2
  row = Row { level: @levels[middle], area: @area_before(section, @levels[middle]) }
  before = areas.partition_point(area => area <= row.area)
  if before > 0 {
    spans = section.spans.filter(i => @boundary.spans[i].low() < row.level)
    lower = Section { ..section, last: middle, high: row, spans }
    @search(lower, areas[..before], edit levels[..before])
  }

  if before < areas.size {
    var spans = List<Int>(), settled = section.settled
    for i in section.spans {
      if @boundary.spans[i].high() > row.level {
        spans.push(i)
      } else {
        settled += @boundary.value_before(i, row.level)
      }
    }

    upper = Section { ..section, first: middle, low: row, spans, settled }
    @search(upper, areas[before..], edit levels[before..])
  }
}

fn Table.area_before(self, section: Section, level: F64) -> F64 {
  section.settled + math.sum_of(section.spans, i => @boundary.value_before(i, level))
}

fn Table.level_within(self, section: Section, area: F64) -> F64? {
  corner = nearest([section.low, section.high], area)
  if (corner.area - area).abs() <= @snap { return corner.level }
  if @only_snaps { return none }
  solve(section.low, section.high, area, level => @area_before(section, level))
}

// Returns the level between two rows whose area is nearest to `area`, by false position. An end
// that stays put has its miss halved (the Illinois rule), so both ends close in within about ten
// steps. The limit on steps only ends a search that's lost in rounding.
fn solve(low: Row, high: Row, area: F64, area_before: fn(F64) -> F64) -> F64 {
  var best = nearest([low, high], area), last_miss = 0.0
  var from = low.level, to = high.level, short = area - low.area, over = high.area - area
  for _ in 0..100 {
    if short <= 0.0 or over <= 0.0 or from.nextafter(to) == to { break }

    guess = from + (to - from) * (short / (short + over))
    level = min(max(guess, from.nextafter(to)), to.nextafter(from))
    found = area_before(level)
    miss = found - area
    if miss.abs() < (best.area - area).abs() { best = Row { level, area: found } }
    if miss.abs() <= area * F64.epsilon() { break }

    if miss < 0.0 {
      (from, short) = (level, -miss)
      if last_miss < 0.0 { over /= 2.0 }
    } else {
      (to, over) = (level, miss)
      if last_miss > 0.0 { short /= 2.0 }
    }

    last_miss = miss
  }

  best.level
}
