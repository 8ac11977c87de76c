// Finds the levels at which given areas have built up.
//
// The table has a row for the level of each corner, with the area before it. Between two rows the
// cut crosses the same spans, so the area grows smoothly and is quick to solve for. A row costs as
// much as the spans that cross it, which for a spiky polygon is most of them. So only the rows that
// a binary search looks at are filled in.
//
// With zones, the table is of the valued ground, and each of its areas is weighted by its rate.

import math { ExactSum }
import sorted/numbers { sort_floats }
import ./sweep { Boundary, Span }

data Row { level: F64, area: F64 }

// A range of levels with none of the polygon in it. A cut that's just outside it, but from
// `clear_from` to `clear_to`, goes through the corners at its edge and so crosses no ground either.
pub data Gap { low: F64, high: F64, area_before: F64, clear_from: F64, clear_to: F64 }

// A range of levels with no value in it, to within rounding, that's too wide for rounding to have
// opened. It draws cuts, and one that's in it goes to `rest`.
pub data Stretch { from: F64, to: F64, rest: F64, value_before: F64 }

// The ground that has value, the levels of its corners and of the polygon's own, and the stretches
// that have no value. `doubt` is how much value rounding leaves in doubt.
pub data Zoning {
  valued: Boundary,
  levels: List<F64>,
  corners: List<F64>,
  stretches: List<Stretch>,
  doubt: F64,
}

// A cut that's within `snap` of a row's area goes through that corner, to leave no sliver. Any
// other is solved for, or left where it is if the table `only_snaps`.
type Table { boundary: read Boundary, levels: List<F64>, snap: F64, only_snaps: Bool = false }

// The rows from `first` to `last`, with the spans that reach in between them. `settled` is the area
// of the spans that end earlier.
type Section { first: Int, last: Int, low: Row, high: Row, spans: List<Int>, settled: F64 }

// Returns a level for each of the areas, which are in order and between 0 and `total`. A cut that's
// within rounding of a corner or a gap goes there, if it then misses its area by at most `leeway`.
pub fn find_levels(
  boundary: Boundary,
  gaps: [Gap],
  areas: [F64],
  total: F64,
  leeway: F64,
  zoning: Zoning? = none,
) -> List<F64> {
  proved require are_all_gaps(boundary.spans, gaps)
  claim result.size == areas.size
  claim every i in 1..result.size { not (result[i] < result[i - 1]) }
  claim every i in 1..result.size {
    if areas[i] == areas[i - 1] { identical(result[i], result[i - 1]) }
  }

  // A cut that's in a gap is in the middle, unless it's where one with none or all of the area is.
  claim every level in result {
    is_centered(boundary.spans, level) or any i, area in areas {
      (area == 0.0 or area == total) and identical(result[i], level)
    }
  }

  table = Table.new(boundary, zoning, leeway)
  whole = table.whole(total)
  var levels = List.filled(areas.size, whole.low.level)
  table.search(whole, areas, edit levels)

  // It's the polygon's own corners that leave a sliver if they're missed, even on worthless ground.
  // So they outrank those of the valued ground, which may be just beside them.
  if zoning is some(zoned) {
    corners = Table { ..table, levels: zoned.corners, only_snaps: true }
    corners.search(corners.whole(total), areas, edit levels)
  }

  stretches = stretches_of(gaps, zoning)
  middles = stretches.map(stretch => Row { level: stretch.rest, area: stretch.value_before })

  // The ends are the whole polygon's, so worthless ground there goes to the nearest share.
  (first, last) = if zoning is none {
    (whole.low.level, whole.high.level)
  } else {
    boundary.extent()
  }

  (start, finish) = boundary.sweep.end_levels(first, last)
  rests = [Row { level: start, area: 0.0 }] + middles + [Row { level: finish, area: total }]
  for i, area in areas {
    // The cuts that are settled are in order, and each is centered or at an end.
    invariant every j in 1..i { not (levels[j] < levels[j - 1]) }
    invariant every j in 0..i {
      is_centered(boundary.spans, levels[j]) or any k in 0..=j {
        (areas[k] == 0.0 or areas[k] == total) and identical(levels[k], levels[j])
      }
    }

    rest = nearest(rests, area)
    if (rest.area - area).abs() <= table.snap { levels[i] = rest.level }

    // Rounding may leave a cut at a gap that its area was too far from.
    if zoning is some(zoned) and stretch_at(zoned.stretches, levels[i]) is some(stretch) {
      levels[i] = stretch.rest
    }

    if gap_at(gaps, levels[i]) is some(gap) { levels[i] = gap.middle() }

    // Rounding mustn't leave out a speck at either end, put cuts out of order, or give ground to a
    // share of nothing.
    if area == 0.0 { levels[i] = start }
    if area == total { levels[i] = finish }
    if i > 0 and (levels[i] < levels[i - 1] or area == areas[i - 1]) { levels[i] = levels[i - 1] }
  }

  levels
}

// Returns how low each area's level might be, given how much area rounding leaves in doubt.
pub fn earliest_levels(boundary: Boundary, areas: [F64], total: F64, zoning: Zoning?) -> List<F64> {
  claim result.size == areas.size

  var table = Table.new(boundary, zoning, F64.infinity())
  doubt = replace(edit table.snap, 0.0)
  var levels = List.filled(areas.size, 0.0)
  table.search(table.whole(total), areas.map(area => area - doubt), edit levels)
  levels
}

// With no zones, the stretches that have no value are just the roads.
pub fn stretches_of(gaps: [Gap], zoning: Zoning?) -> List<Stretch> {
  if zoning is some(zoned) { return zoned.stretches }
  roads_among(gaps).map(gap => {
    Stretch {
      from: gap.clear_from,
      to: gap.clear_to,
      rest: gap.middle(),
      value_before: gap.area_before,
    }
  })
}

pub fn stretch_at(stretches: [Stretch], level: F64) -> Stretch? {
  stretch = try stretches.get(stretches.partition_point(earlier => earlier.to < level))
  if stretch.from <= level { stretch } else { none }
}

pub fn Gap.new(low: F64, high: F64, area_before: F64) -> Gap {
  Gap { low, high, area_before, clear_from: low, clear_to: high }
}

pub fn Gap.middle(self) -> F64 { (@low + @high) / 2.0 }
pub fn Gap.width(self) -> F64 { @high - @low }
pub fn Gap.slack(self) -> F64 { (@low - @clear_from) + (@clear_to - @high) }

// Where plots just meet, rounding may open a gap that nobody drew.
pub fn Gap.is_road(self) -> Bool { @width() > @slack() }
pub fn roads_among(gaps: [Gap]) -> List<Gap> { gaps.filter(gap => gap.is_road()) }

// One span ends at `low` and another begins at `high`, and none reaches in between.
pub spec fn is_gap(spans: [Span], low: F64, high: F64) -> Bool {
  low < high
    and any span in spans { span.high() == low }
    and any span in spans { span.low() == high }
    and every span in spans { span.high() <= low or high <= span.low() }
}

// If the level is in a gap or on its edge, it's the middle of a gap.
pub spec fn is_centered(spans: [Span], level: F64) -> Bool {
  is_in_gap = any a in spans {
    any b in spans {
      is_gap(spans, a.high(), b.low()) and a.high() <= level <= b.low()
    }
  }

  not is_in_gap or any low: F64 {
    any high: F64 {
      is_gap(spans, low, high) and identical(level, (low + high) / 2.0)
    }
  }
}

// These are just the gaps between the first corner and the last, in order.
pub spec fn are_all_gaps(spans: [Span], gaps: [Gap]) -> Bool {
  every gap in gaps { is_gap(spans, gap.low, gap.high) }
    and every i in 0..gaps.size {
      every j in 0..i { gaps[j].high <= gaps[i].low }
    }
    and every a in spans {
      every b in spans {
        if is_gap(spans, a.high(), b.low()) {
          any gap in gaps { gap.low == a.high() and gap.high == b.low() }
        }
      }
    }
}

pub fn find_gaps(boundary: Boundary) -> List<Gap> {
  spec spans = boundary.spans

  claim are_all_gaps(spans, result)

  areas = boundary.span_areas()
  var order = List.filled_by(boundary.spans.size, i => (boundary.spans[i].low(), i))
  order.sort_with((a, b) => a.0 < b.0)

  var gaps = List<Gap>(), area = ExactSum.new(), covered = order[0].0
  var clear_from = -F64.infinity()
  prove every k in 0..order.size {
    0 <= order[k].1 < spans.size and order[k].0 == spans[order[k].1].low()
  }

  prove every k in 0..order.size {
    every j in 0..k { order[j].0 <= order[k].0 }
  }

  for at, (low, i) in order {
    invariant if at == 0 {
      covered == order[0].0
    } else {
      any span in spans { span.high() == covered }
    }

    invariant every k in 0..at { spans[order[k].1].high() <= covered }
    invariant every gap in gaps { gap.high <= covered and is_gap(spans, gap.low, gap.high) }

    invariant every a in spans {
      every b in spans {
        if is_gap(spans, a.high(), b.low()) and a.high() < covered {
          any gap in gaps { gap.low == a.high() and gap.high == b.low() }
        }
      }
    }

    span = boundary.spans[i]
    if low > covered {
      gaps.push(Gap {
        low: covered,
        high: low,
        area_before: area.value(),
        clear_from,
        clear_to: F64.infinity(),
      })
    }

    for end in [span.from, span.to] {
      clear_from = max(clear_from, end.level - end.slack)
      if edit gaps.last() is some(gap) { gap.clear_to = min(gap.clear_to, end.level + end.slack) }
    }

    covered = max(covered, span.high())
    area.add(areas[i])
  }

  gaps
}

// Returns the gap that a cut at this level is in, to within rounding.
fn gap_at(gaps: [Gap], level: F64) -> Gap? {
  proved require every gap in gaps { gap.low < gap.high }
  proved require every i in 0..gaps.size {
    every j in 0..i { gaps[j].high <= gaps[i].low }
  }

  claim if result is some(found) {
    any gap in gaps { identical(gap, found) }
  }

  claim if result is none {
    every gap in gaps { not (gap.low <= level <= gap.high) }
  }

  next = gaps.partition_point(gap => gap.high < level)
  if gaps.get(next) is some(gap) and (level >= gap.low or level >= gap.clear_from) { return gap }
  if gaps.get(next - 1) is some(gap) and level <= gap.clear_to { return gap }
  none
}

// Returns the row whose area is nearest. The rows are in order.
fn nearest(rows: [Row], area: F64) -> Row {
  next = rows.partition_point(row => row.area < area)
  if next == 0 { return rows[0] }
  if next == rows.size or area - rows[next - 1].area <= rows[next].area - area {
    rows[next - 1]
  } else {
    rows[next]
  }
}

pub fn corner_levels(boundary: Boundary) -> List<F64> {
  var levels = boundary.spans.flat_map(span => [span.from.level, span.to.level])
  sort_floats(edit levels)
  levels.dedup()
  levels
}

// Returns the levels for cuts through corners, and those of the first corner and the last. Of
// corners that are on one ray to within their slack, only the surest gives a level. A cut at the
// level of one that's nearer the pivot could miss the others.
pub fn sure_levels(boundary: Boundary) -> List<F64> {
  if boundary.sweep.motion is :slide { return corner_levels(boundary) }

  var corners = boundary.spans.map(span => (span.from.level, span.from.slack))
  corners.sort_with((a, b) => a.0 < b.0)

  // The latest level has `least_slack`, and could go up to `limit` without missing a corner.
  (first, last) = boundary.extent()
  var levels: List<F64> = [first], least_slack = 0.0, limit = first
  for (level, slack) in corners {
    edit latest = levels[levels.size - 1]
    if slack < least_slack and level <= limit {
      (latest, least_slack) = (level, slack)
    } else if slack < least_slack or level - slack > latest {
      levels.push(level)
      (least_slack, limit) = (slack, F64.infinity())
    }

    limit = min(limit, level + slack)
  }

  levels.push(last)
  levels.dedup()
  levels
}

// Returns the level of the nearest corner if that's within `blur`, or else the level as it is.
pub fn at_corner(corners: [F64], level: F64, blur: F64) -> F64 {
  next = corners.partition_point(corner => corner < level)
  nearest = corners[max(next - 1, 0)..].first_items(2).min_by(corner => (corner - level).abs())
  if nearest is some(corner) and corner.is_near(level, blur) { corner } else { level }
}

fn Table.new(boundary: Boundary, zoning: Zoning?, leeway: F64) -> Table {
  if zoning is some(zoned) {
    return Table { boundary: zoned.valued, levels: zoned.levels, snap: min(zoned.doubt, leeway) }
  }

  sweep = boundary.sweep
  doubt = math.sum_of(boundary.spans, span => sweep.doubt_along(span.to.point - span.from.point))
  Table { boundary, levels: sure_levels(boundary), snap: min(doubt + boundary.drift(), leeway) }
}

fn Table.whole(self, total: F64) -> Section {
  last = @levels.size - 1
  low = Row { level: @levels[0], area: 0.0 }
  high = Row { level: @levels[last], area: total }
  spans = List.filled_by(@boundary.spans.size, i => i)
  Section { first: 0, last, low, high, spans, settled: 0.0 }
}

// Halves the section until each area is between two successive rows, and solves for it there.
fn Table.search(self, section: Section, areas: [F64], edit levels: [F64]) {
  claim terminates
  decreases section.last - section.first

  if section.last - section.first <= 1 {
    for i, area in areas { levels[i] = @level_within(section, area) else levels[i] }
    return
  }

  middle = (section.first + section.last) / 2
  row = Row { level: @levels[middle], area: @area_before(section, @levels[middle]) }
  before = areas.partition_point(area => area <= row.area)
  if before > 0 {
    spans = section.spans.filter(i => @boundary.spans[i].low() < row.level)
    lower = Section { ..section, last: middle, high: row, spans }
    @search(lower, areas[..before], edit levels[..before])
  }

  if before < areas.size {
    var spans = List<Int>(), settled = section.settled
    for i in section.spans {
      if @boundary.spans[i].high() > row.level {
        spans.push(i)
      } else {
        settled += @boundary.value_before(i, row.level)
      }
    }

    upper = Section { ..section, first: middle, low: row, spans, settled }
    @search(upper, areas[before..], edit levels[before..])
  }
}

fn Table.area_before(self, section: Section, level: F64) -> F64 {
  section.settled + math.sum_of(section.spans, i => @boundary.value_before(i, level))
}

fn Table.level_within(self, section: Section, area: F64) -> F64? {
  corner = nearest([section.low, section.high], area)
  if (corner.area - area).abs() <= @snap { return corner.level }
  if @only_snaps { return none }
  solve(section.low, section.high, area, level => @area_before(section, level))
}

// Returns the level between two rows whose area is nearest to `area`, by false position. An end
// that stays put has its miss halved (the Illinois rule), so both ends close in within about ten
// steps. The limit on steps only ends a search that's lost in rounding.
fn solve(low: Row, high: Row, area: F64, area_before: fn(F64) -> F64) -> F64 {
  var best = nearest([low, high], area), last_miss = 0.0
  var from = low.level, to = high.level, short = area - low.area, over = high.area - area
  for _ in 0..100 {
    if short <= 0.0 or over <= 0.0 or from.nextafter(to) == to { break }

    guess = from + (to - from) * (short / (short + over))
    level = min(max(guess, from.nextafter(to)), to.nextafter(from))
    found = area_before(level)
    miss = found - area
    if miss.abs() < (best.area - area).abs() { best = Row { level, area: found } }
    if miss.abs() <= area * F64.epsilon() { break }

    if miss < 0.0 {
      (from, short) = (level, -miss)
      if last_miss < 0.0 { over /= 2.0 }
    } else {
      (to, over) = (level, miss)
      if last_miss > 0.0 { short /= 2.0 }
    }

    last_miss = miss
  }

  best.level
}
