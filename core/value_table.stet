// Finds the levels at which given values have built up.
//
// The table has a row for the level of each corner, with the value before it. Between two rows the
// cut crosses the same spans, so the value grows smoothly and is quick to solve for. A row costs as
// much as the spans that cross it, which for a spiky polygon is most of them. So only the rows that
// a binary search looks at are filled in.

import math
import ./sweep { Boundary }

pub data Row { level: F64, value: F64 }

// `levels` has the level of each row, in order, and `total` is the value before the last.
pub data Table { boundary: Frozen<Boundary>, levels: List<F64>, total: F64 }

// The rows from `first` to `last`, with the spans that reach in between them. `settled` is the
// value of the spans that end earlier.
type Section { first: Int, last: Int, low: Row, high: Row, spans: List<Int>, settled: F64 }

// Returns the level at which each of the values has built up. They have to be in order. One that's
// within `snap` of a row's value gets that row's level, so that its cut leaves no sliver there.
pub fn Table.levels_at(self, values: [F64], snap: F64 = 0.0) -> List<F64> {
  var levels = List.filled(values.size, 0.0)
  @search(@whole(), values, edit levels, (section, value) => @level_within(section, value, snap))
  levels
}

// Returns the row that's nearest to each of the values, which have to be in order.
pub fn Table.nearest_rows(self, values: [F64]) -> List<Row> {
  whole = @whole()
  var rows = List.filled(values.size, whole.low)
  @search(whole, values, edit rows, (section, value) => nearest([section.low, section.high], value))
  rows
}

// Returns the row whose value is nearest. The rows are in order.
pub fn nearest(rows: [Row], value: F64) -> Row {
  next = rows.partition_point(row => row.value < value)
  if next == 0 { return rows[0] }
  if next == rows.size or value - rows[next - 1].value <= rows[next].value - value {
    rows[next - 1]
  } else {
    rows[next]
  }
}

fn Table.whole(self) -> Section {
  last = @levels.size - 1
  low = Row { level: @levels[0], value: 0.0 }
  high = Row { level: @levels[last], value: @total }
  spans = List.filled_by(@boundary.spans.size, i => i)
  Section { first: 0, last, low, high, spans, settled: 0.0 }
}

// Halves the section until each value is between two successive rows, and answers for it there.
fn Table.search<T: Owned>(
  self,
  section: Section,
  values: [F64],
  edit answers: [T],
  answer: fn(Section, F64) -> T,
) {
  claim terminates
  decreases section.last - section.first

  if section.last - section.first <= 1 {
    for i, value in values { answers[i] = answer(section, value) }
    return
  }

  boundary = @boundary.value
  middle = (section.first + section.last) / 2
  row = Row { level: @levels[middle], value: @value_before(section, @levels[middle]) }
  before = values.partition_point(value => value <= row.value)
  if before > 0 {
    spans = section.spans.filter(i => boundary.spans[i].low() < row.level)
    lower = Section { ..section, last: middle, high: row, spans }
    @search(lower, values[..before], edit answers[..before], answer)
  }

  if before < values.size {
    var spans = List<Int>(), settled = section.settled
    for i in section.spans {
      if boundary.spans[i].high() > row.level {
        spans.push(i)
      } else {
        settled += boundary.value_before(i, row.level)
      }
    }

    upper = Section { ..section, first: middle, low: row, spans, settled }
    @search(upper, values[before..], edit answers[before..], answer)
  }
}

fn Table.value_before(self, section: Section, level: F64) -> F64 {
  boundary = @boundary.value
  section.settled + math.sum_of(section.spans, i => boundary.value_before(i, level))
}

fn Table.level_within(self, section: Section, value: F64, snap: F64) -> F64 {
  corner = nearest([section.low, section.high], value)
  if (corner.value - value).abs() <= snap { return corner.level }
  solve(section.low, section.high, value, level => @value_before(section, level))
}

// Returns the level between two rows whose value is nearest to `value`, by false position. An end
// that stays put has its miss halved (the Illinois rule), so both ends close in within about ten
// steps. The limit on steps only ends a search that's lost in rounding.
fn solve(low: Row, high: Row, value: F64, value_before: fn(F64) -> F64) -> F64 {
  var best = nearest([low, high], value), last_miss = 0.0
  var from = low.level, to = high.level, short = value - low.value, over = high.value - value
  for _ in 0..100 {
    if short <= 0.0 or over <= 0.0 or from.nextafter(to) == to { break }

    guess = from + (to - from) * (short / (short + over))
    level = min(max(guess, from.nextafter(to)), to.nextafter(from))
    found = value_before(level)
    miss = found - value
    if miss.abs() < (best.value - value).abs() { best = Row { level, value: found } }
    if miss.abs() <= value * F64.epsilon() { break }

    if miss < 0.0 {
      (from, short) = (level, -miss)
      if last_miss < 0.0 { over /= 2.0 }
    } else {
      (to, over) = (level, miss)
      if last_miss > 0.0 { short /= 2.0 }
    }

    last_miss = miss
  }

  best.level
}
