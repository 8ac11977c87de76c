// Finds the gaps, where a moving cut crosses none of the polygon.

import math { ExactSum }
import ./sweep { Boundary, Span }

// A range of levels with none of the polygon in it. A cut that's just outside it, but from
// `clear_from` to `clear_to`, goes through the corners at its edge and so crosses no ground either.
pub data Gap { low: F64, high: F64, area_before: F64, clear_from: F64, clear_to: F64 }

pub fn Gap.new(low: F64, high: F64, area_before: F64) -> Gap {
  Gap { low, high, area_before, clear_from: low, clear_to: high }
}

pub fn Gap.middle(self) -> F64 { (@low + @high) / 2.0 }
pub fn Gap.width(self) -> F64 { @high - @low }
pub fn Gap.slack(self) -> F64 { (@low - @clear_from) + (@clear_to - @high) }

// Where plots just meet, rounding may open a gap that nobody drew.
pub fn Gap.is_road(self) -> Bool { @width() > @slack() }
pub fn roads_among(gaps: [Gap]) -> List<Gap> { gaps.filter(gap => gap.is_road()) }

// One span ends at `low` and another begins at `high`, and none reaches in between.
pub spec fn is_gap(spans: [Span], low: F64, high: F64) -> Bool {
  low < high
    and any span in spans { span.high() == low }
    and any span in spans { span.low() == high }
    and every span in spans { span.high() <= low or high <= span.low() }
}

// If the level is in a gap or on its edge, it's the middle of a gap.
pub spec fn is_centered(spans: [Span], level: F64) -> Bool {
  is_in_gap = any a in spans {
    any b in spans {
      is_gap(spans, a.high(), b.low()) and a.high() <= level <= b.low()
    }
  }

  not is_in_gap or any low: F64 {
    any high: F64 {
      is_gap(spans, low, high) and identical(level, (low + high) / 2.0)
    }
  }
}

// These are just the gaps between the first corner and the last, in order.
pub spec fn are_all_gaps(spans: [Span], gaps: [Gap]) -> Bool {
  every gap in gaps { is_gap(spans, gap.low, gap.high) }
    and every i in 0..gaps.size {
      every j in 0..i { gaps[j].high <= gaps[i].low }
    }
    and every a in spans {
      every b in spans {
        if is_gap(spans, a.high(), b.low()) {
          any gap in gaps { gap.low == a.high() and gap.high == b.low() }
        }
      }
    }
}

pub fn find_gaps(boundary: Boundary) -> List<Gap> {
  spec spans = boundary.spans

  claim are_all_gaps(spans, result)

  areas = boundary.span_areas()
  var order = List.filled_by(boundary.spans.size, i => (boundary.spans[i].low(), i))
  order.sort_with((a, b) => a.0 < b.0)

  var gaps = List<Gap>(), area = ExactSum.new(), covered = order[0].0
  var clear_from = -F64.infinity()
  prove every k in 0..order.size {
    0 <= order[k].1 < spans.size and order[k].0 == spans[order[k].1].low()
  }

  prove every k in 0..order.size {
    every j in 0..k { order[j].0 <= order[k].0 }
  }

  for at, (low, i) in order {
    invariant if at == 0 {
      covered == order[0].0
    } else {
      any span in spans { span.high() == covered }
    }

    invariant every k in 0..at { spans[order[k].1].high() <= covered }
    invariant every gap in gaps { gap.high <= covered and is_gap(spans, gap.low, gap.high) }

    invariant every a in spans {
      every b in spans {
        if is_gap(spans, a.high(), b.low()) and a.high() < covered {
          any gap in gaps { gap.low == a.high() and gap.high == b.low() }
        }
      }
    }

    span = boundary.spans[i]
    if low > covered {
      gaps.push(Gap {
        low: covered,
        high: low,
        area_before: area.value(),
        clear_from,
        clear_to: F64.infinity(),
      })
    }

    for end in [span.from, span.to] {
      clear_from = max(clear_from, end.level - end.slack)
      if edit gaps.last() is some(gap) { gap.clear_to = min(gap.clear_to, end.level + end.slack) }
    }

    covered = max(covered, span.high())
    area.add(areas[i])
  }

  gaps
}

// Returns the gap that a cut at this level is in, to within rounding.
pub fn gap_at(gaps: [Gap], level: F64) -> Gap? {
  proved require every gap in gaps { gap.low < gap.high }
  proved require every i in 0..gaps.size {
    every j in 0..i { gaps[j].high <= gaps[i].low }
  }

  claim if result is some(found) {
    any gap in gaps { identical(gap, found) }
  }

  claim if result is none {
    every gap in gaps { not (gap.low <= level <= gap.high) }
  }

  next = gaps.partition_point(gap => gap.high < level)
  if gaps.get(next) is some(gap) and (level >= gap.low or level >= gap.clear_from) { return gap }
  if gaps.get(next - 1) is some(gap) and level <= gap.clear_to { return gap }
  none
}
