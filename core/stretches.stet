// Finds the stretches over which a moving cut passes no value, and where a cut goes in each.

import ./area_table { Gap, Stretch, Zoning }
import ./shape { Point }
import ./sweep { Boundary, Span, Station, Sweep, strip_doubt }
import ./wide { Wide }
import ./worth { Worth }

// `gaps` are the polygon's empty ones, in order.
pub fn find_zoning(worth: Worth, sweep: Sweep, gaps: [Gap]) -> Zoning {
  var stretches = find_stretches(worth, sweep, gaps)
  patches = worth.lay_out(sweep)
  values = values_before(worth, patches, stretches.map(stretch => stretch.rest))
  for i, edit stretch in stretches { stretch.value_before = values[i] }
  Zoning { patches, stretches, doubt: sweep.doubt_along(worth.travel) }
}

// There's none before the first valued ground or after the last, and so none across a fan's start.
fn find_stretches(worth: Worth, sweep: Sweep, gaps: [Gap]) -> List<Stretch> {
  patches = worth.lay_out_without_hairlines(sweep)
  var stretches = List<Stretch>(), covered: Station? = none, clear_from = -F64.infinity()
  for i in far_sides(patches, worth.hairline) {
    Span { from, to } = patches.spans[i]
    if covered is some(last) and last.level < from.level {
      first_gap = gaps.partition_point(gap => gap.middle() < last.level)
      within = gaps[first_gap..gaps.partition_point(gap => gap.middle() <= from.level)]
      blur = blur_at(sweep, last, worth.hairline) + blur_at(sweep, from, worth.hairline)
      if from.level - last.level > blur or not within.is_empty() {
        rest = widest_road(within)?.middle() else ((last.level + from.level) / 2.0)
        stretches.push(Stretch { from: clear_from, to: F64.infinity(), rest, value_before: 0.0 })
      }
    }

    if edit stretches.last() is some(stretch) {
      stretch.to = min(stretch.to, from.level + from.slack)
    }

    clear_from = max(clear_from, to.level - to.slack)
    if not (covered is some(last) and last.level >= to.level) { covered = to }
  }

  stretches
}

// A cut passes value just where it crosses the far side of a patch. Returns those spans, by the
// level where they begin.
fn far_sides(patches: Boundary, hairline: Point) -> List<Int> {
  var sides = List<(F64, Int)>()
  for i, span in patches.spans {
    if span.from.level < span.to.level and not is_edge_on(patches.sweep, span, hairline) {
      sides.push((span.from.level, i))
    }
  }

  sides.sort_with((a, b) => a.0 < b.0)
  sides.map(side => side.1)
}

// A span that passes within a hairline of the pivot may fill half of a fan, with no ground to show.
fn is_edge_on(sweep: Sweep, span: Span, hairline: Point) -> Bool {
  edge = span.to.point - span.from.point
  miss = edge.cross(sweep.origin - span.from.point).abs()
  sweep.motion is :swing and miss <= strip_doubt(edge, hairline + sweep.grain)
}

// Returns how much a station's level may be changed by rounding, and by half of a hairline.
fn blur_at(sweep: Sweep, station: Station, hairline: Point) -> F64 {
  across = match sweep.motion {
    :slide => strip_doubt(sweep.direction, hairline)
    :swing => strip_doubt((station.point - sweep.origin) / station.along, hairline) / station.along
  }

  station.slack + across / 2.0
}

fn width(gap: Gap) -> F64 { gap.high - gap.low }
fn slack(gap: Gap) -> F64 { (gap.low - gap.clear_from) + (gap.clear_to - gap.high) }

// Where plots just meet, rounding may open a gap that nobody drew.
fn is_road(gap: Gap) -> Bool { width(gap) > slack(gap) }

// Returns the widest road, or the earlier if only rounding tells them apart.
fn widest_road(gaps: [Gap]) -> Gap? {
  claim (result is not none) == gaps.any(gap => is_road(gap))
  claim if result is some(road) {
    is_road(road) and any gap in gaps { identical(gap, road) }
  }

  roads = gaps.filter(gap => is_road(gap))
  widest = try roads.max_by(road => width(road))
  roads.first_where(road => width(widest) - width(road) <= slack(widest) + slack(road)) else widest
}

// Returns the value before each of the levels, which are in order.
fn values_before(worth: Worth, patches: Boundary, levels: [F64]) -> List<F64> {
  ends = levels + [F64.infinity()]
  var gains = List.filled(ends.size, Wide(0.0))
  for tracks in patches.tracks.chunks_by(track => track.face) {
    (first, end) = (tracks[0].first, tracks[tracks.size - 1].end)
    places = patches.spans[first..end].map(span => {
      (
        ends.partition_point(level => level <= span.low()),
        ends.partition_point(level => level <= span.high()),
      )
    })

    // A patch's own value isn't blurred by a far pivot's rounded angles.
    place = places[0].0
    if places.all(range => range == (place, place)) {
      gains[place] = gains[place].plus(Wide(worth.patches[tracks[0].face].value))
      continue
    }

    // This one is a hairline, or touches a fan's pivot or start.
    for i, (low, high) in places {
      var passed = 0.0
      for at in low..=high {
        value = patches.value_before(first + i, ends[at])
        gains[at] = gains[at].plus(Wide(value - replace(edit passed, value)))
      }
    }
  }

  for i in 1..levels.size { gains[i] = gains[i - 1].plus(gains[i]) }
  gains[..levels.size].map(sum => sum.high)
}
