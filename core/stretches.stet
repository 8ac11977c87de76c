// Finds the stretches over which a moving cut passes no value, and where a cut goes in each.

import ./corners { at_corner }
import ./gaps { Gap, roads_among }
import ./rounding { strip_doubt }
import ./shape { Point, triangle_area }
import ./solids { Solid }
import ./sweep { Boundary, Span, Station, Sweep }
import ./wide { Wide }
import ./worth { Worth, add_edge }

// A range of levels with no value in it, to within rounding, that's too wide for rounding to have
// opened. It draws cuts, and one that's in it goes to `rest`.
pub data Stretch { from: F64, to: F64, rest: F64, value_before: F64 }

pub fn stretch_at(stretches: [Stretch], level: F64) -> Stretch? {
  stretch = try stretches.get(stretches.partition_point(earlier => earlier.to < level))
  if stretch.from <= level { stretch } else { none }
}

// With no zones, the stretches that have no value are just the roads.
pub fn road_stretches(gaps: [Gap]) -> List<Stretch> {
  roads_among(gaps).map(gap => {
    Stretch {
      from: gap.clear_from,
      to: gap.clear_to,
      rest: gap.middle(),
      value_before: gap.area_before,
    }
  })
}

// `rows` has the levels of the valued ground's corners, hairlines included. `corners` and `gaps`
// are the whole polygon's.
pub fn worthless_stretches(
  worth: Worth,
  valued: Boundary,
  corners: [F64],
  rows: [F64],
  gaps: [Gap],
) -> List<Stretch> {
  var stretches = find_breaks(worth, valued.sweep).filter_map(((last, next)) => {
    first_gap = gaps.partition_point(gap => gap.middle() < last.level)
    road = widest_road(gaps[first_gap..gaps.partition_point(gap => gap.middle() <= next.level)])
    shores = last.width() + next.width()
    if road is none and widest_room(rows, last.level, next.level) <= shores { return none }

    rest = road?.middle() else at_corner(corners, (last.level + next.level) / 2.0, shores / 2.0)
    Stretch { from: last.clear, to: next.clear, rest, value_before: 0.0 }
  })

  values = values_before(worth, valued, stretches)
  for i, edit stretch in stretches { stretch.value_before = values[i] }
  stretches
}

// The level where some valued ground begins or ends. A cut at `clear` still goes through its
// corner, and one at `sure` is in the ground, whatever rounding and hairlines have done to it.
data Shore { level: F64, clear: F64, sure: F64 }

fn Shore.width(self) -> F64 { (@sure - @level).abs() }

fn Shore.merge(self, other: Shore, pick: fn(F64, F64) -> F64) -> Shore {
  Shore {
    level: pick(@level, other.level),
    clear: pick(@clear, other.clear),
    sure: pick(@sure, other.sure),
  }
}

// Returns where the ground before each break in the solids ends, and where that after it begins.
// There's none before the first solid or after the last, and so none across a fan's start.
fn find_breaks(worth: Worth, sweep: Sweep) -> List<(Shore, Shore)> {
  var sides = far_sides(worth, sweep)
  sides.sort_with((a, b) => a.0.level < b.0.level)
  for i in reverse 1..sides.size {
    sides[i - 1].0 = sides[i - 1].0.merge(sides[i].0, (a, b) => min(a, b))
  }

  var breaks = List<(Shore, Shore)>(), covered = sides.first()?.1 else return []
  for (from, to) in sides {
    if covered.level < from.level { breaks.push((covered, from)) }
    covered = covered.merge(to, (a, b) => max(a, b))
  }

  breaks
}

// Hairlines that lie side by side don't add up to a stretch. So what counts of a break is its
// widest part with no row in it.
fn widest_room(rows: [F64], from: F64, to: F64) -> F64 {
  var widest = 0.0, passed = from
  for row in rows[rows.partition_point(row => row <= from)..rows.partition_point(row => row < to)] {
    widest = max(widest, row - replace(edit passed, row))
  }

  max(widest, to - passed)
}

// A cut passes value just where it crosses the far side of a solid. Returns where each such side
// begins and ends.
fn far_sides(worth: Worth, sweep: Sweep) -> List<(Shore, Shore)> {
  var sides = List<(Shore, Shore)>(), edge = Boundary { sweep }
  for Solid { corners, play } in worth.solids {
    for i in 0..4 {
      edge.spans.clear()
      add_edge(edit edge, corners[i], corners[(i + 1) % 4])
      for span in edge.spans {
        if span.from.level >= span.to.level or is_edge_on(sweep, span, worth.hairline) { continue }

        from = shore_at(sweep, span.from, 1.0, play[i], worth.hairline)
        sides.push((from, shore_at(sweep, span.to, -1.0, play[(i + 1) % 4], worth.hairline)))
      }
    }
  }

  sides
}

// A span that passes within a hairline of the pivot may fill half of a fan, with no ground to show.
fn is_edge_on(sweep: Sweep, span: Span, hairline: Point) -> Bool {
  edge = span.to.point - span.from.point
  miss = edge.cross(sweep.origin - span.from.point).abs()
  sweep.motion is :swing and miss <= strip_doubt(edge, hairline + sweep.grain)
}

// `inward` is 1 if the ground is after the station, and -1 if it's before. The station's level may
// be changed by rounding, by a hairline, and by its corner's play.
fn shore_at(sweep: Sweep, station: Station, inward: F64, play: Point, hairline: Point) -> Shore {
  Station { point, level, along, slack } = station
  (direction, scale) = match sweep.motion {
    :slide => (sweep.direction, 1.0)
    :swing => ((point - sweep.origin) / along, along)
  }

  width = slack + (strip_doubt(direction, hairline) + direction.cross(play).abs()) / scale
  Shore { level, clear: level + inward * slack, sure: level + inward * width }
}

// Returns the widest road, or the earlier if only rounding tells them apart.
fn widest_road(gaps: [Gap]) -> Gap? {
  claim (result is not none) == gaps.any(gap => gap.is_road())
  claim if result is some(road) {
    road.is_road() and any gap in gaps { identical(gap, road) }
  }

  roads = roads_among(gaps)
  widest = try roads.max_by(road => road.width())
  roads.first_where(road => widest.width() - road.width() <= widest.slack() + road.slack())
    else widest
}

// Returns the value before each stretch. The spans before one close up, so it's the sum of their
// triangles with any apex, provided that the apex is on a fan's start if that splits them.
fn values_before(worth: Worth, valued: Boundary, stretches: [Stretch]) -> List<F64> {
  // A near pivot may be on the spans' path, and a far one would width the triangles.
  sweep = valued.sweep
  (pivot, size) = (sweep.origin, worth.high - worth.low)
  is_near = pivot.max(worth.low - size).min(worth.high + size) == pivot
  first = valued.spans.min_by(span => span.from.level) else panic("there are spans")
  apex = if is_near { pivot } else { first.from.point }

  var sums = List.filled(stretches.size + 1, Wide(0.0))
  for i, span in valued.spans {
    is_rising = span.from.level <= span.to.level
    (from, to) = if is_rising { (span.from, span.to) } else { (span.to, span.from) }
    rate = if is_rising { valued.rates[i] } else { -valued.rates[i] }

    // A hairline's spans may cross a stretch. They're closed up along the cut there.
    var at = stretches.partition_point(stretch => stretch.rest < from.level), passed = 0.0
    while stretches.get(at) is some(stretch) and stretch.rest < to.level {
      (origin, direction) = sweep.line_at(stretch.rest)
      nearest = origin + direction * direction.dot(apex - origin)
      crossing = sweep.crossing(span, stretch.rest)
      area = triangle_area(apex, from.point, crossing) + triangle_area(apex, crossing, nearest)
      sums[at] = sums[at].plus(Wide(rate * (area - replace(edit passed, area))))
      at += 1
    }

    sums[at] = sums[at].plus(Wide(rate * (triangle_area(apex, from.point, to.point) - passed)))
  }

  for i in 1..stretches.size { sums[i] = sums[i - 1].plus(sums[i]) }
  sums[..stretches.size].map(sum => sum.high)
}
