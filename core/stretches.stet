// Finds the stretches over which a moving cut passes no value, and where a cut goes in each.

import sorted/numbers { sort_floats }
import ./area_table { Gap, Stretch, Zoning, corner_levels, roads_among }
import ./problem { Problem }
import ./shape { Point, triangle_area }
import ./sweep { Boundary, Span, Station, Sweep, strip_doubt }
import ./wide { Wide }
import ./worth { Worth, lay_out_edges }

// The boundary and its gaps are the whole polygon's.
pub fn find_zoning(worth: Worth, boundary: Boundary, gaps: [Gap]) -> Zoning {
  valued = lay_out_edges(worth.edges, boundary.sweep)
  if valued.spans.is_empty() { fail Problem.out_of_precision }

  corners = corner_levels(boundary)
  var stretches = find_stretches(worth, boundary.sweep, corners, gaps)
  values = values_before(worth, valued, stretches)
  for i, edit stretch in stretches { stretch.value_before = values[i] }
  levels = row_levels(valued, corners)
  Zoning { valued, levels, stretches, doubt: worth.doubt(boundary.sweep.grain) }
}

// A zone that passes through one of the polygon's corners may cross its edges just beside it. A cut
// that snapped to a row there would leave a sliver, so the row is put at the corner.
fn row_levels(valued: Boundary, corners: [F64]) -> List<F64> {
  (first, last) = valued.extent()
  var levels: List<F64> = [first, last]
  for span in valued.spans {
    for end in [span.from, span.to] { levels.push(at_corner(corners, end.level, 64.0 * end.slack)) }
  }

  sort_floats(edit levels)
  levels.dedup()
  levels
}

// There's none before the first valued ground or after the last, and so none across a fan's start.
fn find_stretches(worth: Worth, sweep: Sweep, corners: [F64], gaps: [Gap]) -> List<Stretch> {
  valued = lay_out_edges(worth.edges_without_hairlines, sweep)
  var stretches = List<Stretch>(), covered: Station? = none, clear_from = -F64.infinity()
  for i in far_sides(valued, worth.hairline) {
    Span { from, to } = valued.spans[i]
    if covered is some(last) and last.level < from.level {
      first_gap = gaps.partition_point(gap => gap.middle() < last.level)
      within = gaps[first_gap..gaps.partition_point(gap => gap.middle() <= from.level)]
      blur = blur_at(sweep, last, worth.hairline) + blur_at(sweep, from, worth.hairline)
      road = widest_road(within)
      if road is not none or from.level - last.level > blur {
        middle = (last.level + from.level) / 2.0
        rest = road?.middle() else at_corner(corners, middle, blur / 2.0)
        stretches.push(Stretch { from: clear_from, to: F64.infinity(), rest, value_before: 0.0 })
      }
    }

    if edit stretches.last() is some(stretch) {
      stretch.to = min(stretch.to, from.level + from.slack)
    }

    clear_from = max(clear_from, to.level - to.slack)
    if not (covered is some(last) and last.level >= to.level) { covered = to }
  }

  stretches
}

// Returns the level of the nearest corner if that's within `blur`, or else the level as it is.
fn at_corner(corners: [F64], level: F64, blur: F64) -> F64 {
  next = corners.partition_point(corner => corner < level)
  nearest = corners[max(next - 1, 0)..].first_items(2).min_by(corner => (corner - level).abs())
  if nearest is some(corner) and corner.is_near(level, blur) { corner } else { level }
}

// A cut passes value just where it crosses the far side of valued ground. Returns those spans, by
// the level where they begin.
fn far_sides(valued: Boundary, hairline: Point) -> List<Int> {
  var sides = List<(F64, Int)>()
  for i, span in valued.spans {
    if span.from.level < span.to.level and not is_edge_on(valued.sweep, span, hairline) {
      sides.push((span.from.level, i))
    }
  }

  sides.sort_with((a, b) => a.0 < b.0)
  sides.map(side => side.1)
}

// A span that passes within a hairline of the pivot may fill half of a fan, with no ground to show.
fn is_edge_on(sweep: Sweep, span: Span, hairline: Point) -> Bool {
  edge = span.to.point - span.from.point
  miss = edge.cross(sweep.origin - span.from.point).abs()
  sweep.motion is :swing and miss <= strip_doubt(edge, hairline + sweep.grain)
}

// Returns how much a station's level may be changed by rounding, and by half of a hairline.
fn blur_at(sweep: Sweep, station: Station, hairline: Point) -> F64 {
  across = match sweep.motion {
    :slide => strip_doubt(sweep.direction, hairline)
    :swing => strip_doubt((station.point - sweep.origin) / station.along, hairline) / station.along
  }

  station.slack + across / 2.0
}

// Returns the widest road, or the earlier if only rounding tells them apart.
fn widest_road(gaps: [Gap]) -> Gap? {
  claim (result is not none) == gaps.any(gap => gap.is_road())
  claim if result is some(road) {
    road.is_road() and any gap in gaps { identical(gap, road) }
  }

  roads = roads_among(gaps)
  widest = try roads.max_by(road => road.width())
  roads.first_where(road => widest.width() - road.width() <= widest.slack() + road.slack())
    else widest
}

// Returns the value before each stretch. The spans before one close up, so it's the sum of their
// triangles with any apex, provided that the apex is on a fan's start if that splits them.
fn values_before(worth: Worth, valued: Boundary, stretches: [Stretch]) -> List<F64> {
  // A near pivot may be on the spans' path, and a far one would blur the triangles.
  sweep = valued.sweep
  (pivot, size) = (sweep.origin, worth.high - worth.low)
  is_near = pivot.max(worth.low - size).min(worth.high + size) == pivot
  first = valued.spans.min_by(span => span.from.level) else panic("there are spans")
  apex = if is_near { pivot } else { first.from.point }

  var sums = List.filled(stretches.size + 1, Wide(0.0))
  for i, span in valued.spans {
    is_rising = span.from.level <= span.to.level
    (from, to) = if is_rising { (span.from, span.to) } else { (span.to, span.from) }
    rate = if is_rising { valued.rates[i] } else { -valued.rates[i] }

    // A hairline's spans may cross a stretch. They're closed up along the cut there.
    var at = stretches.partition_point(stretch => stretch.rest < from.level), passed = 0.0
    while stretches.get(at) is some(stretch) and stretch.rest < to.level {
      (origin, direction) = sweep.line_at(stretch.rest)
      nearest = origin + direction * direction.dot(apex - origin)
      crossing = sweep.crossing(span, stretch.rest)
      area = triangle_area(apex, from.point, crossing) + triangle_area(apex, crossing, nearest)
      sums[at] = sums[at].plus(Wide(rate * (area - replace(edit passed, area))))
      at += 1
    }

    sums[at] = sums[at].plus(Wide(rate * (triangle_area(apex, from.point, to.point) - passed)))
  }

  for i in 1..stretches.size { sums[i] = sums[i - 1].plus(sums[i]) }
  sums[..stretches.size].map(sum => sum.high)
}
