// Divides random mosaics, and checks each rule against the plain version.

import math { pi, tau }
import random { Rng }
import ../../areacut { Cut, Division, Layout, Point, Polygon, Share, Zone, divide, point }
import ../../core/faces { find_faces }
import ../../core/shape { Ring }
import ../helpers/charts { Chart, plain_chart }
import ../helpers/cover { distance_to_edge }
import ../helpers/random_inputs { any_fan }
import ../helpers/readings { all_pieces }
import ../model/clipping { area, count_pieces, strips, wedges, winding }
import ../model/mosaic {
  edges, map_rings, outline_tiles, random_tiles, straightened, tiles_between_roads,
}

// Returns weights that are often whole tiles, so that cuts fall on corners and in gaps.
fn random_shares(edit rng: Rng, tile_count: Int, most: Int) -> List<F64> {
  total = tile_count * [1, 1, 2, 7][rng.below(4)]
  marks = [0] + List.filled_by(rng.below(most), _ => rng.below(total + 1)).sorted() + [total]
  List.filled_by(marks.size - 1, i => F64(marks[i + 1] - marks[i]))
}

fn random_direction(edit rng: Rng) -> Point {
  direction = point(F64(rng.below(5) - 2), F64(rng.below(5) - 2))
  if direction == point(0.0, 0.0) { point(rng.normal(), rng.normal()) } else { direction }
}

fn random_pivot(edit rng: Rng, side: Int) -> Point {
  point(F64(rng.below(2 * side + 5) - 2), F64(rng.below(2 * side + 5) - 2)) / 2.0
}

data Soil { tiles: List<Ring>, rate: F64 }

// Tiles on a grid that has `side` squares each way, and how they're to be divided. Each of the
// `soils` lies over the ones before.
data Trial {
  side: Int,
  tiles: List<Ring>,
  shares: List<F64>,
  tolerance: F64,
  soils: List<Soil> = [],
}

fn small_trial(edit rng: Rng) -> Trial {
  tiles = random_tiles(edit rng)
  Trial { side: 4, shares: random_shares(edit rng, tiles.size, 5), tiles, tolerance: 1e-9 }
}

fn large_trial(edit rng: Rng) -> Trial {
  side = 2 + rng.below(11)
  tiles = tiles_between_roads(edit rng, side)
  shares = random_shares(edit rng, tiles.size, [4, 12, 40][rng.below(3)])
  Trial { side, tiles, shares, tolerance: [1e-11, 1e-6, 0.01, 0.1, 2.0][rng.below(5)] }
}

// Much of the ground is worthless, so that there are stretches with no value.
fn zoned_trial(edit rng: Rng) -> Trial {
  side = 2 + rng.below(6)
  tiles = tiles_between_roads(edit rng, side)
  tolerance = [1e-11, 1e-9, 1e-6, 0.01, 0.1, 2.0][rng.below(6)]
  loop {
    soils = List.filled_by(1 + rng.below(4), _ => {
      Soil {
        tiles: random_tiles(edit rng, side),
        rate: [0.0, 0.0, 0.0, 1.0, 2.0, 5.0][rng.below(6)],
      }
    })

    trial = Trial { side, tiles, shares: [], tolerance, soils }
    quarters =
      (4.0 * value_of(trial.valued_ground(), all => all)).to_int() else panic("it's finite")
    if quarters > 0 {
      return Trial { ..trial, shares: random_shares(edit rng, quarters, 12) }
    }
  }
}

// Returns the ground that has value, with no overlaps. A soil's diagonals may run the other way, so
// it's half of a tile that has one rate.
fn Trial.valued_ground(self) -> List<Soil> {
  if @soils.is_empty() { return [Soil { tiles: @tiles, rate: 1.0 }] }

  var ground = List<Soil>()
  for tile in @tiles {
    center = (tile[0] + tile[2]) / 2.0
    for i in 0..2 {
      inside = (tile[i] + tile[i + 1] + center) / 3.0
      top = @soils.last_where(soil => soil.tiles.any(other => winding(other, inside) == 1))
      half: Ring = [tile[i], tile[i + 1], center]
      ground.push(Soil { tiles: [half], rate: top?.rate else 1.0 })
    }
  }

  ground.filter(soil => soil.rate > 0.0)
}

fn share_values(ground: [Soil], split: fn(List<Ring>) -> List<List<Ring>>) -> List<F64> {
  by_soil = ground.map(soil => split(soil.tiles).map(cells => soil.rate * area_of(cells)))
  List.filled_by(by_soil[0].size, i => math.sum_of(by_soil, values => values[i]))
}

fn value_of(ground: [Soil], part: fn(List<Ring>) -> List<Ring>) -> F64 {
  math.sum_of(ground, soil => soil.rate * area_of(part(soil.tiles)))
}

fn Trial.targets(self, total: F64) -> List<F64> {
  @shares.map(share => total * share / math.sum(@shares))
}

fn draw_parts(chart: Chart, tiles: [Ring]) -> List<Polygon> {
  map_rings(outline_tiles(tiles), ring => {
    if chart == plain_chart { straightened(ring) } else { ring.map(corner => chart.there(corner)) }
  })
}

// Off the grid, a straightened zone misses the polygon's corners by a hairline. One with holes
// isn't straightened, since it could then cross them.
fn draw_zones(chart: Chart, soil: Soil) -> List<Zone> {
  polygons = outline_tiles(soil.tiles).map(polygon => {
    if polygon.holes.is_empty() {
      Polygon { outline: straightened(polygon.outline) }
    } else {
      polygon
    }
  })

  map_rings(polygons, ring => ring.map(corner => chart.there(corner)))
    .map(polygon => Zone { polygon, rate: soil.rate })
}

// `direction` and `pivot` are on the grid, and `layout` has them where the grid is placed.
data Setting { direction: Point, pivot: Point, chart: Chart, layout: Layout }

fn random_setting(edit rng: Rng, side: Int, is_fan: Bool) -> Setting {
  (direction, pivot) = (random_direction(edit rng), random_pivot(edit rng, side))

  // On any other chart, coordinates are rounded, so that corners only nearly line up.
  var chart = plain_chart
  if rng.chance(0.5) {
    spin = point(rng.normal(), rng.normal()).normalize_or_zero() * (0.5 + rng.float())
    chart = Chart { spin, shift: point(rng.normal(), rng.normal()) * 10.0 }
  }

  turned = direction.rotate(chart.spin)
  layout = if is_fan { any_fan(edit rng, chart.there(pivot), turned) } else { :parallel(turned) }
  Setting { direction, pivot, chart, layout }
}

fn check_random_division(edit rng: Rng, trial: Trial, is_fan: Bool) {
  Trial { side, tiles, shares, tolerance, soils } = trial
  setting = random_setting(edit rng, side, is_fan)
  Setting { direction, chart, layout, .. } = setting
  parts = draw_parts(chart, tiles)
  division =
    divide(parts, shares, layout, tolerance, soils.flat_map(soil => draw_zones(chart, soil)))
  expect division.shares.size == shares.size and division.cuts.size == shares.size - 1
  check_seams(division, parts)

  cuts = division.cuts.map(cut => chart.cut_back(cut))
  course = course_of(division, chart, direction)
  (positions, ranges) = (course.positions(cuts, shares), course.ranges(tiles))
  expect cuts.all(cut => course.has(cut))
  for position in positions { check_gap(ranges, position) }
  if division.start is some(start) { check_start(trial, setting, start, ranges) }

  ground = trial.valued_ground()
  total = value_of(ground, all => all)
  stops = check_moves(trial, total, plain_stretches(course, tiles, ground), positions)
  cells = course.split(tiles, positions)
  values = share_values(ground, all => course.split(all, positions))

  // These shares come in such steps that only a loose tolerance lets a cut miss its area.
  // A move may use all of it, and the plain version then adds rounding of its own.
  allowed = if tolerance > 1e-9 { tolerance * total + 1e-11 } else { 1e-10 }
  for i, share in division.shares {
    expect values[i].is_near(trial.targets(total)[i], allowed)
    expect values[i].is_near(stops[i + 1] - stops[i], 1e-10)
    expect share.pieces.is_empty() == (shares[i] == 0.0)
    check_share(share, chart, cells[i], values[i])
  }

  for cut in cuts { check_segments(trial, cut, is_fan) }
}

fn check_share(share: Share, chart: Chart, cells: [Ring], value: F64) {
  expect value.is_near(share.value() / chart.spin.length_squared(), 1e-10)
  check_pieces(map_rings(share.pieces, ring => ring.map(corner => chart.back(corner))), cells)
  expect share.is_disconnected() == (count_pieces(cells) > 1)
  expect share.pieces.all(piece => find_faces([piece]).size == 1)
}

fn cut_angles(start: Cut, cuts: [Cut], shares: [F64]) -> List<F64> {
  List.filled_by(cuts.size, i => {
    angle = angle_from(start, cuts[i].direction)
    if angle < 1e-9 and shares[..i + 1].any(share => share > 0.0) { tau } else { angle }
  })
}

// How cuts move over the grid: from a fan's start if there is one, or else beside `unit`. A cut's
// position is an angle or a distance.
data Course { start: Cut?, unit: Point }

// `direction` is that of parallel cuts on the grid.
fn course_of(division: Division, chart: Chart, direction: Point) -> Course {
  Course {
    start: division.start.map(ray => chart.cut_back(ray)),
    unit: direction.normalize_or_zero(),
  }
}

// Returns true if the cut is on this course, so that its position says all about where it is.
fn Course.has(self, cut: Cut) -> Bool {
  start = @start else return (cut.direction - @unit).length() < 1e-14
  cut.origin == start.origin
}

fn Course.positions(self, cuts: [Cut], shares: [F64]) -> List<F64> {
  start = @start else return cuts.map(cut => @unit.cross(cut.origin))
  cut_angles(start, cuts, shares)
}

fn Course.ranges(self, tiles: [Ring]) -> List<(F64, F64)> {
  start = @start else return level_ranges(tiles, @unit)
  angle_ranges(tiles, start)
}

fn Course.split(self, tiles: [Ring], positions: [F64]) -> List<List<Ring>> {
  if @start is some(start) {
    return wedges(tiles, start, positions.map(angle => min(angle, tau)))
  }

  origins = positions.map(level => @unit.perpendicular() * level)
  strips(tiles, @unit, origins.map(origin => Cut { origin, direction: @unit, segments: [] }))
}

// Counts along the marks for as long as the next is nearer.
fn plain_mark(first: F64, step: F64, position: F64) -> F64 {
  var mark = first
  while (mark + step - position).abs() < (mark - position).abs() - 1e-9 { mark += step }
  mark
}

// Works out where a step puts each cut from where it is without one, which the other tests check.
// The call has to give just those cuts and their shares, or fail for the right reason.
fn check_random_step(edit rng: Rng, trial: Trial, is_fan: Bool) {
  Trial { side, tiles, shares, tolerance, soils } = trial
  Setting { direction, chart, layout, .. } = random_setting(edit rng, side, is_fan)
  (parts, zones) = (draw_parts(chart, tiles), soils.flat_map(soil => draw_zones(chart, soil)))
  exact = divide(parts, shares, layout, tolerance, zones)
  course = course_of(exact, chart, direction)

  size = [1.0, 3.0, 5.0, 10.0, 15.0, 18.0, 30.0, 50.0, 60.0, 90.0][rng.below(10)]
  (step, spacing) = if is_fan {
    (size, size * pi / 180.0)
  } else {
    (size / 30.0 * chart.spin.length(), size / 30.0)
  }

  (ground, ranges) = (trial.valued_ground(), course.ranges(tiles))
  first = if is_fan { 0.0 } else { ranges.sorted()[0].0 }
  gaps = plain_stretches(course, tiles, ground)
  before = course.positions(exact.cuts.map(cut => chart.cut_back(cut)), shares)
  wanted = List.filled_by(before.size, i => {
    is_at_end = math.sum(shares[..i + 1]) == 0.0 or math.sum(shares[i + 1..]) == 0.0
    is_in_gap = gaps.any(gap => gap.middle.is_near(before[i], 1e-9))
    if is_at_end or is_in_gap { before[i] } else { plain_mark(first, spacing, before[i]) }
  })

  cells = course.split(tiles, wanted)
  is_bare = List.filled_by(shares.size, i => shares[i] > 0.0 and cells[i].is_empty())
  values = share_values(ground, all => course.split(all, wanted))
  total = value_of(ground, all => all)
  excess = List.filled_by(
    shares.size,
    i => (values[i] - trial.targets(total)[i]).abs() - tolerance * total,
  )

  division = divide(parts, shares, layout, tolerance, zones, step) catch problem {
    match problem {
      :step_too_coarse(i) => expect is_bare[i]
      :step_beyond_tolerance(i) => expect excess[i] > -1e-11 and not is_bare.has(true)
      else => fail problem
    }

    return
  }

  expect not is_bare.has(true) and excess.all(over => over < 1e-11)
  expect division.start == exact.start
  check_seams(division, parts)
  for i, share in division.shares {
    expect share.target == exact.shares[i].target
    check_share(share, chart, cells[i], values[i])
  }

  cuts = division.cuts.map(cut => chart.cut_back(cut))
  for i, position in course.positions(cuts, shares) {
    expect position.is_near(wanted[i], 1e-11) and position.is_near(before[i], spacing / 2.0 + 1e-11)
    check_segments(trial, cuts[i], is_fan)
  }
}

fn area_of(all: [Ring]) -> F64 { math.sum_of(all, ring => area(ring)) }

fn rings(piece: Polygon) -> List<Ring> { [piece.outline] + piece.holes }

// The pieces cover the same ground as the cells, once, and the largest comes first.
fn check_pieces(pieces: [Polygon], cells: [Ring]) {
  expect pieces.size == count_pieces(cells)
  expect pieces.all(
    piece => area(piece.outline) > 0.0 and piece.holes.all(hole => area(hole) < 0.0)
  )

  areas = pieces.map(piece => area_of(rings(piece)))
  for i in 1..areas.size { expect areas[i] < areas[i - 1] + 1e-10 }

  expect math.sum(areas).is_near(area_of(cells), 1e-10)
  for cell in cells {
    var middle = point(0.0, 0.0)
    for corner in cell { middle += corner / F64(cell.size) }
    depths = pieces.map(piece => rings(piece).sum(ring => winding(ring, middle)))
    expect depths.filter(depth => depth != 0) == [1]
  }
}

// Every corner is kept, and every edge of a piece is either exactly an edge of its neighbor or on
// the polygon's boundary.
fn check_seams(division: Division, parts: [Polygon]) {
  given = parts.flat_map(part => rings(part)).flat_map(ring => edges(ring))
  pieces = all_pieces(division)
  made = pieces.flat_map(piece => rings(piece)).flat_map(ring => edges(ring))
  expect given.all(((corner, _)) => made.any(edge => edge.0 == corner))
  for (from, to) in made {
    expect made.has((to, from)) or given.any(((a, b)) => {
      distance_to_edge(from, a, b) < 1e-12 and distance_to_edge(to, a, b) < 1e-12
    })
  }
}

// A point of a cut is on one of its segments just when there's a tile on both sides of it.
fn check_segments(trial: Trial, cut: Cut, is_ray: Bool) {
  check_segment_order(cut)
  half = F64(trial.side) / 2.0
  nearest = if is_ray {
    0.0
  } else {
    cut.direction.dot(point(half, half) - cut.origin) - 1.5 * half
  }

  for step in 0..5 * trial.side {
    p = cut.origin + cut.direction * (nearest + (F64(step) + 0.5) / pi)
    aside = cut.direction.perpendicular() * 1e-10
    is_inside = [p + aside, p - aside].all(q => trial.tiles.any(tile => winding(tile, q) == 1))
    expect cut.segments.any(part => distance_to_edge(p, part.from, part.to) < 1e-11) == is_inside
  }
}

// The segments lie on the cut, run its way, and follow one another without overlapping.
fn check_segment_order(cut: Cut) {
  ends = cut.segments.flat_map(part => [part.from - cut.origin, part.to - cut.origin])
  expect ends.all(end => cut.direction.cross(end).abs() < 1e-11)
  for i in 1..ends.size { expect cut.direction.dot(ends[i] - ends[i - 1]) > -1e-11 }
}

// Given the range of positions that each tile covers, a cut that's clear of them all and has tiles
// on both sides is halfway between the nearest two.
fn check_gap(ranges: [(F64, F64)], cut: F64) {
  before = ranges.filter(range => range.0 < cut - 1e-9).map(range => range.1).max() else return
  after = ranges.filter(range => range.1 > cut + 1e-9).map(range => range.0).min() else return
  if before < after { expect cut.is_near((before + after) / 2.0, 1e-9) }
}

data PlainGap { middle: F64, width: F64, value_before: F64 }

// There's no gap where tiles just meet, whatever rounding makes of it.
fn plain_gaps(ranges: [(F64, F64)], value_before: fn(F64) -> F64) -> List<PlainGap> {
  var ends = ranges.map(range => range.1).sorted()
  ends.dedup()
  ends.filter_map(end => {
    next = try ranges.filter(range => range.1 > end + 1e-9).map(range => range.0).min()
    if next < end + 1e-9 { return none }
    middle = (end + next) / 2.0
    PlainGap { middle, width: next - end, value_before: value_before(middle) }
  })
}

// A gap in the valued ground takes its middle from the first of its widest gaps in all the ground.
fn plain_stretches(course: Course, tiles: [Ring], ground: [Soil]) -> List<PlainGap> {
  roads = plain_gaps(course.ranges(tiles), _ => 0.0)
  stretches = plain_gaps(course.ranges(ground.flat_map(soil => soil.tiles)), position => {
    value_of(ground, all => course.split(all, [position])[0])
  })

  stretches.map(gap => {
    within = roads.filter(road => (road.middle - gap.middle).abs() < gap.width / 2.0)
    widest = within.first_where(road => within.all(other => other.width < road.width + 1e-9))
    PlainGap { ..gap, middle: widest?.middle else gap.middle }
  })
}

// Each cut is in the middle of the best gap that will do, and has moved only if there is one.
// Returns the value that should then be before each share, and the total.
fn check_moves(trial: Trial, total: F64, gaps: [PlainGap], cuts: [F64]) -> List<F64> {
  targets = trial.targets(total)
  var stops: List<F64> = [0.0]
  for i, cut in cuts {
    if targets[i] == 0.0 {
      if i > 0 { expect cut == cuts[i - 1] }
      stops.push(stops[i])
      continue
    }

    // A gap's room is how far inside both limits a move to it would be.
    wanted = math.sum(targets[..i + 1])
    after = targets[i + 1..].first_where(target => target > 0.0) else 0.0
    moves = gaps.map(gap => (gap.value_before - wanted).abs())
    rooms = List.filled_by(gaps.size, k => {
      miss = max((gaps[k].value_before - stops[i] - targets[i]).abs(), moves[k])
      min(trial.tolerance * total - miss, min(targets[i], after) / 3.0 - moves[k])
    })

    reached = gaps.find_where(gap => gap.middle.is_near(cut, 1e-9))
    if reached is some(chosen) { expect rooms[chosen] > -1e-11 }
    for k in 0..gaps.size {
      will_do = rooms[k] > 1e-11 or moves[k] < 1e-12
      if not will_do { continue }

      expect reached is some(chosen)
        and moves[chosen] - moves[k] < if k < chosen { -1e-11 } else { 1e-11 }
    }

    stops.push(reached.map(chosen => gaps[chosen].value_before) else wanted)
  }

  stops + [total]
}

fn level_ranges(tiles: [Ring], direction: Point) -> List<(F64, F64)> {
  levels = tiles.map(tile => tile.map(corner => direction.cross(corner)).sorted())
  levels.map(sorted => (sorted[0], sorted[2]))
}

fn angle_from(ray: Cut, direction: Point) -> F64 {
  angle = ray.direction.cross(direction).atan2(ray.direction.dot(direction))
  if angle < -1e-9 { angle + tau } else { max(angle, 0.0) }
}

// Each edge covers a range of angles. One that crosses the start is counted at both ends.
fn angle_ranges(tiles: [Ring], start: Cut) -> List<(F64, F64)> {
  var ranges = List<(F64, F64)>()
  for (from, to) in tiles.flat_map(tile => edges(tile)) {
    (a, b) = (from - start.origin, to - start.origin)
    if a.cross(b) < 1e-9 { continue }

    low = angle_from(start, a)
    high = low + a.cross(b).atan2(a.dot(b))
    ranges.push((low, high))
    if high > tau + 1e-9 { ranges.push((low - tau, high - tau)) }
  }

  ranges
}

// `start` is on the chart, as the call returned it.
fn check_start(trial: Trial, setting: Setting, start: Cut, ranges: [(F64, F64)]) {
  on_grid = setting.chart.cut_back(start)
  expect (on_grid.origin - setting.pivot).length() < 1e-12
  check_segments(trial, on_grid, is_ray: true)
  if setting.layout is :fan(_) { check_default_start(ranges, start.direction) }
}

// Going around from the start, the empty angle at the end is as wide as the one at the beginning,
// and no other is wider than those two together. If there's none, the start is the map's x axis.
fn check_default_start(ranges: [(F64, F64)], direction: Point) {
  sorted = ranges.sorted()
  var covered = sorted[0].1, widest_other = 0.0
  for (low, high) in sorted {
    widest_other = max(widest_other, low - covered)
    covered = max(covered, high)
  }

  (before, after) = (max(sorted[0].0, 0.0), max(tau - covered, 0.0))
  expect before.is_near(after, 1e-9) and before + after > widest_other - 1e-9
  if before < 1e-9 { expect direction == point(1.0, 0.0) }
}

test "parallel cuts agree with the plain version" (seed: u32) {
  var rng = random.new(seed)
  trial = small_trial(edit rng)
  check_random_division(edit rng, trial, false)
}

test "fans agree with the plain version" (seed: u32) {
  var rng = random.new(seed)
  trial = small_trial(edit rng)
  check_random_division(edit rng, trial, true)
}

test "parallel cuts agree on larger grids, with more shares and other tolerances" (seed: u32) {
  var rng = random.new(seed)
  trial = large_trial(edit rng)
  check_random_division(edit rng, trial, false)
}

test "fans agree on larger grids, with more shares and other tolerances" (seed: u32) {
  var rng = random.new(seed)
  trial = large_trial(edit rng)
  check_random_division(edit rng, trial, true)
}

test "parallel cuts agree on ground with zones" (seed: u32) {
  var rng = random.new(seed)
  trial = zoned_trial(edit rng)
  check_random_division(edit rng, trial, false)
}

test "fans agree on ground with zones" (seed: u32) {
  var rng = random.new(seed)
  trial = zoned_trial(edit rng)
  check_random_division(edit rng, trial, true)
}

test "a zone that crosses an edge just beside a corner leaves no sliver" {
  var rng = random.new(634631902)
  trial = zoned_trial(edit rng)
  check_random_division(edit rng, trial, false)
}

// Most steps would be refused if there were many shares, or the tolerance were tight.
fn loosened(edit rng: Rng, trial: Trial) -> Trial {
  shares = trial.shares.first_items(2 + rng.below(6))
  Trial {
    ..trial,
    shares: if math.sum(shares) > 0.0 { shares } else { trial.shares },
    tolerance: [trial.tolerance, 0.03, 0.1, 2.0][rng.below(4)],
  }
}

test "cuts go to the marks of a step as in the plain version" (seed: u32, is_fan: Bool) {
  var rng = random.new(seed)
  trial = if rng.chance(0.5) { small_trial(edit rng) } else { large_trial(edit rng) }
  loose = loosened(edit rng, trial)
  check_random_step(edit rng, loose, is_fan)
}

test "so do cuts on ground with zones" (seed: u32, is_fan: Bool) {
  var rng = random.new(seed)
  trial = zoned_trial(edit rng)
  loose = loosened(edit rng, trial)
  check_random_step(edit rng, loose, is_fan)
}
