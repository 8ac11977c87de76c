// A cut that should go through a corner does, and leaves no speck there.

import math
import random { Rng }
import ../../areacut { Cut, Division, Layout, Point, Polygon, divide, point }
import ../../core/figures { box, ring, solid, zone }
import ../../core/shape { Ring, signed_area }
import ../helpers/charts { Chart, random_chart }
import ../helpers/fields { halves_off_by, plot, rightward, upward }
import ../helpers/random_inputs { any_fan, any_layout }
import ../helpers/readings { angles_from_start, piece_areas, piece_counts }
import ../model/clipping { clip }
import ../model/mosaic { edges }

fn Cut.distance_to(self, corner: Point) -> F64 { @direction.cross(corner - @origin).abs() }

test "a ray goes through a corner of worthless ground" {
  plots = [solid(box(0.0, 0.0, 50.0, 200.0)), solid(box(70.0, 0.0, 120.0, 200.0))]
  zones = [zone(box(70.0, 0.0, 80.0, 200.0), 0.0)]
  division = divide(plots, [29.0, 25.0], :fan(point(40.0, 200.0)), zones: zones)
  expect piece_areas(division, digits: 2) == [[9666.67], [10_000.0, 333.33]]
  expect division.shares[1].value().round_to(2) == 8333.33
  expect division.cuts[0].segments is [fence]
    and fence.from == point(40.0, 200.0)
    and (fence.to - point(50.0, 400.0 / 3.0)).length() < 1e-9
}

test "a cut goes through the corner of a long, narrow plot" {
  plots = [solid(box(0.0, 0.0, 800.0, 4.0)), solid(box(805.0, 0.0, 1605.0, 4.0))]
  fan = divide(plots, [101.0, 99.0], :fan(point(755.0, -4.0)))
  expect piece_areas(fan, digits: 2) == [[3200.0, 32.0], [3168.0]]
    and fan.cuts[0].segments.size == 1
}

test "a cut that misses a corner by more than rounding stays exact, whatever the tolerance" {
  plots = [solid(box(0.0, 0.0, 800.0, 4.0)), solid(box(805.0, 0.0, 1605.0, 4.0))]
  (miss, zones) = (each(-1e-6, 1e-6), [zone(box(1600.0, 0.0, 1605.0, 4.0), 1.0)])
  shares = [3232.0 + miss, 3168.0 - miss]
  division = divide(plots, shares, :fan(point(755.0, -4.0)), 0.1, zones[..each(0, 1)])
  expect division.shares[0].area().is_near(shares[0], 1e-8)
}

test "a ray goes through the corner of a long, narrow plot under a zone" {
  plots = [solid(box(0.0, 0.0, 800.0, 4.0)), solid(box(805.0, 0.0, 1605.0, 4.0))]
  zones = [zone(box(0.0, 0.0, 1605.0, 4.0), 2.0)]
  fan = divide(plots, [101.0, 99.0], :fan(point(755.0, -4.0)), zones: zones)
  expect fan.cuts[0].distance_to(point(805.0, 4.0)) < 1e-12
  expect piece_areas(fan, digits: 2) == [[3200.0, 32.0], [3168.0]]
    and fan.cuts[0].segments.size == 1
}

test "a fan's mark goes through a corner on a distant map, though the start is rounded" {
  plots = [
    ring([0.0, 0.0, 80.0, 60.0, 50.0, 100.0, -30.0, 40.0]),
    ring([88.0, 66.0, 168.0, 126.0, 161.4, 134.8, 81.4, 74.8]),
  ]

  shift = point(500_000.0, 5_400_000.0)
  parts = plots.map(corners => solid(corners.map(corner => corner + shift)))
  fan = divide(parts, [1100.5, 4999.5], :fan(point(500_079.2, 5_400_059.4)), 0.01, step: 5.0)
  cut = fan.cuts[0]
  expect angles_from_start(fan, digits: 2) == [135.0]
  expect cut.distance_to(parts[1].outline[3]) < 1e-12
  expect piece_areas(fan, digits: 2) == [[1100.0, 0.5], [4999.5]] and cut.segments.size == 1
}

test "a cut that's near a corner on a distant map is still exact, whatever the tolerance" {
  step = ring([0.0, 0.0, 2.0, 0.0, 2.0, 1.0, 1.0, 1.0, 1.0, 3.0, 0.0, 3.0])
  shift = point(5e6, 5e6) * each(-1.0, 1.0)
  plot = solid(step.map(corner => corner + shift))
  division = divide([plot], halves_off_by(1e-6), upward, tolerance: 0.1)
  expect division.shares.all(share => share.area().is_near(share.target, 1e-8))
}

test "a cut leaves no sliver at a corner that's a hairline from the middle of an easement" {
  island = solid(ring([130.0, 120.0, 150.0, 110.0, 150.0, 130.0]))
  easement = zone(box(100.0, 0.0, 160.0 + 1e-10, 200.0), 0.0)
  division = divide([plot(0.0, 300.0), island], [10.0, 14.0], rightward, zones: [easement])
  expect division.cuts[0].origin.x == 130.0 and piece_counts(division) == [1, 2]
}

// The rest divide plots with whole-number corners, by shares that are built from a cut through one.
// Such a cut passes through each other corner or well clear of it, so no piece is rightly a speck.

fn whole(edit rng: Rng, low: F64, high: F64) -> F64 {
  low + (rng.float() * (high - low + 1.0)).floor()
}

// The plots are in a row above the x axis. Each has one rate, but for a strip at its left.
data Estate {
  plots: List<Ring> = [],
  zones: List<(Ring, F64)> = [],
  valued: List<(Ring, F64)> = [],
}

fn random_estate(edit rng: Rng) -> Estate {
  (length, depth) = [(8.0, 8.0), (50.0, 200.0), (800.0, 4.0), (4.0, 800.0)][rng.below(4)]
  has_zones = rng.chance(0.6)
  reach = [0.0, 0.001, 1.0, 1000.0][rng.below(4)] * max(length, depth)
  var estate = Estate {}, left = 0.0
  for _ in 0..2 + rng.below(2) {
    (right, bottom) = (left + whole(edit rng, length / 2.0, length), whole(edit rng, 0.0, 1.0))
    top = bottom + whole(edit rng, depth / 2.0, depth)
    estate.plots.push(box(left, bottom, right, top))

    (split, rate) = (whole(edit rng, left + 1.0, right - 1.0), [0.0, 0.0, 0.5, 3.0][rng.below(4)])
    if has_zones {
      estate.zones.push((box(left, bottom - reach, split, top + reach), rate))
    }

    estate.valued.push((box(left, bottom, split, top), if has_zones { rate } else { 1.0 }))
    estate.valued.push((box(split, bottom, right, top), 1.0))
    left = right + whole(edit rng, 1.0, 20.0)
  }

  estate
}

fn Estate.value_left_of(self, origin: Point, direction: Point) -> F64 {
  math.sum_of(@valued, ((ring, rate)) => rate * signed_area(clip(ring, origin, direction)))
}

fn Estate.any_corner(self, edit rng: Rng) -> Point { @plots[rng.below(@plots.size)][rng.below(4)] }

// Rounding on a distant map may be more than the default tolerance.
fn Estate.divide(self, chart: Chart, shares: [F64], layout: Layout, step: F64? = none) -> Division {
  tolerance = if step is not none { 1.0 } else if chart.shift.x == 0.0 { 1e-9 } else { 1e-6 }
  zones = @zones.map(((ring, rate)) => chart.zone(ring, rate))
  divide(@plots.map(plot => chart.draw(plot)), shares, layout, tolerance, zones, step)
}

fn thickness(piece: Polygon) -> F64 {
  piece.area() / math.sum_of(edges(piece.outline), ((a, b)) => (b - a).length())
}

fn check_no_specks(division: Division, chart: Chart) {
  speck = 1e-6 * chart.spin.length()
  expect division.shares.all(share => share.pieces.all(piece => thickness(piece) > speck))
  expect division.cuts.all(cut => cut.segments.all(part => (part.to - part.from).length() > speck))
}

test "a cut that should go through a corner, or through two, leaves no speck" (seed: u32) {
  var rng = random.new(seed)
  (estate, chart) = (random_estate(edit rng), random_chart(edit rng))
  for _ in 0..10 {
    corner = estate.any_corner(edit rng)
    other = if rng.chance(0.5) {
      estate.any_corner(edit rng)
    } else {
      corner + point(whole(edit rng, -60.0, 60.0), whole(edit rng, -8.0, 0.0))
    }

    // A pivot is on the line through the two, and no higher than the x axis.
    if other.y >= corner.y { continue }
    direction = corner - other
    pivot =
      other - direction * (other.y / direction.y).ceil() - direction * [0.0, 0.0, 9.0][rng.below(3)]
    shares = [estate.value_left_of(corner, -direction), estate.value_left_of(corner, direction)]
    if shares.any(share => share < 1e-6) or pivot == corner { continue }

    start = -chart.spin.perpendicular()
    layout = any_layout(edit rng, chart.there(pivot), direction.rotate(chart.spin), start)
    check_no_specks(estate.divide(chart, shares, layout), chart)
  }
}

test "nor does a cut on a mark that goes through a corner" (seed: u32) {
  var rng = random.new(seed)
  (estate, chart) = (random_estate(edit rng), random_chart(edit rng))
  for _ in 0..10 {
    corner = estate.any_corner(edit rng)
    is_fan = rng.chance(0.5)
    direction = if is_fan {
      point(whole(edit rng, -1.0, 1.0), 1.0)
    } else {
      [point(0.0, 1.0), point(3.0, 4.0), point(-1.0, 0.0)][rng.below(3)]
    }

    pivot = corner - direction * (corner.y + whole(edit rng, 0.0, 2.0))
    shares = [estate.value_left_of(corner, -direction), estate.value_left_of(corner, direction)]
    if shares.any(share => share < 1e-6) or pivot == corner { continue }

    start = -chart.spin.perpendicular()
    (layout, step): (Layout, F64) = if not is_fan {
      (:parallel(direction.rotate(chart.spin)), 0.2 * chart.spin.length())
    } else if pivot.y == 0.0 {
      (any_fan(edit rng, chart.there(pivot), start), 0.5)
    } else {
      (:fan_from(chart.there(pivot), start), 0.5)
    }

    division = estate.divide(chart, shares, layout, step) catch :step_too_coarse(_) { continue }
    check_no_specks(division, chart)
  }
}

// Rounding leaves the near corner's angle in much more doubt than the far one's.
test "a ray through a corner beside the pivot goes through a far corner too" (seed: u32) {
  var rng = random.new(seed)
  (chart, far) = (random_chart(edit rng), whole(edit rng, 20.0, 400.0))

  // The ray touches a corner of the first plot and of the last, and halves the one between.
  plots: List<Ring> = [
    box(-300.0, 1.0, 1.0, 300.0),
    box(5.0, 5.0, 9.0, 9.0),
    box(far, far - 5.0, far + 9.0, far),
  ]

  layout = Layout.fan_from(chart.shift, chart.spin)
  check_no_specks(Estate { plots }.divide(chart, [45.0 + 8.0, 8.0 + 301.0 * 299.0], layout), chart)
}
