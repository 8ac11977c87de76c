// Ground has the rate of the last zone that covers it, and each share is worth what it reports.

import math
import random { Rng }
import ../../areacut { Point, Polygon, Zone, divide, point }
import ../../core/faces { find_faces }
import ../../core/figures { box, ring, solid, zone }
import ../helpers/cover { find_flaw }
import ../helpers/fields { divide_field, divide_square, plot, rightward, strip }
import ../helpers/random_inputs { any_layout, anywhere, island }
import ../helpers/readings {
  all_pieces, areas, first_cut_points_along, piece_counts, places, targets, values,
}
import ../model/clipping { covers }
import ../model/mosaic { edges }

test "richer ground makes a smaller share, and a zone doesn't split it" {
  division = divide_field([zone(box(-50.0, -50.0, 100.0, 150.0), 4.0)], [1.0, 1.0])
  expect places(division, digits: 9) == [75.0]
  expect targets(division, digits: 9) == [30_000.0, 30_000.0]
    and values(division, digits: 9) == targets(division, digits: 9)
  expect areas(division, digits: 9) == [7500.0, 22_500.0] and piece_counts(division) == [1, 1]
}

test "with no zones, or only one that misses the polygon, value is area" {
  zones = [strip(300.0, 400.0, 1e100)]
  division = divide_field(zones[..each(0, 1)], [1.0, 1.0])
  expect places(division, digits: 9) == [150.0]
    and values(division, digits: 9) == [15_000.0, 15_000.0]
}

test "a zone may have a slanted edge" {
  division = divide_field([zone(ring([0.0, 0.0, 300.0, 0.0, 300.0, 100.0]), 4.0)], [1.0, 4.0])
  expect places(division, digits: 9) == [100.0]
    and values(division, digits: 9) == [15_000.0, 60_000.0]
}

test "where zones overlap, the last one gives the rate" {
  zones = [strip(0.0, 200.0, 2.0), strip(100.0, 300.0, 5.0)]
  division = divide_field(zones, [1.0, 1.0])
  expect places(division, digits: 9) == [180.0]
    and values(division, digits: 9) == [60_000.0, 60_000.0]

  reversed = divide_field(zones.reversed(), [1.0, 1.0])
  expect places(reversed, digits: 9) == [210.0]
    and values(reversed, digits: 9) == [45_000.0, 45_000.0]
}

test "a zone covers neither a pond nor its own holes" {
  pond = box(20.0, 20.0, 80.0, 70.0)
  field = Polygon { ..plot(0.0, 300.0), holes: [pond] }
  soil = Polygon { ..plot(0.0, 100.0), holes: [box(10.0, 10.0, 90.0, 40.0)] }
  division = divide([field], [1.0, 1.0], rightward, zones: [Zone { polygon: soil, rate: 3.0 }])
  expect places(division, digits: 9) == [107.0]
    and values(division, digits: 9) == [19_300.0, 19_300.0]
  expect areas(division, digits: 9) == [7700.0, 19_300.0]
  expect division.shares[0].pieces is [piece]
    and piece.holes is [hole]
    and hole.size == 4
    and pond.all(corner => hole.has(corner))
}

test "a fan divides by value" {
  division = divide_square([zone(box(0.0, 0.0, 20.0, 20.0), 5.0)], [1.0, 1.0])
  expect first_cut_points_along(division, 2.0, 5.0)
  expect values(division, digits: 9) == [400.0, 400.0]
    and areas(division, digits: 9) == [80.0, 320.0]
}

test "a bad zone is refused by its place in the list" {
  good = strip(0.0, 100.0, 2.0)
  for rate in [-1.0, F64.nan()] {
    expect divide_field([good, strip(0.0, 50.0, rate)], [1.0, 1.0]) fails :bad_rate(1)
  }

  bow_tie = zone(ring([0.0, 0.0, 10.0, 10.0, 10.0, 0.0, 0.0, 10.0]), 1.0)
  expect divide_field([good, bow_tie], [1.0, 1.0]) fails :bad_zone(1, :tangled(_))
}

test "a polygon that's worth nothing is refused" {
  expect divide_field([strip(0.0, 300.0, 0.0)], [1.0, 1.0]) fails :no_value
}

test "a vein that's too thin to cut is refused, unless the tolerance lets one share have it" {
  vein = [strip(100.0, F64(100).nextafter(101.0), 1e30)]
  expect divide_field(vein, [1.0, 1.0], each(1e-9, 0.4)) fails :out_of_precision
  expect divide_field(vein, [1.0, 1.0], 0.6) succeeds
}

// The rest have zones whose corners are on no grid, and value the pieces in a slow, plain way.

// Slices the plane at every corner and crossing, and looks up the middle of each trapezoid.
fn plain_value(pieces: [Polygon], zones: [Zone]) -> F64 {
  rings = (pieces + zones.map(each => each.polygon)).flat_map(part => [part.outline] + part.holes)
  all = rings.flat_map(ring => edges(ring))
  var slices = all.map(edge => edge.0.x), value = 0.0
  for i, (a, b) in all {
    for (c, d) in all[..i] {
      (from, to) = ((d - c).cross(a - c), (d - c).cross(b - c))
      if from * to < 0.0 and (b - a).cross(c - a) * (b - a).cross(d - a) < 0.0 {
        slices.push(a.mix(b, from / (from - to)).x)
      }
    }
  }

  slices.sort()
  for i in 1..slices.size {
    x = (slices[i - 1] + slices[i]) / 2.0
    crossed = all.filter(((a, b)) => (a.x <= x) != (b.x <= x))
    heights = crossed.map(((a, b)) => a.mix(b, (x - a.x) / (b.x - a.x)).y).sorted()
    for k in 1..heights.size {
      middle = point(x, (heights[k - 1] + heights[k]) / 2.0)
      if not pieces.any(piece => covers(piece, middle)) { continue }

      rate = zones.last_where(each => covers(each.polygon, middle))?.rate else 1.0
      value += rate * (slices[i] - slices[i - 1]) * (heights[k] - heights[k - 1])
    }
  }

  value
}

fn check_division(edit rng: Rng, parts: [Polygon], zones: [Zone], pivot: Point, direction: Point) {
  layout = any_layout(edit rng, pivot, direction)
  shares = List.filled_by(1 + rng.below(5), _ => F64(1 + rng.below(4)))
  (tolerance, total) = ([1e-11, 1e-9, 0.05][rng.below(3)], plain_value(parts, zones))
  division = divide(parts, shares, layout, tolerance, zones) catch :no_value {
    expect total < 1e-9
    return
  }

  expect find_flaw(parts, all_pieces(division), 1e-13) is none
  for i, share in division.shares {
    expect share.target.is_near(total * shares[i] / math.sum(shares), 1e-12)
    expect share.value().is_near(plain_value(share.pieces, zones), 1e-12)
    expect share.value().is_near(share.target, tolerance * total + 1e-12)
  }
}

fn any_rate(edit rng: Rng) -> F64 { [0.0, 0.0, 0.1, 1.0, 3.0, 10.0][rng.below(6)] }

test "each share of an island is worth what it says, under overlapping zones with holes" (
  seed: u32,
) {
  var rng = random.new(seed)
  parts = [island(edit rng, point(0.0, 0.0))]
  zones = List.filled_by(1 + rng.below(4), _ => {
    center = anywhere(edit rng)
    polygon = if rng.chance(0.1) { parts[0] } else { island(edit rng, center) }
    Zone { polygon, rate: any_rate(edit rng) }
  })

  (pivot, direction) = (anywhere(edit rng), anywhere(edit rng))
  check_division(edit rng, parts, zones, pivot, direction)
}

fn near_grid(edit rng: Rng, jitter: F64) -> Point {
  point(F64(rng.below(5)), F64(rng.below(5))) + anywhere(edit rng) * jitter
}

test "zones may all but share their corners and edges, or all but be vertical" (seed: u32) {
  var rng = random.new(seed)
  jitter = [0.0, 1e-300, 2e-16, 1e-15, 1e-14, 1e-13][rng.below(6)]
  var zones = List<Zone>()
  for _ in 0..1 + rng.below(16) {
    triangle = List.filled_by(3, _ => near_grid(edit rng, jitter))
    _ = find_faces([solid(triangle)]) catch _ { continue }
    zones.push(zone(triangle, any_rate(edit rng)))
  }

  pond: List<Point> = [point(1.0, 1.0), point(2.0, 1.0), point(2.0, 2.0)]
  parts = [Polygon { outline: box(0.0, 0.0, 3.0, 3.0), holes: [pond] }]
  (pivot, direction) = (near_grid(edit rng, 0.0), near_grid(edit rng, 0.0) - point(2.0, 5.0))
  check_division(edit rng, parts, zones, pivot, direction)
}
