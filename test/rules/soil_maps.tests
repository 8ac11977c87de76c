// Divides under zones whose corners are on no grid, and values the pieces in a slow, plain way.

import math
import random { Rng }
import ../../areacut { Point, Polygon, Zone, divide, point }
import ../../core/faces { find_faces }
import ../../core/figures { box, solid, zone }
import ../helpers/charts { Chart }
import ../helpers/cover { find_flaw }
import ../helpers/random_inputs { any_layout, anywhere, island }
import ../helpers/readings { all_pieces }
import ../model/clipping { covers }
import ../model/mosaic { edges }

// Slices the plane at every corner and crossing, and looks up the middle of each trapezoid.
fn plain_value(pieces: [Polygon], zones: [Zone]) -> F64 {
  rings = (pieces + zones.map(each => each.polygon)).flat_map(part => [part.outline] + part.holes)
  all = rings.flat_map(ring => edges(ring))
  var slices = all.map(edge => edge.0.x), value = 0.0
  for i, (a, b) in all {
    for (c, d) in all[..i] {
      (from, to) = ((d - c).cross(a - c), (d - c).cross(b - c))
      if from * to < 0.0 and (b - a).cross(c - a) * (b - a).cross(d - a) < 0.0 {
        slices.push(a.mix(b, from / (from - to)).x)
      }
    }
  }

  slices.sort()
  for i in 1..slices.size {
    x = (slices[i - 1] + slices[i]) / 2.0
    crossed = all.filter(((a, b)) => (a.x <= x) != (b.x <= x))
    heights = crossed.map(((a, b)) => a.mix(b, (x - a.x) / (b.x - a.x)).y).sorted()
    for k in 1..heights.size {
      middle = point(x, (heights[k - 1] + heights[k]) / 2.0)
      if not pieces.any(piece => covers(piece, middle)) { continue }

      rate = zones.last_where(each => covers(each.polygon, middle))?.rate else 1.0
      value += rate * (slices[i] - slices[i - 1]) * (heights[k] - heights[k - 1])
    }
  }

  value
}

fn check_division(edit rng: Rng, parts: [Polygon], zones: [Zone], pivot: Point, direction: Point) {
  layout = any_layout(edit rng, pivot, direction)
  shares = List.filled_by(1 + rng.below(5), _ => F64(1 + rng.below(4)))
  (tolerance, total) = ([1e-11, 1e-9, 0.05][rng.below(3)], plain_value(parts, zones))
  division = divide(parts, shares, layout, tolerance, zones) catch :no_value {
    expect total < 1e-9
    return
  }

  expect find_flaw(parts, all_pieces(division), 1e-13) is none
  for i, share in division.shares {
    expect share.target.is_near(total * shares[i] / math.sum(shares), 1e-12)
    expect share.value().is_near(plain_value(share.pieces, zones), 1e-12)
    expect share.value().is_near(share.target, tolerance * total + 1e-12)
  }
}

fn any_rate(edit rng: Rng) -> F64 { [0.0, 0.0, 0.1, 1.0, 3.0, 10.0][rng.below(6)] }

test "each share of an island is worth what it says, under overlapping zones with holes" (
  seed: u32,
) {
  var rng = random.new(seed)
  parts = [island(edit rng, point(0.0, 0.0))]
  zones = List.filled_by(1 + rng.below(4), _ => {
    center = anywhere(edit rng)
    polygon = if rng.chance(0.1) { parts[0] } else { island(edit rng, center) }
    Zone { polygon, rate: any_rate(edit rng) }
  })

  (pivot, direction) = (anywhere(edit rng), anywhere(edit rng))
  check_division(edit rng, parts, zones, pivot, direction)
}

fn near_grid(edit rng: Rng, jitter: F64) -> Point {
  point(F64(rng.below(5)), F64(rng.below(5))) + anywhere(edit rng) * jitter
}

test "zones may all but share their corners and edges, or all but be vertical" (seed: u32) {
  var rng = random.new(seed)
  jitter = [0.0, 1e-300, 2e-16, 1e-15, 1e-14, 1e-13][rng.below(6)]
  var zones = List<Zone>()
  for _ in 0..1 + rng.below(16) {
    triangle = List.filled_by(3, _ => near_grid(edit rng, jitter))
    _ = find_faces([solid(triangle)]) catch _ { continue }
    zones.push(zone(triangle, any_rate(edit rng)))
  }

  pond: List<Point> = [point(1.0, 1.0), point(2.0, 1.0), point(2.0, 2.0)]
  parts = [Polygon { outline: box(0.0, 0.0, 3.0, 3.0), holes: [pond] }]
  (pivot, direction) = (near_grid(edit rng, 0.0), near_grid(edit rng, 0.0) - point(2.0, 5.0))
  check_division(edit rng, parts, zones, pivot, direction)
}

// The easement is in two parts, which are drawn along the field's sides and may reach far past one.
test "a cut finds the middle of an easement on a turned or distant map" (seed: u32) {
  var rng = random.new(seed)
  (scale, shift) = [
    (1.0, point(0.0, 0.0)),
    (1e-90, point(0.0, 0.0)),
    (1e90, point(1e93, 0.0)),
    (1.0, point(500_000.0, 5_400_000.0)),
    (1e-5, point(174.7, -41.3)),
  ][rng.below(5)]

  chart = Chart { spin: anywhere(edit rng).normalize_or_zero() * scale, shift }
  (joint, reach) = (101.0 + 58.0 * rng.float(), [100.0, 1e3, 1e5][rng.below(3)])
  field = chart.draw(box(0.0, 0.0, 300.0, 100.0))
  zones = [
    chart.zone(box(100.0, 0.0, joint, reach), 0.0),
    chart.zone(box(joint, 100.0 - reach, 160.0, 100.0), 0.0),
  ]

  division = divide([field], [10.0, 14.0], :parallel(-chart.spin.perpendicular()), zones: zones)
  expect (division.shares[0].area() / field.area()).is_near(13.0 / 30.0, 1e-9)
}
