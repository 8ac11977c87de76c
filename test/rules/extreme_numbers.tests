// Numbers of any size, and shapes as thin as rounding, give an answer or a problem, and no panic.

import math
import random { Rng }
import ../../areacut { Layout, Point, Polygon, Zone, divide, point }
import ../../core/faces { find_faces }
import ../../core/figures { box, ring, solid }
import ../../core/shape { Ring }
import ../helpers/fields { rightward, upward }
import ../helpers/random_inputs { any_layout }
import ../helpers/readings { all_pieces, piece_counts }
import ../model/clipping { winding }
import ../model/mosaic { map_rings, outline_tiles, random_tiles, straightened }

test "a chart's axes may have very different units" {
  day = solid(ring([1.7e12, 0.0, 1.7e12 + 8.64e7, 0.0, 1.7e12 + 8.64e7, 1e-3, 1.7e12, 2e-3]))
  expect piece_counts(divide([day], [1.0, 2.0, 3.0], each(upward, rightward))) == [1, 1, 1]
}

test "the largest polygon is divided, and one that's any larger is refused" {
  layout = each(upward, :fan(point(-1e100, 1e100)))
  widest = solid(box(-1e100, -1e100, 1e100, 1e100))
  expect piece_counts(divide([widest], [1.0, 2.0], layout)) == [1, 1]

  beyond = each(-1.0, 1.0) * F64(1e100).nextafter(F64.infinity())
  for plot in [box(0.0, 0.0, beyond, 1e100), box(0.0, 0.0, 1e100, beyond)] {
    expect divide([solid(plot)], [1.0, 2.0], layout) fails :bad_coordinate(_)
  }
}

test "the smallest polygon is divided, and one that's any smaller is refused" {
  expect piece_counts(divide([solid(box(0.0, 0.0, 1.0, 1e-200))], [1.0, 2.0], upward)) == [1, 1]
  expect divide([solid(box(0.0, 0.0, 1.0, 0.99e-200))], [1.0, 2.0], upward) fails :no_area
}

fn jittered(edit rng: Rng, p: Point, amount: F64) -> Point {
  p + point(F64(rng.below(7) - 3), F64(rng.below(7) - 3)) * amount
}

// Some weights are so small that their two cuts are within rounding of each other.
fn uneven_shares(edit rng: Rng) -> List<F64> {
  tiny = [0.0, 1e-300, 1e-17, 1e-15, 1e-14, 1e-13, 1e-11]
  var shares = List.filled_by(rng.below(6), _ => {
    if rng.chance(0.4) { tiny[rng.below(tiny.size)] } else { F64(1 + rng.below(3)) }
  })

  shares.insert(rng.below(shares.size + 1), 1.0)
  shares
}

test "cracks and needles as thin as rounding don't spoil the areas" (seed: u32) {
  var rng = random.new(seed)
  amount = [2e-16, 1e-15, 5e-15, 1e-13][rng.below(4)]
  tiles = random_tiles(edit rng)
  var parts = outline_tiles(tiles)
  if rng.chance(0.5) { parts = map_rings(parts, ring => straightened(ring)) }

  // Moving corners apart may tangle rings that touched, so only the moves that don't are kept.
  for _ in 0..20 {
    var moved = copy parts
    edit part = moved[rng.below(moved.size)]
    which = rng.below(part.holes.size + 1)
    edit ring = if which == 0 { part.outline } else { part.holes[which - 1] }
    at = rng.below(ring.size)
    ring[at] = jittered(edit rng, ring[at], amount)
    _ = find_faces(moved) catch :tangled(_) | :edges_overlap(_) { continue }
    parts = moved
  }

  pivot = jittered(edit rng, point(F64(rng.below(9)), F64(rng.below(9))) / 2.0, amount)
  direction = jittered(edit rng, point(1.0, F64(rng.below(3) - 1)), amount)
  layout =
    any_layout(edit rng, pivot, if rng.chance(0.5) { direction } else { direction.perpendicular() })
  pieces = all_pieces(divide(parts, uneven_shares(edit rng), layout, tolerance: 1e-12))

  all_rings = pieces.flat_map(piece => [piece.outline] + piece.holes)
  for x in 0..8 {
    for y in 0..8 {
      p = point(F64(x) + 0.3183, F64(y) + 0.5772) / 2.0
      expect all_rings.sum(ring => winding(ring, p)) == tiles.sum(tile => winding(tile, p))
    }
  }
}

fn wild_number(edit rng: Rng) -> F64 {
  F64(rng.below(7) - 3).ldexp([-1074, -600, -300, -53, 0, 0, 0, 30, 53, 330][rng.below(10)])
}

fn wild_point(edit rng: Rng) -> Point { point(wild_number(edit rng), wild_number(edit rng)) }

test "numbers of wildly different sizes give an answer or a problem, and no panic" (seed: u32) {
  var rng = random.new(seed)
  parts = List.filled_by(1 + rng.below(2), _ => {
    Polygon { outline: List.filled_by(3 + rng.below(3), _ => wild_point(edit rng)) }
  })

  layout = any_layout(edit rng, wild_point(edit rng), wild_point(edit rng))
  shares = uneven_shares(edit rng)
  division = divide(parts, shares, layout, tolerance: [1e-9, 1.0][rng.below(2)]) catch _ { return }
  expect division.cuts.all(
    cut => cut.origin.is_finite() and cut.direction.length().is_near(1.0, 1e-14)
  )
  expect all_pieces(division).all(piece => piece.outline.all(corner => corner.is_finite()))
}

fn wild_polygon(edit rng: Rng) -> Polygon {
  loop {
    polygon = solid(List.filled_by(3 + rng.below(3), _ => wild_point(edit rng)))
    _ = find_faces([polygon]) catch _ { continue }
    return polygon
  }
}

test "zones and rates of wildly different sizes give an answer or a problem too" (seed: u32) {
  var rng = random.new(seed)
  plot = if rng.chance(0.5) { wild_polygon(edit rng) } else { solid(box(-2.0, -2.0, 3.0, 3.0)) }
  zones = List.filled_by(1 + rng.below(5), _ => {
    Zone { polygon: wild_polygon(edit rng), rate: wild_number(edit rng).abs() }
  })

  layout = any_layout(edit rng, wild_point(edit rng), wild_point(edit rng))
  shares = uneven_shares(edit rng)
  division = divide(
    [plot],
    shares,
    layout,
    [1e-9, 1.0][rng.below(2)],
    zones,
  ) catch :out_of_precision | :no_value | :no_area | :bad_direction {
    return
  }

  expect division.cuts.all(cut => cut.origin.is_finite() and cut.direction.is_finite())
  expect division.shares.all(share => share.value() >= 0.0 and share.value().is_finite())
}

test "a wild step gives a problem, or ground within the tolerance to each share" (seed: u32) {
  var rng = random.new(seed)
  plot = if rng.chance(0.5) { wild_polygon(edit rng) } else { solid(box(-2.0, -2.0, 3.0, 3.0)) }
  zones = List.filled_by(rng.below(3), _ => {
    Zone { polygon: wild_polygon(edit rng), rate: wild_number(edit rng).abs() }
  })

  layout = any_layout(edit rng, wild_point(edit rng), wild_point(edit rng))
  shares = if rng.chance(0.5) { uneven_shares(edit rng) } else { [0.0, 1.0, 0.0, 2.0, 4.0, 0.0] }
  (step, tolerance) = (wild_number(edit rng).abs(), [1e-9, 0.1, 1.0][rng.below(3)])
  division = divide([plot], shares, layout, tolerance, zones, step) catch _ { return }
  allowed = tolerance * math.sum_of(division.shares, share => share.target) * (1.0 + 1e-14)
  expect division.cuts.all(cut => cut.origin.is_finite() and cut.direction.is_finite())
  for i, share in division.shares {
    expect share.pieces.is_empty() == (shares[i] == 0.0)
    expect share.value().is_near(share.target, allowed)
  }
}

// Both edges at the pivot have the same angle, but only the short one is within rounding of a cut.
test "a needle whose tip is the pivot may have just one side on a cut" {
  speck: Ring = [point(0.0, 3.0), point(1.1102230246251565e-16, 3.0), point(5e-324, F64.epsilon())]
  needle: Ring = [
    point(-2147483648.0, -2.0),
    point(-1.5e-323, -2.0),
    point(-F64.epsilon(), 0.0),
    point(9.818186930595453e-91, -1.5e-323),
    point(-3.0, 4.909093465297727e-91),
  ]

  parts = [Polygon { outline: speck }, Polygon { outline: needle }]
  layout = Layout.fan_from(point(-5e-324, 0.0), point(-3221225472.0, -9007199254740992.0))
  expect divide(parts, [1.0, 1e-15, 1.0, 1e-17], layout, tolerance: 1.0) succeeds
}
