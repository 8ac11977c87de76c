// Input that's invalid, or valid by no more than a rounding error.

import math
import random { Rng }
import ../../areacut { Layout, Point, Polygon, Zone, divide, point }
import ../../core/faces { find_faces }
import ../../core/figures { box, solid }
import ../../core/shape { Ring }
import ../helpers/cover { find_flaw }
import ../helpers/fields { upward }
import ../helpers/random_inputs { any_layout, star }
import ../helpers/readings { all_pieces }
import ../model/clipping { area, covers, winding }
import ../model/mosaic { edges, map_rings, outline_tiles, random_tiles, straightened }

fn side_of(a: Point, b: Point, p: Point) -> F64 { (b - a).cross(p - a) }

// On a small grid, a polygon is valid if no edges cross, and all along each edge the ground is
// covered once on its inner side and not at all on its outer one. That ground has to be inside a
// part's outline, and in none of that part's holes.
fn is_valid(parts: [Polygon]) -> Bool {
  // Each part has to be valid by itself, or it could have a hole that lies in another.
  if parts.size > 1 and not parts.all(part => is_valid([part])) { return false }

  rings = parts.flat_map(part => {
    [wound(part.outline, 1.0)] + part.holes.map(hole => wound(hole, -1.0))
  })

  if rings.any(ring => area(ring) == 0.0) { return false }

  all = rings.flat_map(ring => edges(ring)).filter(((a, b)) => a != b)
  for (a, b) in all {
    for (c, d) in all {
      if side_of(a, b, c) * side_of(a, b, d) < 0.0 and side_of(c, d, a) * side_of(c, d, b) < 0.0 {
        return false
      }
    }

    for step in 0..12 {
      (p, aside) = (a.mix(b, (F64(step) + 0.5) / 12.0), (b - a).perpendicular() * 1e-6)
      if [p + aside, p - aside].map(q => rings.sum(ring => winding(ring, q))) != [1, 0] {
        return false
      }

      if not parts.any(part => covers(part, p + aside)) { return false }
    }
  }

  true
}

fn wound(ring: Ring, sign: F64) -> Ring {
  if area(ring) * sign < 0.0 { ring.reversed() } else { ring }
}

fn scribble(edit rng: Rng, corners: Int) -> Ring {
  List.filled_by(corners, _ => point(F64(rng.below(5)), F64(rng.below(5))))
}

fn check_verdict(parts: [Polygon], layout: Layout) {
  if is_valid(parts) {
    expect divide(parts, [1.0, 2.0], layout) succeeds
  } else {
    expect divide(parts, [1.0, 2.0], layout) fails :tangled(_)
      | :edges_overlap(_)
      | :too_few_corners(_)
  }
}

test "a scribble is divided if it's valid, and refused if it isn't" (seed: u32) {
  var rng = random.new(seed)
  square: Ring = [point(0.0, 0.0), point(4.0, 0.0), point(4.0, 4.0), point(0.0, 4.0)]
  outline = if rng.chance(0.5) { square } else { scribble(edit rng, 3 + rng.below(5)) }
  holes = List.filled_by(rng.below(3), _ => scribble(edit rng, 3 + rng.below(2)))
  polygon = Polygon { outline, holes }
  layout = Layout.fan(scribble(edit rng, 1)[0])
  check_verdict([polygon], layout)
}

test "scribbled parts are divided unless they overlap, share an edge or are invalid" (seed: u32) {
  var rng = random.new(seed)
  square: Ring = [point(-1.0, -1.0), point(5.0, -1.0), point(5.0, 5.0), point(-1.0, 5.0)]
  parts = List.filled_by(2 + rng.below(2), _ => {
    match rng.below(8) {
      0 => Polygon { outline: square, holes: [scribble(edit rng, 4)] }
      1 => Polygon { outline: scribble(edit rng, 3), holes: [scribble(edit rng, 3)] }
      else => Polygon { outline: scribble(edit rng, 3) }
    }
  })

  layout = any_layout(edit rng, scribble(edit rng, 1)[0], point(F64(rng.below(5) - 2), 1.0))
  check_verdict(parts, layout)
}

test "strokes through one point are divided if they only touch, and else refused" (seed: u32) {
  var rng = random.new(seed)
  (center, square) = (point(2.0, 2.0), box(-1.0, -1.0, 5.0, 5.0))
  ends = scribble(edit rng, 2 + rng.below(3))

  // Few such rings are valid, so each choice of the strokes that have a corner there is tried.
  for choice in 0..1 << ends.size {
    var strokes = List<Point>()
    for i, end in ends {
      strokes.push(end)
      if (choice >> i) & 1 == 1 { strokes.push(center) }
      strokes.push(center * 2.0 - end)
    }

    check_verdict([Polygon { outline: strokes }], :fan(center))
    check_verdict([Polygon { outline: square, holes: [strokes] }], :fan(center))
  }
}

// Returns the point that's so many sixteenths of the way around a square of side 4 about (0, 0).
fn on_square(sixteenths: Int) -> Point {
  var p = point(2.0, F64(sixteenths % 4 - 2))
  for _ in 0..sixteenths / 4 { p = p.perpendicular() }
  p
}

// Returns loops from (0, 0), side by side or one inside another, that meet nowhere else. Each winds
// the other way from the one around it.
fn petals(edit rng: Rng) -> List<Ring> {
  var loops = List<Ring>(), open = List<Int>()
  for at in 0..16 {
    if open.size < 4 and open.size < 15 - at and rng.chance(0.4) {
      open.push(at)
    } else if (open.size >= 16 - at or rng.chance(0.3)) and open.pop() is some(first) {
      rim = List.filled_by(at - first + 1, i => on_square(first + i) * F64(4 - open.size))
      loops.push([point(0.0, 0.0)] + if open.size % 2 == 0 { rim } else { rim.reversed() })
    }
  }

  loops
}

test "loops that meet at a corner are divided only if each is in its proper ring" (seed: u32) {
  var rng = random.new(seed)
  loops = petals(edit rng)
  for _ in 0..8 {
    var rings = List.filled(3, List<Point>())
    for petal in loops { rings[rng.below(3)].extend(petal) }
    rings.retain(ring => not ring.is_empty())
    outline = rings.pop() else return
    polygon = Polygon { outline, holes: rings }
    check_verdict([polygon], upward)

    (field, zones) = ([solid(box(-9.0, -9.0, 9.0, 9.0))], [Zone { polygon, rate: 2.0 }])
    if is_valid([polygon]) {
      expect divide(field, [1.0], upward, zones: zones) succeeds
    } else {
      expect divide(field, [1.0], upward, zones: zones) fails :bad_zone(0, _)
    }
  }
}

fn jittered(edit rng: Rng, p: Point, amount: F64) -> Point {
  p + point(F64(rng.below(7) - 3), F64(rng.below(7) - 3)) * amount
}

// Some weights are so small that their two cuts are within rounding of each other.
fn uneven_shares(edit rng: Rng) -> List<F64> {
  tiny = [0.0, 1e-300, 1e-17, 1e-15, 1e-14, 1e-13, 1e-11]
  var shares = List.filled_by(rng.below(6), _ => {
    if rng.chance(0.4) { tiny[rng.below(tiny.size)] } else { F64(1 + rng.below(3)) }
  })

  shares.insert(rng.below(shares.size + 1), 1.0)
  shares
}

test "cracks and needles as thin as rounding don't spoil the areas" (seed: u32) {
  var rng = random.new(seed)
  amount = [2e-16, 1e-15, 5e-15, 1e-13][rng.below(4)]
  tiles = random_tiles(edit rng)
  var parts = outline_tiles(tiles)
  if rng.chance(0.5) { parts = map_rings(parts, ring => straightened(ring)) }

  // Moving corners apart may tangle rings that touched, so only the moves that don't are kept.
  for _ in 0..20 {
    var moved = copy parts
    edit part = moved[rng.below(moved.size)]
    which = rng.below(part.holes.size + 1)
    edit ring = if which == 0 { part.outline } else { part.holes[which - 1] }
    at = rng.below(ring.size)
    ring[at] = jittered(edit rng, ring[at], amount)
    _ = find_faces(moved) catch :tangled(_) | :edges_overlap(_) { continue }
    parts = moved
  }

  pivot = jittered(edit rng, point(F64(rng.below(9)), F64(rng.below(9))) / 2.0, amount)
  direction = jittered(edit rng, point(1.0, F64(rng.below(3) - 1)), amount)
  layout =
    any_layout(edit rng, pivot, if rng.chance(0.5) { direction } else { direction.perpendicular() })
  pieces = all_pieces(divide(parts, uneven_shares(edit rng), layout, tolerance: 1e-12))

  all_rings = pieces.flat_map(piece => [piece.outline] + piece.holes)
  for x in 0..8 {
    for y in 0..8 {
      p = point(F64(x) + 0.3183, F64(y) + 0.5772) / 2.0
      expect all_rings.sum(ring => winding(ring, p)) == tiles.sum(tile => winding(tile, p))
    }
  }
}

test "a star of any size, on any map, divides into pieces that can be divided again" (seed: u32) {
  var rng = random.new(seed)
  (radius, center) = [
    (1e-90, point(0.0, 0.0)),
    (1e90, point(1e91, 0.0)),
    (100.0, point(500_000.0, 5_400_000.0)),  // Meters on a national grid.
    (0.001, point(174.7, -41.3)),            // Longitude and latitude.
  ][rng.below(4)]

  frame = Polygon { outline: star(edit rng, radius), holes: [star(edit rng, radius / 4.0)] }
  parts = map_rings([frame], ring => ring.map(corner => corner + center))
  corners = parts[0].outline
  (a, b) = edges(corners)[rng.below(corners.size)]
  anywhere = center + point(rng.normal(), rng.normal()) * radius * [1.0, 1000.0][rng.below(2)]
  pivot = [a, a.mix(b, rng.float()), center, anywhere][rng.below(4)]
  shares = List.filled_by(1 + rng.below(12), _ => rng.float() + 0.01)
  division = divide(parts, shares, any_layout(edit rng, pivot, b - a))
  for share in division.shares { expect find_faces(share.pieces).size == share.pieces.size }

  grain = 1e-14 * (center.max_abs_component() + pivot.max_abs_component() + radius)
  expect find_flaw(parts, all_pieces(division), grain) is none
}

fn wild_number(edit rng: Rng) -> F64 {
  F64(rng.below(7) - 3).ldexp([-1074, -600, -300, -53, 0, 0, 0, 30, 53, 330][rng.below(10)])
}

fn wild_point(edit rng: Rng) -> Point { point(wild_number(edit rng), wild_number(edit rng)) }

test "numbers of wildly different sizes give an answer or a problem, and no panic" (seed: u32) {
  var rng = random.new(seed)
  parts = List.filled_by(1 + rng.below(2), _ => {
    Polygon { outline: List.filled_by(3 + rng.below(3), _ => wild_point(edit rng)) }
  })

  layout = any_layout(edit rng, wild_point(edit rng), wild_point(edit rng))
  shares = uneven_shares(edit rng)
  division = divide(parts, shares, layout, tolerance: [1e-9, 1.0][rng.below(2)]) catch _ { return }
  expect division.cuts.all(
    cut => cut.origin.is_finite() and cut.direction.length().is_near(1.0, 1e-14)
  )
  expect all_pieces(division).all(piece => piece.outline.all(corner => corner.is_finite()))
}

fn wild_polygon(edit rng: Rng) -> Polygon {
  loop {
    polygon = solid(List.filled_by(3 + rng.below(3), _ => wild_point(edit rng)))
    _ = find_faces([polygon]) catch _ { continue }
    return polygon
  }
}

test "zones and rates of wildly different sizes give an answer or a problem too" (seed: u32) {
  var rng = random.new(seed)
  plot = if rng.chance(0.5) { wild_polygon(edit rng) } else { solid(box(-2.0, -2.0, 3.0, 3.0)) }
  zones = List.filled_by(1 + rng.below(5), _ => {
    Zone { polygon: wild_polygon(edit rng), rate: wild_number(edit rng).abs() }
  })

  layout = any_layout(edit rng, wild_point(edit rng), wild_point(edit rng))
  shares = uneven_shares(edit rng)
  division = divide(
    [plot],
    shares,
    layout,
    [1e-9, 1.0][rng.below(2)],
    zones,
  ) catch :out_of_precision | :no_value | :no_area | :bad_direction {
    return
  }

  expect division.cuts.all(cut => cut.origin.is_finite() and cut.direction.is_finite())
  expect division.shares.all(share => share.value() >= 0.0 and share.value().is_finite())
}

test "a wild step gives a problem, or ground within the tolerance to each share" (seed: u32) {
  var rng = random.new(seed)
  plot = if rng.chance(0.5) { wild_polygon(edit rng) } else { solid(box(-2.0, -2.0, 3.0, 3.0)) }
  zones = List.filled_by(rng.below(3), _ => {
    Zone { polygon: wild_polygon(edit rng), rate: wild_number(edit rng).abs() }
  })

  layout = any_layout(edit rng, wild_point(edit rng), wild_point(edit rng))
  shares = if rng.chance(0.5) { uneven_shares(edit rng) } else { [0.0, 1.0, 0.0, 2.0, 4.0, 0.0] }
  (step, tolerance) = (wild_number(edit rng).abs(), [1e-9, 0.1, 1.0][rng.below(3)])
  division = divide([plot], shares, layout, tolerance, zones, step) catch _ { return }
  allowed = tolerance * math.sum_of(division.shares, share => share.target) * (1.0 + 1e-14)
  expect division.cuts.all(cut => cut.origin.is_finite() and cut.direction.is_finite())
  for i, share in division.shares {
    expect share.pieces.is_empty() == (shares[i] == 0.0)
    expect share.value().is_near(share.target, allowed)
  }
}

// Both edges at the pivot have the same angle, but only the short one is within rounding of a cut.
test "a needle whose tip is the pivot may have just one side on a cut" {
  speck: Ring = [point(0.0, 3.0), point(1.1102230246251565e-16, 3.0), point(5e-324, F64.epsilon())]
  needle: Ring = [
    point(-2147483648.0, -2.0),
    point(-1.5e-323, -2.0),
    point(-F64.epsilon(), 0.0),
    point(9.818186930595453e-91, -1.5e-323),
    point(-3.0, 4.909093465297727e-91),
  ]

  parts = [Polygon { outline: speck }, Polygon { outline: needle }]
  layout = Layout.fan_from(point(-5e-324, 0.0), point(-3221225472.0, -9007199254740992.0))
  expect divide(parts, [1.0, 1e-15, 1.0, 1e-17], layout, tolerance: 1.0) succeeds
}
