// A polygon or a zone is accepted just when it has a well-defined inside.

import random { Rng }
import ../../areacut { Division, Layout, Point, Polygon, Zone, divide, point }
import ../../core/figures { box, ring, solid }
import ../../core/shape { Ring }
import ../helpers/fields { rightward, upward }
import ../helpers/random_inputs { any_layout }
import ../model/clipping { area, covers, winding }
import ../model/mosaic { edges }

fn halve(parts: [Polygon], zones: [Zone] = []) -> Division {
  divide(parts, [1.0, 1.0], rightward, zones: zones)
}

fn square_with_hole(numbers: [F64]) -> Polygon {
  Polygon { outline: box(0.0, 0.0, 100.0, 100.0), holes: [ring(numbers)] }
}

test "a bow-tie hole whose knot is on the outline is refused, in a part or in a zone" {
  polygon =
    square_with_hole([60.0, 30.0, 100.0, 50.0, 120.0, 60.0, 120.0, 40.0, 100.0, 50.0, 60.0, 70.0])
  expect halve([polygon]) fails :tangled(_)

  field = solid(box(0.0, 0.0, 300.0, 100.0))
  expect halve([field], [Zone { polygon, rate: 2.0 }]) fails :bad_zone(0, :tangled(_))
}

test "a hole may touch its outline, and another part may touch it there too" {
  parts = [
    square_with_hole([60.0, 30.0, 100.0, 50.0, 60.0, 70.0]),
    solid(ring([100.0, 50.0, 120.0, 60.0, 120.0, 40.0])),
  ]

  (count, x, area) = each((1, 46.0, 4600.0), (2, 47.0, 4700.0))
  division = halve(parts[..count])
  expect division.cuts[0].origin.x.is_near(x, 1e-9)
  expect division.shares.all(share => share.area().is_near(area, 1e-9))
}

test "a bow-tie hole in a later part is refused at its knot" {
  twisted =
    square_with_hole([60.0, 30.0, 100.0, 50.0, 120.0, 60.0, 120.0, 40.0, 100.0, 50.0, 60.0, 70.0])
  knot = point(100.0, 50.0)
  expect halve([solid(box(-200.0, 0.0, -100.0, 100.0)), twisted]) fails :tangled(knot)
}

fn side_of(a: Point, b: Point, p: Point) -> F64 { (b - a).cross(p - a) }

// On a small grid, a polygon is valid if no edges cross, and all along each edge the ground is
// covered once on its inner side and not at all on its outer one. That ground has to be inside a
// part's outline, and in none of that part's holes.
fn is_valid(parts: [Polygon]) -> Bool {
  // Each part has to be valid by itself, or it could have a hole that lies in another.
  if parts.size > 1 and not parts.all(part => is_valid([part])) { return false }

  rings = parts.flat_map(part => {
    [wound(part.outline, 1.0)] + part.holes.map(hole => wound(hole, -1.0))
  })

  if rings.any(ring => area(ring) == 0.0) { return false }

  all = rings.flat_map(ring => edges(ring)).filter(((a, b)) => a != b)
  for (a, b) in all {
    for (c, d) in all {
      if side_of(a, b, c) * side_of(a, b, d) < 0.0 and side_of(c, d, a) * side_of(c, d, b) < 0.0 {
        return false
      }
    }

    for step in 0..12 {
      (p, aside) = (a.mix(b, (F64(step) + 0.5) / 12.0), (b - a).perpendicular() * 1e-6)
      if [p + aside, p - aside].map(q => rings.sum(ring => winding(ring, q))) != [1, 0] {
        return false
      }

      if not parts.any(part => covers(part, p + aside)) { return false }
    }
  }

  true
}

fn wound(ring: Ring, sign: F64) -> Ring {
  if area(ring) * sign < 0.0 { ring.reversed() } else { ring }
}

fn scribble(edit rng: Rng, corners: Int) -> Ring {
  List.filled_by(corners, _ => point(F64(rng.below(5)), F64(rng.below(5))))
}

fn check_verdict(parts: [Polygon], layout: Layout) {
  if is_valid(parts) {
    expect divide(parts, [1.0, 2.0], layout) succeeds
  } else {
    expect divide(parts, [1.0, 2.0], layout) fails :tangled(_)
      | :edges_overlap(_)
      | :too_few_corners(_)
  }
}

test "a scribble is divided if it's valid, and refused if it isn't" (seed: u32) {
  var rng = random.new(seed)
  square: Ring = [point(0.0, 0.0), point(4.0, 0.0), point(4.0, 4.0), point(0.0, 4.0)]
  outline = if rng.chance(0.5) { square } else { scribble(edit rng, 3 + rng.below(5)) }
  holes = List.filled_by(rng.below(3), _ => scribble(edit rng, 3 + rng.below(2)))
  polygon = Polygon { outline, holes }
  layout = Layout.fan(scribble(edit rng, 1)[0])
  check_verdict([polygon], layout)
}

test "scribbled parts are divided unless they overlap, share an edge or are invalid" (seed: u32) {
  var rng = random.new(seed)
  square: Ring = [point(-1.0, -1.0), point(5.0, -1.0), point(5.0, 5.0), point(-1.0, 5.0)]
  parts = List.filled_by(2 + rng.below(2), _ => {
    match rng.below(8) {
      0 => Polygon { outline: square, holes: [scribble(edit rng, 4)] }
      1 => Polygon { outline: scribble(edit rng, 3), holes: [scribble(edit rng, 3)] }
      else => Polygon { outline: scribble(edit rng, 3) }
    }
  })

  layout = any_layout(edit rng, scribble(edit rng, 1)[0], point(F64(rng.below(5) - 2), 1.0))
  check_verdict(parts, layout)
}

test "strokes through one point are divided if they only touch, and else refused" (seed: u32) {
  var rng = random.new(seed)
  (center, square) = (point(2.0, 2.0), box(-1.0, -1.0, 5.0, 5.0))
  ends = scribble(edit rng, 2 + rng.below(3))

  // Few such rings are valid, so each choice of the strokes that have a corner there is tried.
  for choice in 0..1 << ends.size {
    var strokes = List<Point>()
    for i, end in ends {
      strokes.push(end)
      if (choice >> i) & 1 == 1 { strokes.push(center) }
      strokes.push(center * 2.0 - end)
    }

    check_verdict([Polygon { outline: strokes }], :fan(center))
    check_verdict([Polygon { outline: square, holes: [strokes] }], :fan(center))
  }
}

// Returns the point that's so many sixteenths of the way around a square of side 4 about (0, 0).
fn on_square(sixteenths: Int) -> Point {
  var p = point(2.0, F64(sixteenths % 4 - 2))
  for _ in 0..sixteenths / 4 { p = p.perpendicular() }
  p
}

// Returns loops from (0, 0), side by side or one inside another, that meet nowhere else. Each winds
// the other way from the one around it.
fn petals(edit rng: Rng) -> List<Ring> {
  var loops = List<Ring>(), open = List<Int>()
  for at in 0..16 {
    if open.size < 4 and open.size < 15 - at and rng.chance(0.4) {
      open.push(at)
    } else if (open.size >= 16 - at or rng.chance(0.3)) and open.pop() is some(first) {
      rim = List.filled_by(at - first + 1, i => on_square(first + i) * F64(4 - open.size))
      loops.push([point(0.0, 0.0)] + if open.size % 2 == 0 { rim } else { rim.reversed() })
    }
  }

  loops
}

test "loops that meet at a corner are divided only if each is in its proper ring" (seed: u32) {
  var rng = random.new(seed)
  loops = petals(edit rng)
  for _ in 0..8 {
    var rings = List.filled(3, List<Point>())
    for petal in loops { rings[rng.below(3)].extend(petal) }
    rings.retain(ring => not ring.is_empty())
    outline = rings.pop() else return
    polygon = Polygon { outline, holes: rings }
    check_verdict([polygon], upward)

    (field, zones) = ([solid(box(-9.0, -9.0, 9.0, 9.0))], [Zone { polygon, rate: 2.0 }])
    if is_valid([polygon]) {
      expect divide(field, [1.0], upward, zones: zones) succeeds
    } else {
      expect divide(field, [1.0], upward, zones: zones) fails :bad_zone(0, _)
    }
  }
}
