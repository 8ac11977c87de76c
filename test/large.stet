// Divides large polygons, checks the pieces that come back, and prints how long each took.

import math { tau }
import random
import ../areacut { Layout, Point, Polygon, Zone, divide, point }
import ../tests/cover { find_flaw }

fn around(count: Int, radius: fn(Int, F64) -> F64) -> List<Point> {
  List.filled_by(count, i => {
    angle = F64(i) / F64(count) * tau
    point(angle.cos(), angle.sin()) * radius(i, angle)
  })
}

fn square(x: F64, y: F64, side: F64) -> List<Point> {
  [point(x, y), point(x + side, y), point(x + side, y + side), point(x, y + side)]
}

fn coast(corners: Int) -> Polygon {
  var rng = random.new(1)
  outline = around(corners, (_, angle) => {
    1000.0 + 200.0 * (7.0 * angle).sin() + 20.0 * (301.0 * angle).sin() + 0.1 * rng.float()
  })

  Polygon { outline }
}

// Any line through the middle crosses a good part of its edges.
fn urchin(corners: Int) -> Polygon {
  Polygon { outline: around(corners, (i, _) => if i % 2 == 0 { 1000.0 } else { 100.0 }) }
}

fn grid(side: Int) -> List<List<Point>> {
  List.filled_by(side * side, i => square(F64(i % side) + 0.25, F64(i / side) + 0.25, 0.5))
}

fn sieve(side: Int) -> Polygon {
  Polygon { outline: square(0.0, 0.0, F64(side)), holes: grid(side) }
}

// Each tooth has a hole near its tip.
fn comb(teeth: Int) -> Polygon {
  var outline: List<Point> = [point(0.0, 0.0), point(F64(teeth), 0.0)]
  for i in reverse 0..teeth {
    x = F64(i)
    outline.extend([point(x + 1.0, 1.0), point(x + 0.5, 1.0), point(x + 0.5, 9.0), point(x, 9.0)])
  }

  Polygon { outline, holes: List.filled_by(teeth, i => square(F64(i) + 0.1, 8.0, 0.3)) }
}

fn blob(center: Point, radius: F64, phase: F64) -> Polygon {
  outline = around(100, (_, angle) => radius * (1.0 + 0.1 * (3.0 * angle + phase).sin()))
  Polygon { outline: outline.map(corner => corner + center) }
}

// Returns 1,000 zones of 100 corners. They overlap their neighbors if the radius is over 35.
fn soil_map(radius: F64) -> List<Zone> {
  List.filled_by(1000, i => {
    center = point(F64(i % 32) - 15.5, F64(i / 32) - 15.0) * 78.0
    Zone { polygon: blob(center, radius, F64(i)), rate: F64(i % 7) }
  })
}

// Each zone lies inside all of those before it.
fn contour_map() -> List<Zone> {
  List.filled_by(1000, i => {
    Zone { polygon: blob(point(0.0, 0.0), F64(1100 - i), 0.0), rate: F64(i % 7) }
  })
}

data WrongPieces { found: Int, expected: Int }

fn run(
  name: Str,
  parts: [Polygon],
  count: Int,
  layout: Layout,
  expected: Int? = none,
  zones: [Zone] = [],
) {
  start = Clock.monotonic()
  division = divide(parts, List.filled(count, 1.0), layout, zones: zones)
  took = Clock.monotonic() - start
  found = division.shares.sum(share => share.pieces.size)
  Console.print("{name}: {count} shares in {found} pieces, {took.ms()} ms")
  if expected is some(pieces) and found != pieces { fail WrongPieces { found, expected: pieces } }

  pieces = division.shares.flat_map(share => share.pieces)
  if find_flaw(parts, pieces, 1e-10) is some(flaw) { fail flaw }
}

data OffCenter { cut: Int, y: F64 }

// Each row of islands is a share, and the middle of each channel is at a whole number.
fn run_channels(side: Int) {
  islands = grid(side).map(outline => Polygon { outline })
  division = divide(islands, List.filled(side, 1.0), :parallel(point(1.0, 0.0)))
  for i, cut in division.cuts {
    if cut.origin.y != F64(i + 1) { fail OffCenter { cut: i, y: cut.origin.y } }
  }
}

data OffRoad { cut: Int, x: F64 }

// Each plot is all but a share. The first cut's move is at the limit, so it may be taken back, and
// every other cut has to be in its road all the same.
fn run_roads(count: Int) {
  plots = List.filled_by(count, i => Polygon { outline: square(F64(i) + 0.25, 0.25, 0.5) })
  var shares = List.filled_by(count, i => if i % 2 == 0 { 1.09 } else { 0.91 })
  (shares[0], shares[1]) = (1.1, 0.9)
  division = divide(plots, shares, :parallel(point(0.0, -1.0)), 0.1 / F64(count))
  for i in 1..division.cuts.size {
    x = division.cuts[i].origin.x
    if x != F64(i + 1) { fail OffRoad { cut: i, x } }
  }
}

fn main() {
  (level, slanted) = (Layout.parallel(point(1.0, 0.0)), Layout.parallel(point(3.0, 1.0)))
  pie = Layout.fan(point(0.0, 0.0))

  run("coast of 1,000,000 corners, strips", [coast(1_000_000)], 1000, slanted)
  run("coast of 1,000,000 corners, fan", [coast(1_000_000)], 1000, pie, 1000)
  run("urchin of 1,000,000 corners, strips", [urchin(1_000_000)], 10, slanted)
  run("urchin of 1,000,000 corners, fan", [urchin(1_000_000)], 10, pie, 10)
  run("250,000 holes, strips", [sieve(500)], 100, level, 100)
  run("250,000 holes, fan", [sieve(500)], 100, pie)
  run("250,000 islands", grid(500).map(outline => Polygon { outline }), 100, level, 250_000)
  run_channels(500)
  run_roads(200_000)
  run("comb of 100,000 teeth with holes", [comb(100_000)], 2, level, 100_001)
  run("square, strips", [sieve(1)], 200_000, slanted)
  run("square, fan", [Polygon { outline: square(-1.0, -1.0, 3.0) }], 200_000, pie, 200_000)

  farm = [coast(100_000)]
  for (name, zones) in [
    ("small zones", soil_map(2.0)),
    ("soil map", soil_map(55.0)),
    ("deep overlaps", soil_map(800.0)),
    ("contours", contour_map()),
  ] {
    run("{name}, strips", farm, 1000, slanted, zones: zones)
    run("{name}, fan", farm, 1000, pie, 1000, zones)
  }

  run("soil map, distant fan", farm, 1000, :fan(point(2e6, 1e6)), zones: soil_map(55.0))
  run("one zone, strips", farm, 1000, level, zones: contour_map()[..1])
}
