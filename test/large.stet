// Divides large polygons, checks the pieces that come back, and prints how long each took.

import ../areacut { Layout, Point, Polygon, divide, point }
import ./helpers/at_scale { around, coast, run }

fn square(x: F64, y: F64, side: F64) -> List<Point> {
  [point(x, y), point(x + side, y), point(x + side, y + side), point(x, y + side)]
}

// Any line through the middle crosses a good part of its edges.
fn urchin(corners: Int) -> Polygon {
  Polygon { outline: around(corners, (i, _) => if i % 2 == 0 { 1000.0 } else { 100.0 }) }
}

fn grid(side: Int) -> List<List<Point>> {
  List.filled_by(side * side, i => square(F64(i % side) + 0.25, F64(i / side) + 0.25, 0.5))
}

fn sieve(side: Int) -> Polygon {
  Polygon { outline: square(0.0, 0.0, F64(side)), holes: grid(side) }
}

// Each tooth has a hole near its tip.
fn comb(teeth: Int) -> Polygon {
  var outline: List<Point> = [point(0.0, 0.0), point(F64(teeth), 0.0)]
  for i in reverse 0..teeth {
    x = F64(i)
    outline.extend([point(x + 1.0, 1.0), point(x + 0.5, 1.0), point(x + 0.5, 9.0), point(x, 9.0)])
  }

  Polygon { outline, holes: List.filled_by(teeth, i => square(F64(i) + 0.1, 8.0, 0.3)) }
}

data OffCenter { cut: Int, y: F64 }

// Each row of islands is a share, and the middle of each channel is at a whole number.
fn run_channels(side: Int) {
  islands = grid(side).map(outline => Polygon { outline })
  division = divide(islands, List.filled(side, 1.0), :parallel(point(1.0, 0.0)))
  for i, cut in division.cuts {
    if cut.origin.y != F64(i + 1) { fail OffCenter { cut: i, y: cut.origin.y } }
  }
}

data OffRoad { cut: Int, x: F64 }

// Each plot is all but a share. The first cut's move is at the limit, so it may be taken back, and
// every other cut has to be in its road all the same.
fn run_roads(count: Int) {
  plots = List.filled_by(count, i => Polygon { outline: square(F64(i) + 0.25, 0.25, 0.5) })
  var shares = List.filled_by(count, i => if i % 2 == 0 { 1.09 } else { 0.91 })
  (shares[0], shares[1]) = (1.1, 0.9)
  division = divide(plots, shares, :parallel(point(0.0, -1.0)), 0.1 / F64(count))
  for i in 1..division.cuts.size {
    x = division.cuts[i].origin.x
    if x != F64(i + 1) { fail OffRoad { cut: i, x } }
  }
}

fn main() {
  (level, slanted) = (Layout.parallel(point(1.0, 0.0)), Layout.parallel(point(3.0, 1.0)))
  pie = Layout.fan(point(0.0, 0.0))

  run("coast of 1,000,000 corners, strips", [coast(1_000_000)], 1000, slanted)
  run("coast of 1,000,000 corners, fan", [coast(1_000_000)], 1000, pie, 1000)
  run("urchin of 1,000,000 corners, strips", [urchin(1_000_000)], 10, slanted)
  run("urchin of 1,000,000 corners, fan", [urchin(1_000_000)], 10, pie, 10)
  run("250,000 holes, strips", [sieve(500)], 100, level, 100)
  run("250,000 holes, fan", [sieve(500)], 100, pie)
  run("250,000 islands", grid(500).map(outline => Polygon { outline }), 100, level, 250_000)
  run_channels(500)
  run_roads(200_000)
  run("comb of 100,000 teeth with holes", [comb(100_000)], 2, level, 100_001)
  run("square, strips", [sieve(1)], 200_000, slanted)
  run("square, fan", [Polygon { outline: square(-1.0, -1.0, 3.0) }], 200_000, pie, 200_000)
}
