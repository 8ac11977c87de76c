// Divides a field under one zone into many shares, with the map facing each way and the pivot in
// each kind of place. Every call has to be quick, and the slowest is printed.

import ../areacut { Layout, Point, Polygon, Zone, divide, point }

// A call takes a few tenths of a second, or minutes if its time grows as the square of the shares.
const limit = 10s
const shares = 20_000

data TooSlow { spin: Point, layout: Layout, ms: Int }

fn square(side: F64, spin: Point) -> Polygon {
  corners = [point(0.0, 0.0), point(side, 0.0), point(side, side), point(0.0, side)]
  Polygon { outline: corners.map(corner => corner.rotate(spin)) }
}

// These are on a corner, on an edge, inside, on the zone's corner, just outside and far outside.
const pivots = [
  point(0.0, 0.0),
  point(500.0, 0.0),
  point(500.0, 500.0),
  point(600.0, 600.0),
  point(-1e-11, -1e-11),
  point(500.0, -1e-11),
  point(-3000.0, 200.0),
]

fn main() {
  var slowest = 0ms
  for first in [point(1.0, 0.0), point(1.0, 1e-13), point(0.8, 0.6)] {
    for spin in [first, first.perpendicular(), -first, -first.perpendicular()] {
      (field, zones) = ([square(1000.0, spin)], [Zone { polygon: square(600.0, spin), rate: 2.0 }])
      fans = pivots.map(pivot => Layout.fan(pivot.rotate(spin)))
      for layout in fans + [Layout.parallel(spin)] {
        start = Clock.monotonic()
        _ = divide(field, List.filled(shares, 1.0), layout, zones: zones)
        took = Clock.monotonic() - start
        if took > limit { fail TooSlow { spin, layout, ms: took.ms() } }
        slowest = max(slowest, took)
      }
    }
  }

  Console.print("{shares} shares under a zone: {slowest.ms()} ms at most")
}
