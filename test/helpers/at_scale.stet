// What the scripts in test/ share: a large shape, and a division that's timed and checked.

import math { tau }
import random
import ../../areacut { Layout, Point, Polygon, Zone, divide, point }
import ./cover { find_flaw }

pub fn around(count: Int, radius: fn(Int, F64) -> F64) -> List<Point> {
  List.filled_by(count, i => {
    angle = F64(i) / F64(count) * tau
    point(angle.cos(), angle.sin()) * radius(i, angle)
  })
}

pub fn coast(corners: Int) -> Polygon {
  var rng = random.new(1)
  outline = around(corners, (_, angle) => {
    1000.0 + 200.0 * (7.0 * angle).sin() + 20.0 * (301.0 * angle).sin() + 0.1 * rng.float()
  })

  Polygon { outline }
}

pub data WrongPieces { found: Int, expected: Int }

pub fn run(
  name: Str,
  parts: [Polygon],
  count: Int,
  layout: Layout,
  expected: Int? = none,
  zones: [Zone] = [],
) {
  start = Clock.monotonic()
  division = divide(parts, List.filled(count, 1.0), layout, zones: zones)
  took = Clock.monotonic() - start
  found = division.shares.sum(share => share.pieces.size)
  Console.print("{name}: {count} shares in {found} pieces, {took.ms()} ms")
  if expected is some(pieces) and found != pieces { fail WrongPieces { found, expected: pieces } }

  pieces = division.shares.flat_map(share => share.pieces)
  if find_flaw(parts, pieces, 1e-10) is some(flaw) { fail flaw }
}
