// Divides large polygons with a step, checks the cuts and pieces, and prints how long each took.

import ../areacut { Division, Layout, Polygon, Zone, divide, point }
import ./helpers/at_scale { around, coast }
import ./helpers/cover { find_flaw }

data OffMark { cut: Int, steps: F64 }

const upward: Layout = :parallel(point(1.0, 0.0))
const pie: Layout = :fan_from(point(0.0, 0.0), point(1.0, 0.0))

fn run(name: Str, plot: Polygon, count: Int, layout: Layout, step: F64, zones: [Zone] = []) {
  start = Clock.monotonic()
  division = divide([plot], List.filled(count, 1.0), layout, 0.5 / F64(count), zones, step)
  Console.print("{name}: {count} shares, {(Clock.monotonic() - start).ms()} ms")

  bottom = plot.outline.map(corner => corner.y).min() else panic("it has corners")
  for i, cut in division.cuts {
    angle = cut.direction.y.atan2(cut.direction.x).to_degrees()
    steps = (if layout == pie { angle } else { cut.origin.y - bottom }) / step
    if not steps.is_near(steps.round(), 1e-6) { fail OffMark { cut: i, steps } }
  }

  pieces = division.shares.flat_map(share => share.pieces)
  if find_flaw([plot], pieces, 1e-10) is some(flaw) { fail flaw }
}

fn main() {
  run("coast of 1,000,000 corners, strips", coast(1_000_000), 1000, upward, 0.1)
  run("coast of 1,000,000 corners, fan", coast(1_000_000), 1000, pie, 0.01)
  run("coast of 20 corners, strips", coast(20), 200_000, upward, 0.001)
  run("coast of 20 corners, fan", coast(20), 200_000, pie, 0.0001)

  contours = List.filled_by(1000, i => {
    Zone { polygon: Polygon { outline: around(100, (_, _) => F64(1100 - i)) }, rate: F64(i % 7) }
  })

  run("1,000 zones, strips", coast(100_000), 1000, upward, 0.1, contours)
  run("1,000 zones, fan", coast(100_000), 1000, pie, 0.01, contours)
}
