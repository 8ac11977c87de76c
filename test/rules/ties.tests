// Puts cuts on the marks of a step, where it's known exactly which is nearest, on maps whose
// rounding is far from exact.

import random
import ../../areacut { Layout, Zone, divide }
import ../../core/figures { box, ring }
import ../helpers/charts { random_chart }

// A block of 100 by 100, and then a lane that's 200 long. Most of the rounding in the value before
// a cut comes from the block, and the lane magnifies it.
test "a cut halfway between two marks goes to the earlier, even in a lane" (seed: u32) {
  var rng = random.new(seed)
  chart = random_chart(edit rng)
  (width, rate) = ([50.0, 1.0, 0.1][rng.below(3)], [1.0, 1.0, 0.25, 8.0][rng.below(4)])
  plot =
    chart.draw(ring([0.0, 0.0, 300.0, 0.0, 300.0, width, 100.0, width, 100.0, 100.0, 0.0, 100.0]))
  soil = chart.zone(box(-10.0, -10.0, 100.0, 110.0), rate)
  zones: List<Zone> = if rate == 1.0 { [] } else { [soil] }

  (mark, past) = (F64(100 + 2 * rng.below(99)), [0.0, 0.99, 1.0, 1.0, 1.01][rng.below(5)])
  shares = [10_000.0 * rate + (mark + past - 100.0) * width, (300.0 - mark - past) * width]
  layout = Layout.parallel(-chart.spin.perpendicular())
  division = divide([plot], shares, layout, 0.1, zones, 2.0 * chart.spin.length())
  expect chart.back(division.cuts[0].origin).x
    .is_near(if past > 1.0 { mark + 2.0 } else { mark }, 1e-7)
}

test "a ray halfway between two marks goes to the earlier" (seed: u32) {
  var rng = random.new(seed)
  chart = random_chart(edit rng)
  (eighths, step) = [(1, 2.0), (1, 30.0), (2, 20.0), (3, 10.0), (5, 0.4), (7, 70.0)][rng.below(6)]
  square = chart.draw(box(-100.0, -100.0, 100.0, 100.0))
  shares = [F64(eighths), F64(8 - eighths)]
  division = divide([square], shares, :fan_from(chart.shift, chart.spin), 0.2, step: step)

  ray = division.cuts[0].direction
  degrees = chart.spin.cross(ray).atan2(chart.spin.dot(ray)).to_degrees().floor_mod(360.0)
  expect degrees.is_near(45.0 * F64(eighths) - step / 2.0, 1e-10)
}

test "a mark on the last edge is too coarse, and leaves no sliver for the last share" (seed: u32) {
  var rng = random.new(seed)
  chart = random_chart(edit rng)
  (field, count) = (chart.draw(box(0.0, 0.0, 300.0, 100.0)), F64(1 + rng.below(400)))
  (layout, step) = if rng.chance(0.5) {
    (Layout.parallel(-chart.spin.perpendicular()), 300.0 * chart.spin.length() / count)
  } else if rng.chance(0.5) {
    (Layout.fan_from(field.outline[0], chart.spin), 90.0 / count)
  } else {
    (Layout.fan_from(field.outline[0].mix(field.outline[2], 0.5), chart.spin), 360.0 / count)
  }

  expect divide([field], [9999.0, 1.0], layout, 1.0, step: step) fails :step_too_coarse(1)
}
