// With a step, each cut goes to the nearest mark, or the call fails and blames the step.

import random
import ../../areacut { Division, Layout, Point, Zone, divide, point }
import ../../core/figures { box, ring, solid }
import ../helpers/charts { random_chart }
import ../helpers/fields { plot, rightward, strip }
import ../helpers/readings { angles, angles_from_start, areas, piece_counts, places, values }

fn fence_field(shares: [F64], step: F64, tolerance: F64 = 0.01, zones: [Zone] = []) -> Division {
  divide([plot(0.0, 300.0)], shares, rightward, tolerance, zones, step)
}

fn fence_square(shares: [F64], step: F64, start: Point = point(1.0, 0.0)) -> Division {
  square = solid(box(-10.0, -10.0, 10.0, 10.0))
  divide([square], shares, :fan_from(point(0.0, 0.0), start), 0.01, step: step)
}

test "seven strips are fenced at whole meters, and keep their targets" {
  division = fence_field([1.0; 7], 1.0)
  expect division.cuts.map(cut => cut.origin.x) == [43.0, 86.0, 129.0, 171.0, 214.0, 257.0]
  for cut in division.cuts {
    expect cut.segments is [fence]
      and fence.from == point(cut.origin.x, 100.0)
      and fence.to == point(cut.origin.x, 0.0)
  }

  expect areas(division, digits: 9) == [4300.0, 4300.0, 4300.0, 4200.0, 4300.0, 4300.0, 4300.0]
  expect division.shares.all(share => share.target.is_near(30_000.0 / 7.0, 1e-11))
}

test "marks are counted from the first corner that a moving cut meets" {
  (y, place) = each((-5.0, 84.25), (1.0, 216.25))
  division = divide([plot(0.25, 300.25)], [2.0, 5.0], :parallel(point(0.0, y)), 0.01, step: 7.0)
  expect places(division, digits: 9) == [place] and areas(division, digits: 9) == [8400.0, 21_600.0]
}

test "a cut goes to the earlier of two marks, and stays on one" {
  expect places(fence_field([101.0, 199.0], 2.0), digits: 9) == [100.0]
  expect places(fence_field([101.0 + 1e-10, 199.0], 2.0), digits: 9) == [102.0]
  expect places(fence_field([1.0, 2.0], 2.0, tolerance: each(0.01, 1e-9)), digits: 9) == [100.0]
}

test "a step is at right angles to slanted cuts" {
  triangle = solid(ring([0.0, 0.0, 40.0, 0.0, 0.0, 30.0]))
  division = divide([triangle], [255.0, 745.0], :parallel(point(4.0, -3.0)), 0.01, step: 1.0)
  [cut] = division.cuts else panic("there are two shares")
  expect cut.direction.cross(cut.origin).is_near(12.0, 1e-13)
  expect cut.segments is [fence]
    and (fence.from - point(0.0, 15.0)).length() < 1e-13
    and (fence.to - point(20.0, 0.0)).length() < 1e-13

  expect areas(division, digits: 9) == [150.0, 450.0]
}

test "values follow a cut to its mark" {
  division = fence_field([1.0, 6.0], 1.0, zones: [strip(0.0, 100.0, 4.0)])
  expect places(division, digits: 9) == [21.0]
  expect values(division, digits: 9) == [8400.0, 51_600.0]
    and areas(division, digits: 9) == [2100.0, 27_900.0]
}

test "marks are counted from the first corner, even if the ground there is worthless" {
  expect places(fence_field([1.0, 1.0], 4.0, zones: [strip(0.0, 101.0, 0.0)]), digits: 9) == [200.0]
}

test "a fan's step is in degrees from its start, which doesn't move" {
  square = solid(box(-10.0, -10.0, 10.0, 10.0))
  pie = divide([square], [12.0, 88.0], :fan(point(0.0, 0.0)), 0.01, step: 5.0)
  expect angles(pie, digits: 9) == [45.0] and areas(pie, digits: 9) == [50.0, 350.0]

  turned = fence_square([252.0, 748.0], 30.0, point(1.0, 1.0))
  expect angles(turned, digits: 9) == [135.0] and areas(turned, digits: 9) == [100.0, 300.0]
  expect turned.start
    == divide([square], [1.0, 3.0], :fan_from(point(0.0, 0.0), point(1.0, 1.0))).start
}

test "a fan's marks don't begin again at the end of its turn" {
  square = [solid(box(-10.0, -10.0, 10.0, 10.0))]
  pie = Layout.fan(point(0.0, 0.0))
  expect angles(divide(square, [199.0, 1.0], pie, 0.1, step: 50.0), digits: 9) == [350.0]
  expect divide(square, [199.0, 1.0], pie, 1.0, step: each(100.0, 10.0)) fails :step_too_coarse(1)
}

test "cuts with only shares of 0 before or after them stay" {
  division = fence_field([0.0, 2.0, 0.0, 5.0, 0.0], 7.0)
  expect places(division, digits: 9) == [0.0, 84.0, 84.0, 300.0]
  expect piece_counts(division) == [0, 1, 0, 1, 0]
  expect areas(division, digits: 9) == [0.0, 8400.0, 0.0, 21_600.0, 0.0]

  // The start is in a gap, whose middle is 45 degrees on.
  dial = Layout.fan_from(point(150.0, 0.0), point(-1.0, -1.0))
  expect angles(
    divide([plot(0.0, 300.0)], [0.0, 1.0, 0.0], dial, step: each(7.0, 1e300)),
    digits: 9,
  ) == [270.0, 225.0]
}

test "a step has to be finite and above 0" {
  step = each(0.0, -1.0, F64.nan(), F64.infinity())
  expect fence_field([1.0, 1.0], step) fails :bad_step
  expect fence_field([1.0], step) fails :bad_step
}

test "a step may be as fine as any float" {
  step = each(1e-18, 1e-300, 5e-324)
  expect fence_field([1.0; 7], step, 1e-9) == divide([plot(0.0, 300.0)], [1.0; 7], rightward)
  expect angles(fence_square([1.0, 7.0], step), digits: 9) == [45.0]
}

test "a step that would take all of a share's ground is too coarse, whatever the tolerance" {
  tolerance = each(1e-9, 0.01, 1e9)
  expect fence_field([1.0, 299.0], 6.0, tolerance) fails :step_too_coarse(0)
  expect fence_field([149.0, 2.0, 149.0], 6.0, tolerance) fails :step_too_coarse(1)
  expect fence_field([299.0, 1.0], each(6.0, 7.0), tolerance) fails :step_too_coarse(1)
  expect fence_field([1.0, 1.0], F64.max_value(), tolerance) fails :step_too_coarse(0)
  expect fence_field([1.0, 1e-30, 1.0], 1.0, tolerance) fails :step_too_coarse(1)
}

test "a step that would leave a share only the width of a road is too coarse" {
  plots = [plot(0.0, 100.0), plot(110.0, 210.0)]
  expect divide(plots, [99.0, 2.0, 99.0], rightward, 0.02, step: 10.0) fails :step_too_coarse(1)
}

test "a step never takes a share beyond the tolerance" {
  expect fence_field([1.0; 7], 1.0, tolerance: 1e-9) fails :step_beyond_tolerance(0)

  // No cut moves more than 43 of the 30,000, but both of the fourth share's move inward.
  expect fence_field([1.0; 7], 1.0, tolerance: 85.0 / 30_000.0) fails :step_beyond_tolerance(3)
  expect fence_field([1.0; 7], 1.0, tolerance: 86.0 / 30_000.0) succeeds
}

test "the tolerance for a step is of value, and not of area" {
  expect fence_field([1.0, 1.0], 8.0, 0.02, [
    strip(0.0, 100.0, 100.0),
  ]) fails :step_beyond_tolerance(0)
}

test "a cut stays in the middle of a road or an easement, and the others go to marks" {
  shares = [each(100.0, 101.0), 50.0, 139.0]
  road = divide([plot(0.0, 100.0), plot(110.0, 300.0)], shares, rightward, 0.01, step: 4.0)
  expect places(road, digits: 9) == [105.0, 160.0] and road.cuts[0].segments == []

  easement = fence_field(shares, 4.0, zones: [strip(100.0, 110.0, 0.0)])
  expect places(easement, digits: 9) == [105.0, 160.0]
}

test "a cut stops on a mark in a gap that won't do" {
  // The road is a move of 1 away, which is more than a third of the small share.
  plots = [plot(0.0, 100.0), plot(102.0, 202.0)]
  division = divide(plots, [99.0, 2.5, 98.5], rightward, 0.01, step: 4.0)
  expect places(division, digits: 9) == [100.0, 104.0] and piece_counts(division) == [1, 1, 1]
}

fn complaint(shares: [F64], step: F64) -> Text {
  _ = fence_field(shares, step) catch e { return "{e}" }
  "none"
}

test "a problem blames the step" {
  expect complaint([1.0, 1.0], 0.0) == "the step isn't a finite number above 0"
  expect complaint([1.0, 299.0], 6.0) == "the step is too coarse to leave share 0 any ground"
  expect complaint([1.0, 1.0], 20.0)
    == "the step is too coarse to keep share 0 within the tolerance"
}

test "a step may leave a share only worthless ground" {
  division = fence_field([100.0, 2.0, 138.0], 5.0, zones: [strip(100.0, 160.0, 0.0)])
  expect places(division, digits: 9) == [130.0, 160.0]
  expect values(division, digits: 9) == [10_000.0, 0.0, 14_000.0]
  expect areas(division, digits: 9) == [13_000.0, 3000.0, 14_000.0]
}

// At 0.02 the first cut moves into the road, which leaves too little for the second cut's mark.
test "a looser tolerance can make a step fail" {
  (plots, shares) = ([plot(0.0, 100.0), plot(110.0, 210.0)], [96.1, 48.1, 55.8])
  expect places(divide(plots, shares, rightward, 0.01, step: 1.0), digits: 9) == [96.0, 154.0]
  expect divide(plots, shares, rightward, 0.02, step: 1.0) fails :step_beyond_tolerance(1)
  expect places(divide(plots, shares, rightward, 0.03, step: 1.0), digits: 9) == [105.0, 154.0]
}

test "with no start given, a fan's marks are counted from the middle of the empty angle" {
  (triangle, pivot) = (solid(ring([0.0, 0.0, 40.0, 0.0, 0.0, 30.0])), point(40.0, 0.0))
  fan = divide([triangle], [1.0, 1.0], :fan(pivot), 0.05, step: 1.0)
  cut = fan.cuts[0]
  expect angles_from_start(fan, digits: 2) == [178.0]
  expect cut.segments is [fence]
    and fence.from == pivot
    and (fence.to.x, fence.to.y.round_to(2)) == (0.0, 14.9)

  expect areas(fan, digits: 2) == [301.93, 298.07]
}

// In the rest it's known exactly which mark is nearest, though the map's coordinates are rounded.

// A block of 100 by 100, and then a lane that's 200 long. Most of the rounding in the value before
// a cut comes from the block, and the lane magnifies it.
test "a cut halfway between two marks goes to the earlier, even in a lane" (seed: u32) {
  var rng = random.new(seed)
  chart = random_chart(edit rng)
  (width, rate) = ([50.0, 1.0, 0.1][rng.below(3)], [1.0, 1.0, 0.25, 8.0][rng.below(4)])
  field =
    chart.draw(ring([0.0, 0.0, 300.0, 0.0, 300.0, width, 100.0, width, 100.0, 100.0, 0.0, 100.0]))
  soil = chart.zone(box(-10.0, -10.0, 100.0, 110.0), rate)
  zones: List<Zone> = if rate == 1.0 { [] } else { [soil] }

  (mark, past) = (F64(100 + 2 * rng.below(99)), [0.0, 0.99, 1.0, 1.0, 1.01][rng.below(5)])
  shares = [10_000.0 * rate + (mark + past - 100.0) * width, (300.0 - mark - past) * width]
  layout = Layout.parallel(-chart.spin.perpendicular())
  division = divide([field], shares, layout, 0.1, zones, 2.0 * chart.spin.length())
  expect chart.back(division.cuts[0].origin).x
    .is_near(if past > 1.0 { mark + 2.0 } else { mark }, 1e-7)
}

test "a ray halfway between two marks goes to the earlier" (seed: u32) {
  var rng = random.new(seed)
  chart = random_chart(edit rng)
  (eighths, step) = [(1, 2.0), (1, 30.0), (2, 20.0), (3, 10.0), (5, 0.4), (7, 70.0)][rng.below(6)]
  square = chart.draw(box(-100.0, -100.0, 100.0, 100.0))
  shares = [F64(eighths), F64(8 - eighths)]
  division = divide([square], shares, :fan_from(chart.shift, chart.spin), 0.2, step: step)

  ray = division.cuts[0].direction
  degrees = chart.spin.cross(ray).atan2(chart.spin.dot(ray)).to_degrees().floor_mod(360.0)
  expect degrees.is_near(45.0 * F64(eighths) - step / 2.0, 1e-10)
}

test "a mark on the last edge is too coarse, and leaves no sliver for the last share" (seed: u32) {
  var rng = random.new(seed)
  chart = random_chart(edit rng)
  (field, count) = (chart.draw(box(0.0, 0.0, 300.0, 100.0)), F64(1 + rng.below(400)))
  (layout, step) = if rng.chance(0.5) {
    (Layout.parallel(-chart.spin.perpendicular()), 300.0 * chart.spin.length() / count)
  } else if rng.chance(0.5) {
    (Layout.fan_from(field.outline[0], chart.spin), 90.0 / count)
  } else {
    (Layout.fan_from(field.outline[0].mix(field.outline[2], 0.5), chart.spin), 360.0 / count)
  }

  expect divide([field], [9999.0, 1.0], layout, 1.0, step: step) fails :step_too_coarse(1)
}
