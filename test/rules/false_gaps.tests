// Cuts near places where no value is passed, but that are too narrow to draw a cut.

import ../../areacut { Division, divide, point }
import ../../core/figures { box, ring, solid, zone }
import ../helpers/fields { plot, rightward, strip, upward }
import ../helpers/readings { areas, piece_counts, values }

// Returns how far the only cut is to the left of (0, 0).
fn Division.distance(self) -> F64 { @cuts[0].direction.cross(@cuts[0].origin) }

// A cut along (1, -1) leaves the first plot at x + y = 150, and meets the second `road` later.
fn divide_neighbors(road: F64, step: F64? = none) -> Division {
  plots = [solid(box(0.0, 0.0, 100.0, 50.0)), solid(box(150.0 + road, 0.0, 250.0 + road, 50.0))]
  divide(plots, [505.0, 495.0], :parallel(point(1.0, -1.0)), 0.01, step: step)
}

test "a cut stays exact beside a place where it would leave one plot just as it meets the next" {
  division = divide_neighbors(0.0)
  expect (division.distance() * F64(2).sqrt()).is_near(160.0, 1e-9)
  expect areas(division, digits: 2) == [5050.0, 4950.0] and piece_counts(division) == [2, 1]

  plots = [solid(box(0.0, 0.0, 100.0, 100.0)), solid(box(-90.0, 110.0, 10.0, 210.0))]
  diagonal = divide(plots, [99.0, 101.0], :parallel(point(1.0, 1.0)), 0.01)
  expect (diagonal.distance() * F64(2).sqrt()).round_to(2) == 85.86
  expect areas(diagonal, digits: 2) == [9900.0, 10_100.0]
}

test "with a step, such a cut goes to the mark that's nearest to its exact place" {
  division = divide_neighbors(0.0, step: 1.0)
  expect division.distance().is_near(113.0, 1e-9)
  expect areas(division, digits: 2) == [5048.08, 4951.92] and piece_counts(division) == [2, 1]
}

test "a gap of a millimeter is real" {
  division = divide_neighbors(0.001)
  expect (division.distance() * F64(2).sqrt()).is_near(150.0005, 1e-9)
  expect division.cuts[0].segments == [] and areas(division, digits: 2) == [5000.0, 5000.0]
}

test "a gap that rounding opened doesn't keep a cut from its mark" {
  plots = [solid(box(0.0, 0.0, 1.0, 0.3)), solid(box(0.0, 0.1 + 0.2, 1.0, 1.0))]
  zones = [zone(box(0.0, 0.0, 1.0, 1.0), 2.0)]
  division = divide(plots, [3.0, 7.0], upward, 0.1, zones[..each(0, 1)], 0.25)
  expect division.distance() == 0.25
}

// The valued ground is two triangles, whose tips meet at (150, 50).
fn divide_hourglass(step: F64? = none) -> Division {
  left = ring([0.0, 0.0, 140.0, 0.0, 150.0, 50.0, 140.0, 100.0, 0.0, 100.0])
  right = ring([300.0, 0.0, 160.0, 0.0, 150.0, 50.0, 160.0, 100.0, 300.0, 100.0])
  (field, zones) = (solid(box(0.0, 0.0, 300.0, 100.0)), [zone(left, 0.0), zone(right, 0.0)])
  divide([field], [54.0, 46.0], upward, 0.05, zones, step)
}

test "a point where valued ground narrows to nothing draws no cut, and keeps none from its mark" {
  exact = divide_hourglass()
  expect exact.distance().round_to(2) == 64.14
  expect values(exact, digits: 2) == [540.0, 460.0]
    and areas(exact, digits: 2) == [19_242.64, 10_757.36]

  marked = divide_hourglass(step: 3.0)
  expect marked.distance() == 63.0
  expect values(marked, digits: 2) == [533.8, 466.2]
    and areas(marked, digits: 2) == [18_900.0, 11_100.0]
}

test "a cut between a plot's tip and the next plot leaves the tip whole" {
  plots = [solid(ring([0.0, 0.0, 20.0, 0.0, 10.0, 100.0])), solid(box(50.0, 100.0, 250.0, 150.0))]
  zones = [zone(box(230.0, 100.0, 250.0, 150.0), 0.0)]
  division = divide(plots, [1.0, 9.0], upward, zones: zones)
  expect division.distance() == 100.0 and division.cuts[0].segments == []
  expect areas(division, digits: 2) == [1000.0, 10_000.0] and piece_counts(division) == [1, 1]
}

test "a gap or an easement counts from the least width that README.md gives" {
  (gap, easement, counts) = each((7.5e-13, 6e-10, false), (8.5e-13, 6.1e-10, true))
  field = plot(0.0, 300.0)
  plots = [plot(0.0, 100.0), plot(100.0 + gap, 300.0)]
  zones = [strip(100.0, 100.0 + easement, 0.0)]
  for division in [
    divide(plots, [101.0, 199.0], rightward, 0.01),
    divide([field], [101.0, 199.0], rightward, 0.01, zones),
  ] {
    expect division.distance().is_near(if counts { 100.0 } else { 101.0 }, 1e-8)
  }
}
