// Ground with no value is still given out, and a stretch of it counts as one gap.

import random
import ../../areacut { divide, point }
import ../../core/figures { box, solid, zone }
import ../helpers/charts { Chart }
import ../helpers/fields { divide_field, divide_square, plot, rightward, strip }
import ../helpers/random_inputs { anywhere }
import ../helpers/readings { areas, first_cut_points_along, piece_counts, places, values }

test "a cut goes down the middle of an easement, and has a segment there" {
  division = divide_field([strip(100.0, 160.0, 0.0)], [10.0, 14.0])
  expect places(division, digits: 9) == [130.0]
  expect division.cuts[0].segments.map(part => (part.to - part.from).length()) == [100.0]
  expect values(division, digits: 9) == [10_000.0, 14_000.0]
    and areas(division, digits: 9) == [13_000.0, 17_000.0]
}

test "a cut moves into an easement only if the move's value is within the tolerance" {
  zones = [strip(100.0, 160.0, 0.0)]
  expect places(divide_field(zones, [101.0, 139.0]), digits: 9) == [161.0]
  expect places(divide_field(zones, [101.0, 139.0], 0.01), digits: 9) == [130.0]
  expect places(divide_field(zones, [102.7, 137.3], 0.01), digits: 9) == [162.7]
}

test "a road beside an easement takes the cut" {
  plots = [plot(0.0, 100.0), plot(110.0, 210.0)]
  division = divide(plots, [5.0, 3.0], rightward, zones: [strip(110.0, 150.0, 0.0)])
  expect places(division, digits: 9) == [105.0] and division.cuts[0].segments == []
  expect piece_counts(division) == [1, 1] and areas(division, digits: 9) == [10_000.0, 10_000.0]
  expect values(division, digits: 9) == [10_000.0, 6000.0]
}

test "a cut goes to the earlier of two easements that tie" {
  field = box(0.1, 0.0, 3.1, 1.0)
  easements = [zone(box(1.2, 0.0, 1.5, 1.0), 0.0), zone(box(1.7, 0.0, 2.0, 1.0), 0.0)]
  division = divide([solid(field)], [1.0, 1.0], rightward, 0.1, [zone(field, 100.0)] + easements)
  expect places(division, digits: 9) == [1.35] and values(division, digits: 9) == [110.0, 130.0]
}

test "worthless ground at the start goes to the first share that isn't 0" {
  division = divide_field([strip(0.0, 100.0, 0.0)], [0.0, 1.0, 1.0])
  expect places(division, digits: 9) == [0.0, 200.0] and piece_counts(division) == [0, 1, 1]
  expect areas(division, digits: 9) == [0.0, 20_000.0, 10_000.0]
  expect values(division, digits: 9) == [0.0, 10_000.0, 10_000.0]
}

test "worthless ground at the end goes to the last share that isn't 0, even across a road" {
  plots = [plot(0.0, 100.0), plot(110.0, 300.0)]
  division = divide(plots, [1.0, 1.0, 0.0], rightward, each(1e-9, 1.0), [strip(80.0, 300.0, 0.0)])
  expect places(division, digits: 9) == [40.0, 300.0]
    and values(division, digits: 9) == [4000.0, 4000.0, 0.0]

  // The worthless piece is the larger, so it comes first.
  expect division.shares[1].pieces.map(piece => piece.area()) == [19_000.0, 6000.0]
}

test "a fan's cut halves a worthless angle, and its start takes no notice of one" {
  division = divide_square([zone(box(-20.0, 0.0, 0.0, 20.0), 0.0)], [1.0, 2.0])
  expect division.start?.direction == point(1.0, 0.0)
    and first_cut_points_along(division, -1.0, 1.0)
  expect values(division, digits: 9) == [100.0, 200.0]
    and areas(division, digits: 9) == [150.0, 250.0]
}

test "a worthless angle across a fan's start is split between the first share and the last" {
  division = divide_square([zone(box(0.0, -20.0, 20.0, 20.0), 0.0)], [0.0, 1.0, 1.0, 0.0])
  expect first_cut_points_along(division, 1.0, 0.0)
    and areas(division, digits: 9) == [0.0, 200.0, 200.0, 0.0]
}

// The easement is in two parts, which are drawn along the field's sides and may reach far past one.
test "a cut finds the middle of an easement on a turned or distant map" (seed: u32) {
  var rng = random.new(seed)
  (scale, shift) = [
    (1.0, point(0.0, 0.0)),
    (1e-90, point(0.0, 0.0)),
    (1e90, point(1e93, 0.0)),
    (1.0, point(500_000.0, 5_400_000.0)),
    (1e-5, point(174.7, -41.3)),
  ][rng.below(5)]

  chart = Chart { spin: anywhere(edit rng).normalize_or_zero() * scale, shift }
  (joint, reach) = (101.0 + 58.0 * rng.float(), [100.0, 1e3, 1e5][rng.below(3)])
  field = chart.draw(box(0.0, 0.0, 300.0, 100.0))
  zones = [
    chart.zone(box(100.0, 0.0, joint, reach), 0.0),
    chart.zone(box(joint, 100.0 - reach, 160.0, 100.0), 0.0),
  ]

  division = divide([field], [10.0, 14.0], :parallel(-chart.spin.perpendicular()), zones: zones)
  expect (division.shares[0].area() / field.area()).is_near(13.0 / 30.0, 1e-9)
}
