// Divides by value, in cases that can be worked out by hand.

import ../../areacut { Division, Polygon, Zone, divide, point }
import ../../core/figures { box, ring, solid, zone }
import ../helpers/fields { plot, rightward, strip }
import ../helpers/readings { areas, piece_counts, places, targets, values }

fn divide_field(zones: [Zone], shares: [F64], tolerance: F64 = 1e-9) -> Division {
  divide([plot(0.0, 300.0)], shares, rightward, tolerance, zones)
}

fn Division.points_along(self, x: F64, y: F64) -> Bool {
  (@cuts[0].direction - point(x, y).normalize_or_zero()).length() < 1e-14
}

test "richer ground makes a smaller share, and a zone doesn't split it" {
  division = divide_field([zone(box(-50.0, -50.0, 100.0, 150.0), 4.0)], [1.0, 1.0])
  expect places(division, digits: 9) == [75.0]
  expect targets(division, digits: 9) == [30_000.0, 30_000.0]
    and values(division, digits: 9) == targets(division, digits: 9)
  expect areas(division, digits: 9) == [7500.0, 22_500.0] and piece_counts(division) == [1, 1]
}

test "with no zones, or only one that misses the polygon, value is area" {
  zones = [strip(300.0, 400.0, 1e100)]
  division = divide_field(zones[..each(0, 1)], [1.0, 1.0])
  expect places(division, digits: 9) == [150.0]
    and values(division, digits: 9) == [15_000.0, 15_000.0]
}

test "a zone may have a slanted edge" {
  division = divide_field([zone(ring([0.0, 0.0, 300.0, 0.0, 300.0, 100.0]), 4.0)], [1.0, 4.0])
  expect places(division, digits: 9) == [100.0]
    and values(division, digits: 9) == [15_000.0, 60_000.0]
}

test "where zones overlap, the last one gives the rate" {
  zones = [strip(0.0, 200.0, 2.0), strip(100.0, 300.0, 5.0)]
  division = divide_field(zones, [1.0, 1.0])
  expect places(division, digits: 9) == [180.0]
    and values(division, digits: 9) == [60_000.0, 60_000.0]

  reversed = divide_field(zones.reversed(), [1.0, 1.0])
  expect places(reversed, digits: 9) == [210.0]
    and values(reversed, digits: 9) == [45_000.0, 45_000.0]
}

test "a zone covers neither a pond nor its own holes" {
  pond = box(20.0, 20.0, 80.0, 70.0)
  field = Polygon { ..plot(0.0, 300.0), holes: [pond] }
  soil = Polygon { ..plot(0.0, 100.0), holes: [box(10.0, 10.0, 90.0, 40.0)] }
  division = divide([field], [1.0, 1.0], rightward, zones: [Zone { polygon: soil, rate: 3.0 }])
  expect places(division, digits: 9) == [107.0]
    and values(division, digits: 9) == [19_300.0, 19_300.0]
  expect areas(division, digits: 9) == [7700.0, 19_300.0]
  expect division.shares[0].pieces is [piece]
    and piece.holes is [hole]
    and hole.size == 4
    and pond.all(corner => hole.has(corner))
}

test "a cut goes down the middle of an easement, and has a segment there" {
  division = divide_field([strip(100.0, 160.0, 0.0)], [10.0, 14.0])
  expect places(division, digits: 9) == [130.0]
  expect division.cuts[0].segments.map(part => (part.to - part.from).length()) == [100.0]
  expect values(division, digits: 9) == [10_000.0, 14_000.0]
    and areas(division, digits: 9) == [13_000.0, 17_000.0]
}

test "a cut moves into an easement only if the move's value is within the tolerance" {
  zones = [strip(100.0, 160.0, 0.0)]
  expect places(divide_field(zones, [101.0, 139.0]), digits: 9) == [161.0]
  expect places(divide_field(zones, [101.0, 139.0], 0.01), digits: 9) == [130.0]
  expect places(divide_field(zones, [102.7, 137.3], 0.01), digits: 9) == [162.7]
}

test "a road beside an easement takes the cut" {
  plots = [plot(0.0, 100.0), plot(110.0, 210.0)]
  division = divide(plots, [5.0, 3.0], rightward, zones: [strip(110.0, 150.0, 0.0)])
  expect places(division, digits: 9) == [105.0] and division.cuts[0].segments == []
  expect piece_counts(division) == [1, 1] and areas(division, digits: 9) == [10_000.0, 10_000.0]
  expect values(division, digits: 9) == [10_000.0, 6000.0]
}

test "worthless ground at the start goes to the first share that isn't 0" {
  division = divide_field([strip(0.0, 100.0, 0.0)], [0.0, 1.0, 1.0])
  expect places(division, digits: 9) == [0.0, 200.0] and piece_counts(division) == [0, 1, 1]
  expect areas(division, digits: 9) == [0.0, 20_000.0, 10_000.0]
  expect values(division, digits: 9) == [0.0, 10_000.0, 10_000.0]
}

test "worthless ground at the end goes to the last share that isn't 0, even across a road" {
  plots = [plot(0.0, 100.0), plot(110.0, 300.0)]
  division = divide(plots, [1.0, 1.0, 0.0], rightward, each(1e-9, 1.0), [strip(80.0, 300.0, 0.0)])
  expect places(division, digits: 9) == [40.0, 300.0]
    and values(division, digits: 9) == [4000.0, 4000.0, 0.0]

  // The worthless piece is the larger, so it comes first.
  expect division.shares[1].pieces.map(piece => piece.area()) == [19_000.0, 6000.0]
}

fn divide_square(zones: [Zone], shares: [F64]) -> Division {
  divide([solid(box(-10.0, -10.0, 10.0, 10.0))], shares, :fan(point(0.0, 0.0)), zones: zones)
}

test "a fan divides by value" {
  division = divide_square([zone(box(0.0, 0.0, 20.0, 20.0), 5.0)], [1.0, 1.0])
  expect division.points_along(2.0, 5.0)
  expect values(division, digits: 9) == [400.0, 400.0]
    and areas(division, digits: 9) == [80.0, 320.0]
}

test "a fan's cut halves a worthless angle, and its start takes no notice of one" {
  division = divide_square([zone(box(-20.0, 0.0, 0.0, 20.0), 0.0)], [1.0, 2.0])
  expect division.start?.direction == point(1.0, 0.0) and division.points_along(-1.0, 1.0)
  expect values(division, digits: 9) == [100.0, 200.0]
    and areas(division, digits: 9) == [150.0, 250.0]
}

test "a worthless angle across a fan's start is split between the first share and the last" {
  division = divide_square([zone(box(0.0, -20.0, 20.0, 20.0), 0.0)], [0.0, 1.0, 1.0, 0.0])
  expect division.points_along(1.0, 0.0) and areas(division, digits: 9) == [0.0, 200.0, 200.0, 0.0]
}

test "a bad zone is refused by its place in the list" {
  good = strip(0.0, 100.0, 2.0)
  for rate in [-1.0, F64.nan()] {
    expect divide_field([good, strip(0.0, 50.0, rate)], [1.0, 1.0]) fails :bad_rate(1)
  }

  bow_tie = zone(ring([0.0, 0.0, 10.0, 10.0, 10.0, 0.0, 0.0, 10.0]), 1.0)
  expect divide_field([good, bow_tie], [1.0, 1.0]) fails :bad_zone(1, :tangled(_))
}

test "a polygon that's worth nothing is refused" {
  expect divide_field([strip(0.0, 300.0, 0.0)], [1.0, 1.0]) fails :no_value
}

test "a vein that's too thin to cut is refused, unless the tolerance lets one share have it" {
  vein = [strip(100.0, F64(100).nextafter(101.0), 1e30)]
  expect divide_field(vein, [1.0, 1.0], each(1e-9, 0.4)) fails :out_of_precision
  expect divide_field(vein, [1.0, 1.0], 0.6) succeeds
}

test "a cut goes to the earlier of two easements that tie" {
  field = box(0.1, 0.0, 3.1, 1.0)
  easements = [zone(box(1.2, 0.0, 1.5, 1.0), 0.0), zone(box(1.7, 0.0, 2.0, 1.0), 0.0)]
  division = divide([solid(field)], [1.0, 1.0], rightward, 0.1, [zone(field, 100.0)] + easements)
  expect places(division, digits: 9) == [1.35] and values(division, digits: 9) == [110.0, 130.0]
}
