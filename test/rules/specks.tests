// Cuts that go through a corner, where a miss would leave a speck across the road.

import ../../areacut { Cut, Point, divide, point }
import ../../core/figures { box, ring, solid, zone }
import ../helpers/readings { angles_from_start, piece_areas }

test "a ray goes through a corner of worthless ground" {
  plots = [solid(box(0.0, 0.0, 50.0, 200.0)), solid(box(70.0, 0.0, 120.0, 200.0))]
  zones = [zone(box(70.0, 0.0, 80.0, 200.0), 0.0)]
  division = divide(plots, [29.0, 25.0], :fan(point(40.0, 200.0)), zones: zones)
  expect piece_areas(division, digits: 2) == [[9666.67], [10_000.0, 333.33]]
  expect division.shares[1].value().round_to(2) == 8333.33
  expect division.cuts[0].segments is [fence]
    and fence.from == point(40.0, 200.0)
    and (fence.to - point(50.0, 400.0 / 3.0)).length() < 1e-9
}

test "a cut goes through the corner of a long, narrow plot" {
  plots = [solid(box(0.0, 0.0, 800.0, 4.0)), solid(box(805.0, 0.0, 1605.0, 4.0))]
  fan = divide(plots, [101.0, 99.0], :fan(point(755.0, -4.0)))
  expect piece_areas(fan, digits: 2) == [[3200.0, 32.0], [3168.0]]
    and fan.cuts[0].segments.size == 1
}

test "a cut that misses a corner by more than rounding stays exact, whatever the tolerance" {
  plots = [solid(box(0.0, 0.0, 800.0, 4.0)), solid(box(805.0, 0.0, 1605.0, 4.0))]
  (miss, zones) = (each(-1e-6, 1e-6), [zone(box(1600.0, 0.0, 1605.0, 4.0), 1.0)])
  shares = [3232.0 + miss, 3168.0 - miss]
  division = divide(plots, shares, :fan(point(755.0, -4.0)), 0.1, zones[..each(0, 1)])
  expect division.shares[0].area().is_near(shares[0], 1e-8)
}

test "a ray goes through the corner of a long, narrow plot under a zone" {
  plots = [solid(box(0.0, 0.0, 800.0, 4.0)), solid(box(805.0, 0.0, 1605.0, 4.0))]
  zones = [zone(box(0.0, 0.0, 1605.0, 4.0), 2.0)]
  fan = divide(plots, [101.0, 99.0], :fan(point(755.0, -4.0)), zones: zones)
  expect fan.cuts[0].distance_to(point(805.0, 4.0)) < 1e-12
  expect piece_areas(fan, digits: 2) == [[3200.0, 32.0], [3168.0]]
    and fan.cuts[0].segments.size == 1
}

fn Cut.distance_to(self, corner: Point) -> F64 { @direction.cross(corner - @origin).abs() }

test "a fan's mark goes through a corner on a distant map, though the start is rounded" {
  plots = [
    ring([0.0, 0.0, 80.0, 60.0, 50.0, 100.0, -30.0, 40.0]),
    ring([88.0, 66.0, 168.0, 126.0, 161.4, 134.8, 81.4, 74.8]),
  ]

  shift = point(500_000.0, 5_400_000.0)
  parts = plots.map(corners => solid(corners.map(corner => corner + shift)))
  fan = divide(parts, [1100.5, 4999.5], :fan(point(500_079.2, 5_400_059.4)), 0.01, step: 5.0)
  cut = fan.cuts[0]
  expect angles_from_start(fan, digits: 2) == [135.0]
  expect cut.distance_to(parts[1].outline[3]) < 1e-12
  expect piece_areas(fan, digits: 2) == [[1100.0, 0.5], [4999.5]] and cut.segments.size == 1
}
