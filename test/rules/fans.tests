// A fan starts where it should, and turns counterclockwise about a pivot that may be anywhere.

import ../../areacut { Layout, Segment, divide, point }
import ../../core/figures { box, ring, solid, square_with, zone }
import ../helpers/fields { heading, row_of_plots }
import ../helpers/readings { angles, areas, extents, normalized, piece_counts, start_angle }

test "a fan from the middle of a square cuts it like a pie" {
  center = point(2.0, 2.0)
  division = divide([square_with([])], [1.0, 2.0, 5.0], :fan(center))
  expect angles(division, digits: 9) == [45.0, 135.0] and piece_counts(division) == [1, 1, 1]
  expect normalized(division.shares[0].pieces[0]) == solid(ring([2.0, 2.0, 4.0, 2.0, 4.0, 4.0]))
  expect division.start?.segments == [Segment { from: center, to: point(4.0, 2.0) }]

  from_top = divide([square_with([])], [1.0, 3.0], :fan_from(center, point(0.0, 5.0)))
  expect angles(from_top, digits: 9) == [180.0] and from_top.start?.direction == point(0.0, 1.0)
}

test "a fan from outside sweeps from one side of the polygon to the other" {
  division = divide([square_with([])], [1.0, 1.0], :fan(point(each(-3.0, -1e4, 0.0), 2.0)))
  expect angles(division, digits: 9) == [0.0] and piece_counts(division) == [1, 1]
  expect division.shares[0].pieces[0].outline.all(corner => corner.y < 2.000001)
  expect division.start?.segments == []
}

test "every share of a fan from a well on the boundary reaches the well" {
  plot = solid(ring([0.1, 0.1, 0.7, 0.3, 0.2, 0.9]))
  well = plot.outline[0].mix(plot.outline[1], F64(each(0..=10)) / 10.0)
  division = divide([plot], [1.0, 1.0, 1.0], :fan(well))
  expect piece_counts(division) == [1, 1, 1]
  expect division.shares.all(share => share.pieces[0].outline.has(division.cuts[0].origin))
}

test "a fan starts in the widest of several empty angles, wherever the x axis is" {
  // From the pivot, these lie from 0 to 30 degrees, from 70 to 100 and from 220 to 300.
  turn = F64(15 * each(0..24))
  plots = [(0.0, 30.0), (70.0, 100.0), (220.0, 300.0)].map(((from, to)) => {
    (first, last) = (heading((turn + from).to_radians()), heading((turn + to).to_radians()))
    solid([first, first * 2.0, last])
  })

  shares = [plots[2].area(), plots[0].area(), plots[1].area()]
  division = divide(plots, shares, :fan(point(0.0, 0.0)))
  expect start_angle(division, digits: 9) == (turn + 160.0).floor_mod(360.0)
  expect angles(division, digits: 9) == [330.0, 50.0].map(angle => (turn + angle).floor_mod(360.0))
}

test "a half dial's needle rests in the empty half when the dial is full" {
  dial = Layout.fan_from(point(2.0, 0.0), point(1.0, 0.0))
  expect angles(divide([square_with([])], [0.0, 1.0, 0.0], dial), digits: 9) == [0.0, 270.0]
}

test "a start that's in a gap stays where it was put" {
  layout = Layout.fan_from(point(2.0, 0.0), point(-1.0, -1.0))
  division = divide([square_with([])], [0.0, 1.0, 0.0], layout)
  expect start_angle(division, digits: 9) == 225.0 and angles(division, digits: 9) == [270.0, 225.0]
}

test "a fan's start has all of its segments, and so has a cut that comes back to it" {
  layout = Layout.fan_from(point(7.0, 0.0), point(-1.0, 0.0))
  division = divide(row_of_plots(), [0.0, 1.0, each(0.0, 1.0), 0.0], layout)
  expected: List<(F64, F64)> = [(6.0, 5.0), (4.0, 3.0), (2.0, 1.0)]
  expect division.start is some(start) and extents(start) == expected
  expect extents(division.cuts[0]) == expected and extents(division.cuts[2]) == expected
}

test "a share that goes all the way around isn't slit at the start" {
  frame = square_with([box(1.0, 1.0, 3.0, 3.0)])
  pivot = each(point(2.0, 2.0), point(0.5, 2.0))
  division = divide([frame], [0.0, 1.0, 0.0], :fan_from(pivot, point(1.0, 0.0)))
  expect piece_counts(division) == [0, 1, 0] and areas(division) == [0.0, 12.0, 0.0]
  expect division.shares[1].pieces[0].holes.size == 1
}

test "pieces that meet only at the pivot are disconnected" {
  layout = Layout.fan_from(point(2.0, 0.0), point(0.0, 1.0))
  expect piece_counts(divide([square_with([])], [3.0, 1.0], layout)) == [2, 1]
}

test "a fan of 20,000 shares under a zone ends within the time limit" {
  pivot = each(point(0.0, 0.0), point(500.0, 500.0), point(500.0, 0.0))
  (field, zones) = (solid(box(0.0, 0.0, 1000.0, 1000.0)), [zone(box(0.0, 0.0, 600.0, 600.0), 2.0)])
  division = divide([field], List.filled(20_000, 1.0), :fan(pivot), zones: zones)
  expect division.shares.all(share => share.pieces.size == 1 and share.value().is_near(68.0, 1e-6))
}
