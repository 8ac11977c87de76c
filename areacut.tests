import ./core/figures { box, letter_u, ring, solid, square_with }
import ./test/helpers/fields { heading, rightward, row_of_plots, upward }
import ./test/helpers/readings { angles, areas, extents, normalized, piece_counts, start_angle }

test "a gauge fills to forty percent" {
  division = divide([solid(box(0.0, 0.0, 2.0, 10.0))], [40.0, 60.0], upward)
  expect division.shares.map(share => share.target) == [8.0, 12.0]
  expect division.shares.map(share => share.pieces.map(piece => normalized(piece)))
    == [[solid(box(0.0, 0.0, 2.0, 4.0))], [solid(box(0.0, 4.0, 2.0, 10.0))]]

  surface = Segment { from: point(0.0, 4.0), to: point(2.0, 4.0) }
  expect division.cuts
    == [Cut { origin: surface.from, direction: point(1.0, 0.0), segments: [surface] }]
}

test "shares come in the order given, each to the left of the last" {
  plot = [solid(box(0.0, 0.0, 8.0, 1.0))]
  expect divide(plot, [1.0, 5.0, 2.0], rightward).cuts.map(cut => cut.origin.x) == [1.0, 6.0]

  leftward = Layout.parallel(point(0.0, each(1.0, 1e300, 1e-320)))
  expect divide(plot, [1.0, 5.0, 2.0], leftward).cuts.map(cut => cut.origin.x) == [7.0, 2.0]
}

test "a share of nothing has a result with no pieces" {
  division = divide([square_with([])], [0.0, 1.0, 0.0, 0.0, 3.0, 0.0], upward)
  expect areas(division) == [0.0, 4.0, 0.0, 0.0, 12.0, 0.0]
  expect piece_counts(division) == [0, 1, 0, 0, 1, 0]
  expect division.cuts.map(cut => cut.origin.y) == [0.0, 1.0, 1.0, 1.0, 4.0]
  expect division.shares.all(share => not share.is_disconnected())
}

test "one share is the whole polygon" {
  division = divide([square_with([box(1.0, 1.0, 2.0, 2.0)])], [0.3], upward)
  expect areas(division) == [15.0] and division.cuts == []
}

test "a disconnected share is noted, and has its largest piece first" {
  division = divide([letter_u()], [5.0, 2.0], upward)
  expect division.shares.map(share => share.is_disconnected()) == [false, true]

  plots = [solid(box(0.0, 0.0, 1.0, 1.0)), solid(box(2.0, 0.0, 5.0, 1.0))]
  expect divide(plots, [1.0], upward).shares[0].pieces.map(piece => piece.area()) == [3.0, 1.0]
}

test "pieces are ranked by their area without their holes" {
  frame = square_with([box(0.5, 0.5, 3.5, 3.5)])
  plots = [solid(box(5.0, 0.0, 6.0, 1.0)), frame, solid(box(7.0, 0.0, 10.0, 3.0))]
  pieces = divide(plots, [1.0], each(upward, rightward, :fan(point(2.0, 2.0)))).shares[0].pieces
  expect pieces.map(piece => piece.area()) == [9.0, 7.0, 1.0]
}

test "a cut's segments are in order along it, whichever way it runs" {
  expect extents(divide(row_of_plots(), [1.0, 1.0], upward).cuts[0])
    == [(1.0, 2.0), (3.0, 4.0), (5.0, 6.0)]

  downward = Layout.parallel(point(-1.0, 0.0))
  expect extents(divide(row_of_plots(), [1.0, 1.0], downward).cuts[0])
    == [(6.0, 5.0), (4.0, 3.0), (2.0, 1.0)]
}

test "a horizontal or vertical cut's corners are exactly on it" {
  plot = [solid(ring([0.1, 0.3, 0.9, 0.1, 0.7, 1.3]))]
  for cut in divide(plot, List.filled(20, 1.0), each(upward, rightward)).cuts {
    [Segment { from, to }] = cut.segments else panic("a triangle is convex")
    expect [from, to].all(end => cut.direction.cross(end - cut.origin) == 0.0)
  }
}

test "a tolerance that the coordinates can't meet is refused" {
  coarse = [solid(box(0.0, 1e15, 1.0, 1e15 + 10.0))]
  expect divide(coarse, [1.0, 2.0], upward) fails :out_of_precision
  expect areas(divide(coarse, [1.0, 2.0], upward, tolerance: 0.01)) == [3.375, 6.625]
}

test "bad arguments are refused" {
  plot = [square_with([])]
  (nan, infinity) = (F64.nan(), F64.infinity())
  for bad in [-1.0, nan, infinity] {
    expect divide(plot, [1.0, bad], upward) fails :bad_share(1)
    expect divide(plot, [1.0], upward, tolerance: bad) fails :bad_tolerance
  }

  for bad in [0.0, nan, infinity] {
    expect divide(plot, [1.0], :parallel(point(0.0, bad))) fails :bad_direction
  }

  expect divide(plot, [1.0], upward, tolerance: 0.0) fails :bad_tolerance
  expect divide(plot, [], upward) fails :bad_share_total
  expect divide(plot, [0.0, 0.0], upward) fails :bad_share_total
  expect divide(plot, [1e308, 1e308], upward) fails :bad_share_total
  expect divide([solid(box(0.0, 0.0, 1e-160, 1e-160))], [1.0], upward) fails :no_area
}

test "a fan from the middle of a square cuts it like a pie" {
  center = point(2.0, 2.0)
  division = divide([square_with([])], [1.0, 2.0, 5.0], :fan(center))
  expect angles(division, digits: 9) == [45.0, 135.0] and piece_counts(division) == [1, 1, 1]
  expect normalized(division.shares[0].pieces[0]) == solid(ring([2.0, 2.0, 4.0, 2.0, 4.0, 4.0]))
  expect division.start?.segments == [Segment { from: center, to: point(4.0, 2.0) }]

  from_top = divide([square_with([])], [1.0, 3.0], :fan_from(center, point(0.0, 5.0)))
  expect angles(from_top, digits: 9) == [180.0] and from_top.start?.direction == point(0.0, 1.0)
}

test "a fan from outside sweeps from one side of the polygon to the other" {
  division = divide([square_with([])], [1.0, 1.0], :fan(point(each(-3.0, -1e4, 0.0), 2.0)))
  expect angles(division, digits: 9) == [0.0] and piece_counts(division) == [1, 1]
  expect division.shares[0].pieces[0].outline.all(corner => corner.y < 2.000001)
  expect division.start?.segments == []
}

test "every share of a fan from a well on the boundary reaches the well" {
  plot = solid(ring([0.1, 0.1, 0.7, 0.3, 0.2, 0.9]))
  well = plot.outline[0].mix(plot.outline[1], F64(each(0..=10)) / 10.0)
  division = divide([plot], [1.0, 1.0, 1.0], :fan(well))
  expect piece_counts(division) == [1, 1, 1]
  expect division.shares.all(share => share.pieces[0].outline.has(division.cuts[0].origin))
}

test "a fan starts in the widest of several empty angles, wherever the x axis is" {
  // From the pivot, these lie from 0 to 30 degrees, from 70 to 100 and from 220 to 300.
  turn = F64(15 * each(0..24))
  plots = [(0.0, 30.0), (70.0, 100.0), (220.0, 300.0)].map(((from, to)) => {
    (first, last) = (heading((turn + from).to_radians()), heading((turn + to).to_radians()))
    solid([first, first * 2.0, last])
  })

  shares = [plots[2].area(), plots[0].area(), plots[1].area()]
  division = divide(plots, shares, :fan(point(0.0, 0.0)))
  expect start_angle(division, digits: 9) == (turn + 160.0).floor_mod(360.0)
  expect angles(division, digits: 9) == [330.0, 50.0].map(angle => (turn + angle).floor_mod(360.0))
}

test "a half dial's needle rests in the empty half when the dial is full" {
  dial = Layout.fan_from(point(2.0, 0.0), point(1.0, 0.0))
  expect angles(divide([square_with([])], [0.0, 1.0, 0.0], dial), digits: 9) == [0.0, 270.0]
}

test "a start that's in a gap stays where it was put" {
  layout = Layout.fan_from(point(2.0, 0.0), point(-1.0, -1.0))
  division = divide([square_with([])], [0.0, 1.0, 0.0], layout)
  expect start_angle(division, digits: 9) == 225.0 and angles(division, digits: 9) == [270.0, 225.0]
}

test "a fan's start has all of its segments, and so has a cut that comes back to it" {
  layout = Layout.fan_from(point(7.0, 0.0), point(-1.0, 0.0))
  division = divide(row_of_plots(), [0.0, 1.0, each(0.0, 1.0), 0.0], layout)
  expected: List<(F64, F64)> = [(6.0, 5.0), (4.0, 3.0), (2.0, 1.0)]
  expect division.start is some(start) and extents(start) == expected
  expect extents(division.cuts[0]) == expected and extents(division.cuts[2]) == expected
}

test "a share that goes all the way around isn't slit at the start" {
  frame = square_with([box(1.0, 1.0, 3.0, 3.0)])
  pivot = each(point(2.0, 2.0), point(0.5, 2.0))
  division = divide([frame], [0.0, 1.0, 0.0], :fan_from(pivot, point(1.0, 0.0)))
  expect piece_counts(division) == [0, 1, 0] and areas(division) == [0.0, 12.0, 0.0]
  expect division.shares[1].pieces[0].holes.size == 1
}

test "pieces that meet only at the pivot are disconnected" {
  layout = Layout.fan_from(point(2.0, 0.0), point(0.0, 1.0))
  expect piece_counts(divide([square_with([])], [3.0, 1.0], layout)) == [2, 1]
}

test "a bad pivot or start is refused" {
  (plot, nowhere) = ([square_with([])], point(0.0, each(F64.nan(), F64.infinity(), 1e101)))
  expect divide(plot, [1.0], :fan(nowhere)) fails :bad_pivot
  expect divide(plot, [1.0], :fan_from(nowhere, point(1.0, 0.0))) fails :bad_pivot
  expect divide(plot, [1.0], :fan_from(point(1.0, 1.0), point(0.0, 0.0))) fails :bad_direction
}

test "a problem says where it is" {
  _ = divide([square_with([[]])], [1.0], upward) catch e {
    expect "{e}" == "hole 0 of part 0 has fewer than three corners"
    return
  }

  expect false
}

fn complaint(parts: [Polygon], shares: [F64] = [1.0]) -> Text {
  _ = divide(parts, shares, upward) catch e { return "{e}" }
  "none"
}

test "a problem names the ring, the corner or the share that's at fault" {
  (plot, nan) = (square_with([]), F64.nan())
  holed = Polygon { outline: box(5.0, 0.0, 9.0, 4.0), holes: [box(6.0, 1.0, 7.0, 2.0), []] }
  expect complaint([plot, holed]) == "hole 1 of part 1 has fewer than three corners"
  expect complaint([plot, solid(box(5.0, 0.0, 6.0, nan))])
    == "the outline of part 1 has a coordinate that isn't between -1e100 and 1e100"
  expect complaint([plot, solid(box(4.0, 1.0, 5.0, 2.0))])
    == "two edges run along each other from (4, 1)"
  expect complaint([square_with([box(5.0, 1.0, 6.0, 2.0)])])
    == "at the corner (5, 1), an edge crosses another or a ring is misplaced"
  expect complaint([plot], [1.0, 2.0, -1.0]) == "share 2 is negative or isn't finite"
}
