import ./core/figures { box, letter_u, ring, solid, square_with }
import ./test/helpers/fields { halves_off_by, heading, rightward, upward }
import ./test/helpers/readings { angles, areas, piece_areas, piece_counts, places, start_angle }

// Starts the outline at its lowest leftmost corner.
fn normalized(piece: Polygon) -> Polygon {
  first = piece.outline.find_min_by(corner => (corner.x, corner.y)) else panic("it has corners")
  Polygon { ..piece, outline: piece.outline[first..] + piece.outline[..first] }
}

test "a gauge fills to forty percent" {
  division = divide([solid(box(0.0, 0.0, 2.0, 10.0))], [40.0, 60.0], upward)
  expect division.shares.map(share => share.target) == [8.0, 12.0]
  expect division.shares.map(share => share.pieces.map(piece => normalized(piece)))
    == [[solid(box(0.0, 0.0, 2.0, 4.0))], [solid(box(0.0, 4.0, 2.0, 10.0))]]

  surface = Segment { from: point(0.0, 4.0), to: point(2.0, 4.0) }
  expect division.cuts
    == [Cut { origin: surface.from, direction: point(1.0, 0.0), segments: [surface] }]
}

test "shares come in the order given, each to the left of the last" {
  plot = [solid(box(0.0, 0.0, 8.0, 1.0))]
  expect divide(plot, [1.0, 5.0, 2.0], rightward).cuts.map(cut => cut.origin.x) == [1.0, 6.0]

  leftward = Layout.parallel(point(0.0, each(1.0, 1e300, 1e-320)))
  expect divide(plot, [1.0, 5.0, 2.0], leftward).cuts.map(cut => cut.origin.x) == [7.0, 2.0]
}

test "a share of nothing has a result with no pieces" {
  division = divide([square_with([])], [0.0, 1.0, 0.0, 0.0, 3.0, 0.0], upward)
  expect areas(division) == [0.0, 4.0, 0.0, 0.0, 12.0, 0.0]
  expect piece_counts(division) == [0, 1, 0, 0, 1, 0]
  expect division.cuts.map(cut => cut.origin.y) == [0.0, 1.0, 1.0, 1.0, 4.0]
  expect division.shares.all(share => not share.is_disconnected())
}

test "one share is the whole polygon" {
  division = divide([square_with([box(1.0, 1.0, 2.0, 2.0)])], [0.3], upward)
  expect areas(division) == [15.0] and division.cuts == []
}

test "a disconnected share is noted, and has its largest piece first" {
  division = divide([letter_u()], [5.0, 2.0], upward)
  expect division.shares.map(share => share.is_disconnected()) == [false, true]

  plots = [solid(box(0.0, 0.0, 1.0, 1.0)), solid(box(2.0, 0.0, 5.0, 1.0))]
  expect divide(plots, [1.0], upward).shares[0].pieces.map(piece => piece.area()) == [3.0, 1.0]
}

test "pieces are ranked by their area without their holes" {
  frame = square_with([box(0.5, 0.5, 3.5, 3.5)])
  plots = [solid(box(5.0, 0.0, 6.0, 1.0)), frame, solid(box(7.0, 0.0, 10.0, 3.0))]
  pieces = divide(plots, [1.0], each(upward, rightward, :fan(point(2.0, 2.0)))).shares[0].pieces
  expect pieces.map(piece => piece.area()) == [9.0, 7.0, 1.0]
}

// Three plots side by side, which aren't given in order.
fn row_of_plots() -> List<Polygon> { [3.0, 5.0, 1.0].map(x => solid(box(x, -1.0, x + 1.0, 1.0))) }

fn Cut.extents(self) -> List<(F64, F64)> { @segments.map(part => (part.from.x, part.to.x)) }

test "a cut's segments are in order along it, whichever way it runs" {
  expect divide(row_of_plots(), [1.0, 1.0], upward).cuts[0].extents()
    == [(1.0, 2.0), (3.0, 4.0), (5.0, 6.0)]

  downward = Layout.parallel(point(-1.0, 0.0))
  expect divide(row_of_plots(), [1.0, 1.0], downward).cuts[0].extents()
    == [(6.0, 5.0), (4.0, 3.0), (2.0, 1.0)]
}

test "a cut goes down the middle of a road, though the shares are rounded" {
  plots = [solid(box(0.0, 0.0, 0.3, 1.0)), solid(box(1.7, 0.0, 2.4, 1.0))]
  division = divide(plots, [0.1 + 0.2, 0.7], rightward)
  expect division.cuts[0].origin.x == 1.0 and division.cuts[0].segments == []
  expect piece_counts(division) == [1, 1]
}

test "a looser tolerance lets a cut move into a gap" {
  plots = [solid(box(0.0, 0.0, 1.0, 1.0)), solid(box(3.0, 0.0, 4.0, 1.0))]
  expect piece_counts(divide(plots, [0.501, 0.499], rightward)) == [2, 1]
  expect divide(plots, [0.501, 0.499], rightward, tolerance: 0.01).cuts[0].origin.x == 2.0
}

// Two plots of area 50 each, with a road between them whose middle is at x = 20.
fn plots_by_a_road() -> List<Polygon> {
  [solid(box(0.0, 0.0, 10.0, 5.0)), solid(box(30.0, 0.0, 40.0, 5.0))]
}

fn Cut.is_mid_road(self) -> Bool { @origin.x == 20.0 }

test "a cut moves into a gap only within the tolerance" {
  (tolerance, side) = (each(1e-12, 1e-6, 0.03), each(-1.0, 1.0))
  near = divide(plots_by_a_road(), halves_off_by(side * 0.99 * tolerance), rightward, tolerance)
  expect near.cuts[0].is_mid_road()

  far = divide(plots_by_a_road(), halves_off_by(side * 1.01 * tolerance), rightward, tolerance)
  expect not far.cuts[0].is_mid_road()
  expect far.shares.all(share => share.area().is_near(share.target, 1e-13))
}

test "the default tolerance is a billionth of the whole area" {
  expect divide(plots_by_a_road(), halves_off_by(0.99e-9), rightward).cuts[0].is_mid_road()
  expect not divide(plots_by_a_road(), halves_off_by(1.01e-9), rightward).cuts[0].is_mid_road()
}

test "a cut that moves into a gap changes a share beside it by no more than a third" {
  // The cut that's `miss` short of the road has a share of 3 after it, or before it.
  (miss, small_share) = (each(-1.01, -0.99, 0.99, 1.01), each(1, 2))
  shares: List<F64> = if small_share == 1 {
    [47.0 - miss, 3.0, 30.0, 20.0 + miss]
  } else {
    [20.0, 30.0 - miss, 3.0, 47.0 + miss]
  }

  division = divide(plots_by_a_road(), shares, rightward, tolerance: 0.5)
  expect division.cuts[1].is_mid_road() == (miss.abs() < 1.0)
  expect division.shares[small_share].area().is_near(3.0, 1.0)
}

// Plots of 10,000 from left to right, with roads whose middles are at x = 105, 215 and so on.
fn hectares(count: Int) -> List<Polygon> {
  List.filled_by(count, i => solid(box(110.0 * F64(i), 0.0, 110.0 * F64(i) + 100.0, 100.0)))
}

fn divide_hectares(count: Int, shares: [F64]) -> Division {
  divide(hectares(count), shares, rightward, tolerance: 0.01)
}

test "a cut goes down the road if that meets the tolerance, and leaves no sliver across it" {
  first = each(50.5, 50.9, 49.1)
  division = divide_hectares(2, [first, 100.0 - first])
  expect places(division, digits: 9) == [105.0] and division.cuts[0].segments == []
  expect piece_areas(division, digits: 6) == [[10_000.0], [10_000.0]]
}

test "a ray goes down the road if that meets the tolerance" {
  division = divide(hectares(2), [50.5, 49.5], :fan(point(105.0, -50.0)), tolerance: 0.01)
  expect angles(division, digits: 9) == [90.0]
  expect division.shares.map(share => share.pieces.map(piece => normalized(piece)))
    == [[hectares(2)[1]], [hectares(2)[0]]]
}

test "cuts with a share of nothing between them move as one" {
  division = divide_hectares(2, [50.5, 0.0, 49.5])
  expect places(division, digits: 9) == [105.0, 105.0] and piece_counts(division) == [1, 0, 1]
}

test "a cut stays exact if the road is beyond the tolerance, and may if it's at the limit" {
  division = divide_hectares(2, [51.1, 48.9])
  expect places(division, digits: 9) == [112.2]
    and piece_areas(division, digits: 6)[0] == [10_000.0, 220.0]
  expect [105.0, 112.0].has(places(divide_hectares(2, [51.0, 49.0]), digits: 9)[0])
}

test "cuts stay exact beside a share that's too small for the move, however small it is" {
  expect places(divide_hectares(2, [50.5, 1.0, 48.5]), digits: 9) == [111.0, 113.0]
  expect places(divide_hectares(2, [50.5, each(1e-20, 5e-324), 49.5]), digits: 9) == [111.0, 111.0]
}

test "both of a share's cuts move only if it's then within the tolerance" {
  both = divide_hectares(3, [102.0, 100.0, 98.0])
  expect places(both, digits: 9) == [105.0, 215.0]
  expect piece_areas(both, digits: 6) == [[10_000.0], [10_000.0], [10_000.0]]

  first = divide_hectares(3, [102.0, 96.0, 102.0])
  expect places(first, digits: 9) == [105.0, 208.0]
  expect piece_areas(first, digits: 6) == [[10_000.0], [9800.0], [10_000.0, 200.0]]
  expect first.shares.map(share => share.is_disconnected()) == [false, false, true]
}

test "a move at the very limit doesn't keep other cuts out of their roads" {
  // The second cut would use all of the tolerance, and the last nine tenths of it.
  first = 20.0 + F64(each(0..40)) / 7.0
  shares = [first, 104.0 - first, 30.0, 69.6, 196.4]
  found = places(divide_hectares(4, shares), digits: 9)
  expect [105.0, 114.0].has(found[1]) and found[3] == 215.0
}

test "a ray moves into a gap though the fan's start splits a plot" {
  layout = Layout.fan_from(point(160.0, each(-1e3, -1e9)), point(0.0, 1.0))
  division = divide(hectares(2), [25.9, 74.1], layout, tolerance: 0.01)
  expect division.cuts[0].segments == [] and piece_counts(division) == [1, 2]
}

// On this map, a corner's rounding is worth more than a third of the tolerance. A speck of a share
// keeps the cut from moving to the road, but it's near enough to go through the corners beside it.
test "a cut that rounding puts on a gap's edge goes in the middle" {
  plots = [solid(box(5e6, 0.0, 5e6 + 1.0, 1.0)), solid(box(5e6 + 3.0, 0.0, 5e6 + 4.0, 1.0))]
  var shares = halves_off_by(each(-0.6e-9, 0.6e-9))
  if each(false, true) { shares.insert(1, 1e-30) }
  division = divide(plots, shares, rightward)
  expect areas(division) == shares.map(share => (2.0 * share).round())
  expect division.cuts.all(cut => cut.origin.x == 5e6 + 2.0)
}

// The sliver is so thin that a cut in it is within rounding of the roads on both sides.
test "a cut that rounding puts on the edges of two gaps goes in the later" {
  sliver = solid(box(5e6 + 2.0, 0.0, 5e6 + 2.0 + 1e-9, 2.0))
  plots = [solid(box(5e6, 0.0, 5e6 + 1.0, 1.0)), sliver, solid(box(5e6 + 3.0, 0.0, 5e6 + 4.0, 1.0))]
  division = divide(plots, [0.5, 1e-30, 0.5], rightward)
  expect division.cuts.all(cut => cut.origin.x.is_near(5e6 + 2.5, 1e-8))
}

test "a horizontal or vertical cut's corners are exactly on it" {
  plot = [solid(ring([0.1, 0.3, 0.9, 0.1, 0.7, 1.3]))]
  for cut in divide(plot, List.filled(20, 1.0), each(upward, rightward)).cuts {
    [Segment { from, to }] = cut.segments else panic("a triangle is convex")
    expect [from, to].all(end => cut.direction.cross(end - cut.origin) == 0.0)
  }
}

test "a tolerance that the coordinates can't meet is refused" {
  coarse = [solid(box(0.0, 1e15, 1.0, 1e15 + 10.0))]
  expect divide(coarse, [1.0, 2.0], upward) fails :out_of_precision
  expect areas(divide(coarse, [1.0, 2.0], upward, tolerance: 0.01)) == [3.375, 6.625]
}

test "bad arguments are refused" {
  plot = [square_with([])]
  (nan, infinity) = (F64.nan(), F64.infinity())
  for bad in [-1.0, nan, infinity] {
    expect divide(plot, [1.0, bad], upward) fails :bad_share(1)
    expect divide(plot, [1.0], upward, tolerance: bad) fails :bad_tolerance
  }

  for bad in [0.0, nan, infinity] {
    expect divide(plot, [1.0], :parallel(point(0.0, bad))) fails :bad_direction
  }

  expect divide(plot, [1.0], upward, tolerance: 0.0) fails :bad_tolerance
  expect divide(plot, [], upward) fails :bad_share_total
  expect divide(plot, [0.0, 0.0], upward) fails :bad_share_total
  expect divide(plot, [1e308, 1e308], upward) fails :bad_share_total
  expect divide([solid(box(0.0, 0.0, 1e-160, 1e-160))], [1.0], upward) fails :no_area
}

test "a fan from the middle of a square cuts it like a pie" {
  center = point(2.0, 2.0)
  division = divide([square_with([])], [1.0, 2.0, 5.0], :fan(center))
  expect angles(division, digits: 9) == [45.0, 135.0] and piece_counts(division) == [1, 1, 1]
  expect normalized(division.shares[0].pieces[0]) == solid(ring([2.0, 2.0, 4.0, 2.0, 4.0, 4.0]))
  expect division.start?.segments == [Segment { from: center, to: point(4.0, 2.0) }]

  from_top = divide([square_with([])], [1.0, 3.0], :fan_from(center, point(0.0, 5.0)))
  expect angles(from_top, digits: 9) == [180.0] and from_top.start?.direction == point(0.0, 1.0)
}

test "a fan from outside sweeps from one side of the polygon to the other" {
  division = divide([square_with([])], [1.0, 1.0], :fan(point(each(-3.0, -1e4, 0.0), 2.0)))
  expect angles(division, digits: 9) == [0.0] and piece_counts(division) == [1, 1]
  expect division.shares[0].pieces[0].outline.all(corner => corner.y < 2.000001)
  expect division.start?.segments == []
}

test "every share of a fan from a well on the boundary reaches the well" {
  plot = solid(ring([0.1, 0.1, 0.7, 0.3, 0.2, 0.9]))
  well = plot.outline[0].mix(plot.outline[1], F64(each(0..=10)) / 10.0)
  division = divide([plot], [1.0, 1.0, 1.0], :fan(well))
  expect piece_counts(division) == [1, 1, 1]
  expect division.shares.all(share => share.pieces[0].outline.has(division.cuts[0].origin))
}

test "a ray that could lie anywhere in an empty angle goes in the middle" {
  plots = [solid(box(1.0, 0.0, 2.0, 1.0)), solid(box(-1.0, 1.0, 0.0, 2.0))]
  division = divide(plots, [1.0, 1.0], :fan(point(0.0, 0.0)))
  expect angles(division, digits: 9) == [67.5] and start_angle(division, digits: 9) == 247.5
}

test "a ray that rounding puts on an empty angle's edge goes in the middle" {
  side = each(-1.0, 1.0)
  plots = [box(5e6 + side, 0.0, 5e6 + 2.0 * side, 1.0), box(5e6 - side, 1.0, 5e6, 2.0)]
  var shares = halves_off_by(side * 4e-10)
  if each(false, true) { shares.insert(1, 1e-30) }
  division = divide(plots.map(plot => solid(plot)), shares, :fan(point(5e6, 0.0)))
  expect areas(division) == shares.map(share => (2.0 * share).round())
  expect angles(division, digits: 9).all(angle => angle == 90.0 - side * 22.5)
}

test "a fan starts in the widest of several empty angles, wherever the x axis is" {
  // From the pivot, these lie from 0 to 30 degrees, from 70 to 100 and from 220 to 300.
  turn = F64(15 * each(0..24))
  plots = [(0.0, 30.0), (70.0, 100.0), (220.0, 300.0)].map(((from, to)) => {
    (first, last) = (heading((turn + from).to_radians()), heading((turn + to).to_radians()))
    solid([first, first * 2.0, last])
  })

  shares = [plots[2].area(), plots[0].area(), plots[1].area()]
  division = divide(plots, shares, :fan(point(0.0, 0.0)))
  expect start_angle(division, digits: 9) == (turn + 160.0).floor_mod(360.0)
  expect angles(division, digits: 9) == [330.0, 50.0].map(angle => (turn + angle).floor_mod(360.0))
}

test "a half dial's needle rests in the empty half when the dial is full" {
  dial = Layout.fan_from(point(2.0, 0.0), point(1.0, 0.0))
  expect angles(divide([square_with([])], [0.0, 1.0, 0.0], dial), digits: 9) == [0.0, 270.0]
}

test "a start that's in a gap stays where it was put" {
  layout = Layout.fan_from(point(2.0, 0.0), point(-1.0, -1.0))
  division = divide([square_with([])], [0.0, 1.0, 0.0], layout)
  expect start_angle(division, digits: 9) == 225.0 and angles(division, digits: 9) == [270.0, 225.0]
}

test "a fan's start has all of its segments, and so has a cut that comes back to it" {
  layout = Layout.fan_from(point(7.0, 0.0), point(-1.0, 0.0))
  division = divide(row_of_plots(), [0.0, 1.0, each(0.0, 1.0), 0.0], layout)
  expected: List<(F64, F64)> = [(6.0, 5.0), (4.0, 3.0), (2.0, 1.0)]
  expect division.start?.extents() == expected
  expect division.cuts[0].extents() == expected and division.cuts[2].extents() == expected
}

test "a share that goes all the way around isn't slit at the start" {
  frame = square_with([box(1.0, 1.0, 3.0, 3.0)])
  pivot = each(point(2.0, 2.0), point(0.5, 2.0))
  division = divide([frame], [0.0, 1.0, 0.0], :fan_from(pivot, point(1.0, 0.0)))
  expect piece_counts(division) == [0, 1, 0] and areas(division) == [0.0, 12.0, 0.0]
  expect division.shares[1].pieces[0].holes.size == 1
}

test "pieces that meet only at the pivot are disconnected" {
  layout = Layout.fan_from(point(2.0, 0.0), point(0.0, 1.0))
  expect piece_counts(divide([square_with([])], [3.0, 1.0], layout)) == [2, 1]
}

test "a bad pivot or start is refused" {
  (plot, nowhere) = ([square_with([])], point(0.0, each(F64.nan(), F64.infinity(), 1e101)))
  expect divide(plot, [1.0], :fan(nowhere)) fails :bad_pivot
  expect divide(plot, [1.0], :fan_from(nowhere, point(1.0, 0.0))) fails :bad_pivot
  expect divide(plot, [1.0], :fan_from(point(1.0, 1.0), point(0.0, 0.0))) fails :bad_direction
}

test "a problem says where it is" {
  _ = divide([square_with([[]])], [1.0], upward) catch e {
    expect "{e}" == "hole 0 of part 0 has fewer than three corners"
    return
  }

  expect false
}

fn complaint(parts: [Polygon], shares: [F64] = [1.0]) -> Text {
  _ = divide(parts, shares, upward) catch e { return "{e}" }
  "none"
}

test "a problem names the ring, the corner or the share that's at fault" {
  (plot, nan) = (square_with([]), F64.nan())
  holed = Polygon { outline: box(5.0, 0.0, 9.0, 4.0), holes: [box(6.0, 1.0, 7.0, 2.0), []] }
  expect complaint([plot, holed]) == "hole 1 of part 1 has fewer than three corners"
  expect complaint([plot, solid(box(5.0, 0.0, 6.0, nan))])
    == "the outline of part 1 has a coordinate that isn't between -1e100 and 1e100"
  expect complaint([plot, solid(box(4.0, 1.0, 5.0, 2.0))])
    == "two edges run along each other from (4, 1)"
  expect complaint([square_with([box(5.0, 1.0, 6.0, 2.0)])])
    == "at the corner (5, 1), an edge crosses another or a ring is misplaced"
  expect complaint([plot], [1.0, 2.0, -1.0]) == "share 2 is negative or isn't finite"
}
