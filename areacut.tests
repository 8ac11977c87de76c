// There's one result per share, in order, with its pieces. The other rules are in test/rules/.

import ./core/figures { box, letter_u, ring, solid, square_with }
import ./test/helpers/fields { rightward, row_of_plots, upward }
import ./test/helpers/readings { areas, extents, normalized, piece_counts }

test "a gauge fills to forty percent" {
  division = divide([solid(box(0.0, 0.0, 2.0, 10.0))], [40.0, 60.0], upward)
  expect division.shares.map(share => share.target) == [8.0, 12.0]
  expect division.shares.map(share => share.pieces.map(piece => normalized(piece)))
    == [[solid(box(0.0, 0.0, 2.0, 4.0))], [solid(box(0.0, 4.0, 2.0, 10.0))]]

  surface = Segment { from: point(0.0, 4.0), to: point(2.0, 4.0) }
  expect division.cuts
    == [Cut { origin: surface.from, direction: point(1.0, 0.0), segments: [surface] }]
}

test "shares come in the order given, each to the left of the last" {
  plot = [solid(box(0.0, 0.0, 8.0, 1.0))]
  expect divide(plot, [1.0, 5.0, 2.0], rightward).cuts.map(cut => cut.origin.x) == [1.0, 6.0]

  leftward = Layout.parallel(point(0.0, each(1.0, 1e300, 1e-320)))
  expect divide(plot, [1.0, 5.0, 2.0], leftward).cuts.map(cut => cut.origin.x) == [7.0, 2.0]
}

test "a share of nothing has a result with no pieces" {
  division = divide([square_with([])], [0.0, 1.0, 0.0, 0.0, 3.0, 0.0], upward)
  expect areas(division) == [0.0, 4.0, 0.0, 0.0, 12.0, 0.0]
  expect piece_counts(division) == [0, 1, 0, 0, 1, 0]
  expect division.cuts.map(cut => cut.origin.y) == [0.0, 1.0, 1.0, 1.0, 4.0]
  expect division.shares.all(share => not share.is_disconnected())
}

test "one share is the whole polygon" {
  division = divide([square_with([box(1.0, 1.0, 2.0, 2.0)])], [0.3], upward)
  expect areas(division) == [15.0] and division.cuts == []
}

test "a disconnected share is noted, and has its largest piece first" {
  division = divide([letter_u()], [5.0, 2.0], upward)
  expect division.shares.map(share => share.is_disconnected()) == [false, true]

  plots = [solid(box(0.0, 0.0, 1.0, 1.0)), solid(box(2.0, 0.0, 5.0, 1.0))]
  expect divide(plots, [1.0], upward).shares[0].pieces.map(piece => piece.area()) == [3.0, 1.0]
}

test "pieces are ranked by their area without their holes" {
  frame = square_with([box(0.5, 0.5, 3.5, 3.5)])
  plots = [solid(box(5.0, 0.0, 6.0, 1.0)), frame, solid(box(7.0, 0.0, 10.0, 3.0))]
  pieces = divide(plots, [1.0], each(upward, rightward, :fan(point(2.0, 2.0)))).shares[0].pieces
  expect pieces.map(piece => piece.area()) == [9.0, 7.0, 1.0]
}

test "a cut's segments are in order along it, whichever way it runs" {
  expect extents(divide(row_of_plots(), [1.0, 1.0], upward).cuts[0])
    == [(1.0, 2.0), (3.0, 4.0), (5.0, 6.0)]

  downward = Layout.parallel(point(-1.0, 0.0))
  expect extents(divide(row_of_plots(), [1.0, 1.0], downward).cuts[0])
    == [(6.0, 5.0), (4.0, 3.0), (2.0, 1.0)]
}

test "a horizontal or vertical cut's corners are exactly on it" {
  plot = [solid(ring([0.1, 0.3, 0.9, 0.1, 0.7, 1.3]))]
  for cut in divide(plot, List.filled(20, 1.0), each(upward, rightward)).cuts {
    [Segment { from, to }] = cut.segments else panic("a triangle is convex")
    expect [from, to].all(end => cut.direction.cross(end - cut.origin) == 0.0)
  }
}
