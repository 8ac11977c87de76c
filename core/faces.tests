import ./figures { at, box, ring, solid, square_with }

// Returns the signed area of each walk of each face.
fn areas(parts: [Polygon]) -> List<List<F64>> {
  find_faces(parts).map(face => face.walks.map(walk => signed_area(walk)))
}

test "rings may wind either way, and repeat a corner" {
  outline = box(0.0, 0.0, 4.0, 4.0) + [at(0.0, 4.0), at(0.0, 0.0)]
  hole = box(1.0, 1.0, 2.0, 2.0)
  polygon = Polygon {
    outline: if each(true, false) { outline.reversed() } else { outline },
    holes: [if each(true, false) { hole.reversed() } else { hole }],
  }

  expect areas([polygon]) == [[16.0, -1.0]]
}

test "an island in a hole, and parts that meet at a point, are faces of their own" {
  lake = square_with([box(1.0, 1.0, 3.0, 3.0)])
  expect areas([lake, solid(box(1.5, 1.5, 2.5, 2.5))]) == [[16.0, -4.0], [1.0]]
  expect areas([square_with([]), solid(box(4.0, 4.0, 5.0, 5.0))]) == [[16.0], [1.0]]
}

test "a hole that touches the outline joins its walk, and one that touches twice parts the face" {
  expect areas([square_with([ring([2.0, 0.0, 3.0, 1.0, 1.0, 1.0])])]) == [[15.0]]
  expect areas([square_with([ring([2.0, 0.0, 2.0, 4.0, 3.0, 2.0])])]) == [[8.0], [6.0]]
}

test "a polygon with no well-defined inside is refused" {
  expect areas([solid(ring([0.0, 0.0, 2.0, 2.0, 2.0, 0.0, 0.0, 2.0]))]) fails :tangled(_)

  // This figure of eight crosses itself at a corner.
  eight = ring([0.0, 0.0, 1.0, 1.0, 3.0, 3.0, 3.0, -1.0, 1.0, 1.0, 0.0, 2.0])
  expect areas([solid(eight)]) fails :tangled(_)

  (large, small) = (box(1.0, 1.0, 3.0, 3.0), box(1.5, 1.5, 2.5, 2.5))
  outside = box(5.0, 1.0, 6.0, 2.0)
  expect areas([square_with([outside])]) fails :tangled(_)
  expect areas([square_with([box(3.0, 1.0, 5.0, 2.0)])]) fails :tangled(_)
  expect areas([square_with([large, small])]) fails :tangled(_)
  expect areas([square_with([]), solid(small)]) fails :tangled(_)
  expect areas([square_with([]), Polygon { outline: outside, holes: [small] }]) fails :tangled(_)
}

test "edges that cross just where there's a corner are refused, whichever way up they are" {
  trefoil = ring([3.0, 2.0, 2.0, 0.0, 0.0, 4.0, 2.0, 3.0, 0.0, 1.0, 0.0, 2.0, 1.0, 2.0])
  turned = trefoil.map(corner => corner.perpendicular())
  expect areas([solid(turned)]) fails :tangled(_)
  expect areas([solid(trefoil)]) fails :tangled(_)
}

test "edges may not run along each other" {
  expect areas([solid(ring([0.0, 0.0, 1.0, 1.0, 2.0, 2.0]))]) fails :edges_overlap(_)
  expect areas([square_with([]), solid(box(4.0, 1.0, 5.0, 2.0))]) fails :edges_overlap(_)
}

test "a bad ring is named" {
  expect areas([]) fails :no_area
  expect areas([solid([])]) fails :too_few_corners(RingName { part: 0, hole: none })
  expect areas([square_with([ring([1.0, 1.0, 2.0, 2.0, 1.0, 1.0])])]) fails :too_few_corners(
    RingName { part: 0, hole: some(0) }
  )

  bad = each(F64.nan(), F64.infinity(), -2e100)
  expect areas([square_with([]), solid(box(5.0, 5.0, 6.0, bad))]) fails :bad_coordinate(RingName {
    part: 1,
    hole: none,
  })
}
