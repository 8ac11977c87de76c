import ./faces { find_faces }
import ./figures { at, box, letter_u, ring, square_with }
import ./sweep { parallel_boundary }

// Cuts a polygon that stands on the x axis at some heights.
fn slice(polygon: Polygon, heights: [F64]) -> Carving {
  carve(parallel_boundary(find_faces([polygon]), at(1.0, 0.0)), heights)
}

fn Carving.areas(self) -> List<List<F64>> { @bands.map(band => band.map(piece => piece.area())) }

// Returns where each segment of a cut starts and stops.
fn Carving.extents(self, cut: Int) -> List<(F64, F64)> {
  @segments[cut].map(segment => (segment.from.x, segment.to.x))
}

test "a cut across both arms of a U leaves two pieces above it" {
  carving = slice(letter_u(), [0.0, 2.0, 3.0])
  expect carving.areas() == [[5.0], [1.0, 1.0]]
  expect carving.extents(1) == [(0.0, 1.0), (2.0, 3.0)]
  expect carving.extents(0) == [] and carving.extents(2) == []
}

test "a cut along an edge leaves no sliver, even if rounding has tilted the edge" {
  carving = slice(letter_u(1.0 + each(-1.0, 0.0, 1.0) * F64.epsilon()), [0.0, 1.0, 3.0])
  expect carving.bands.map(band => band.size) == [1, 2]
  expect carving.extents(1) == [(0.0, 1.0), (2.0, 3.0)]
}

test "a hole stays a hole unless a cut opens it" {
  frame = square_with([box(1.0, 1.0, 3.0, 2.0)])
  expect slice(frame, [0.0, 3.0, 4.0]).bands.map(band => band[0].holes.size) == [1, 0]

  carving = slice(frame, [0.0, 1.0, 2.0, 4.0])
  expect carving.areas() == [[4.0], [1.0, 1.0], [8.0]]
  expect carving.bands.all(band => band.all(piece => piece.holes.is_empty()))
}

test "a hole whose tip touches a cut is still a hole, and one that touches two parts the band" {
  diamond = square_with([ring([2.0, 1.0, 3.0, 2.0, 2.0, 3.0, 1.0, 2.0])])
  expect slice(diamond, [0.0, 1.0, 4.0]).bands.map(band => band[0].holes.size) == [0, 1]
  expect slice(diamond, [0.0, 1.0, 3.0, 4.0]).areas() == [[4.0], [3.0, 3.0], [4.0]]
}

test "holes that touch each other on a cut are kept apart" {
  holes = [ring([2.0, 1.0, 1.5, 3.0, 0.5, 3.0]), ring([2.0, 1.0, 3.5, 3.0, 2.5, 3.0])]
  areas = slice(square_with(holes), [0.0, 1.0, 3.0, 4.0]).areas()
  expect areas.map(band => band.sorted()) == [[4.0], [1.0, 2.5, 2.5], [4.0]]
}
