import ./figures { at, box, letter_u, ring, solid }

fn strands_of(polygon: Polygon) -> Strands {
  var strands = Strands { left: 0.0, right: 3.0 }
  strands.add(polygon, :zone(0))
  strands
}

// Returns the height of each strand that's at `x`.
fn Strands.heights(self, x: F64) -> List<F64> {
  crossed = @edges.filter(edge => edge.left <= x < edge.right).sorted_by(edge => edge.strand)
  crossed.map(edge => edge.height_at(Wide(x)).high)
}

test "a strand jumps at a vertical edge" {
  strands = strands_of(letter_u())
  expect strands.layers.size == 2
  expect [0.5, 1.5, 2.5].map(x => strands.heights(x)) == [[3.0, 0.0], [1.0, 0.0], [3.0, 0.0]]
  expect strands.corners.sorted_by(corner => corner.x).map(corner => corner.change)
    == [:start(3, 0), :bend(2), :bend(1), :end(0, 1)]
}

test "what's beyond the left and the right is left out" {
  expect strands_of(solid(box(3.0, 0.0, 5.0, 1.0))).corners == []
  expect strands_of(solid(box(-9.0, 0.0, 9.0, 1.0))).corners.map(corner => corner.x) == [3.0, 0.0]
}

test "an edge from far away passes just where it should" {
  far = each(1e3, 1e20, 3e99)
  triangle = solid(ring([-far, -far, 2.0 * far, -far, 2.0 * far, 2.0 * far]))
  expect strands_of(triangle).heights(0.1) == [0.1, -far]
}

test "edges along one line have no clearance, and a hairline has some" {
  long = strands_of(solid([at(-3.0, -1.0), at(9.0, 3.0), at(0.0, 5.0)])).edges[0]
  (end, is_along) = each((1.0, true), (1.0 + F64.epsilon(), false))
  short = strands_of(solid([at(0.0, 0.0), at(3.0, end), at(0.0, 5.0)])).edges[0]
  for x in [0.1, 1.0, 2.9] {
    expect (long.clearance(short, Wide(x)) == Wide(0.0)) == is_along
  }
}

test "of two edges from one corner, the steeper passes above the other" {
  [flat, _, steep] =
    strands_of(solid(ring([0.0, 0.0, 3.0, 1.0, 1.0, 2.0]))).edges else panic("a triangle has three")
  expect steep.passes_above(flat, Wide(0.0)) and not flat.passes_above(steep, Wide(0.0))
  expect not flat.passes_above(flat, Wide(0.0))
}
