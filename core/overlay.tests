import math
import ./figures { at, box, letter_u, ring, solid, square_with, zone }

fn value_of(polygon: Polygon, zones: [Zone]) -> F64 { appraise([[polygon]], zones)[0] }

test "only the polygon's own ground counts" {
  expect value_of(letter_u(), []) == 7.0
  expect value_of(letter_u(), [zone(box(-5.0, 2.0, 9.0, 9.0), 10.0)]) == 25.0
  expect value_of(letter_u(), [zone(box(1.0, 1.0, 2.0, 3.0), 1e100)]) == 7.0
}

test "ground under several zones is valued once" {
  (left, right) = (zone(box(0.0, 0.0, 3.0, 4.0), 2.0), zone(box(2.0, 0.0, 4.0, 4.0), 5.0))
  expect value_of(square_with([]), [left, right]) == 56.0
  expect value_of(square_with([]), [right, left, left]) == 44.0
}

test "each owner's ground is valued apart" {
  halves: List<List<Polygon>> = [
    [solid(box(0.0, 0.0, 2.0, 4.0))],
    [],
    [solid(box(2.0, 0.0, 4.0, 4.0))],
  ]
  expect appraise(halves, [zone(ring([0.0, 0.0, 4.0, 0.0, 4.0, 4.0]), 3.0)]) == [12.0, 0.0, 20.0]
}

test "a precious zone along a slanted edge adds nothing, unless it's a hairline inside" {
  plot = solid(ring([0.0, 0.0, 3.0, 0.0, 3.0, 1.0]))
  expect value_of(plot, [zone(ring([-21.0, -7.0, 12.0, 4.0, 0.0, 9.0]), 1e100)]) == 1.5

  inside = ring([0.0, 0.0, 3.0, 1.0 - F64.epsilon(), 0.0, 9.0])
  expect value_of(plot, [zone(inside, 1.0 / F64.epsilon())]).is_near(3.0, 1e-15)
}

test "an edge may be all but vertical" {
  (lean, reach) = (each(0.0, 3e-16, 1e-15), each(5.0, 1e17, 1e100))
  steep = [at(1.0 - lean, -reach), at(9.0, -reach), at(9.0, reach), at(1.0 + lean, reach)]
  expect value_of(square_with([]), [zone(steep, 2.0)]).is_near(28.0, 1e-14)
}

test "edges that are hidden, or off the ground, don't split patches" {
  hidden = zone(ring([1.0, -1.0, 3.0, 2.0, 2.0, 7.0]), 7.0)
  patches = find_patches([square_with([])], [hidden, zone(box(-1.0, -1.0, 5.0, 5.0), 2.0)])
  expect patches.map(patch => (patch.rate, patch.value)) == [(2.0, 32.0)]
  expect patches[0].corners[..] == box(0.0, 0.0, 4.0, 4.0)
}

test "the patches make up the ground, worthless or not" {
  zones = [zone(ring([-1.0, 0.5, 4.0, 1.5, 1.0, 4.0]), 0.0), zone(box(0.5, 0.5, 2.5, 2.0), 3.0)]
  patches = find_patches([letter_u()], zones)
  expect math.sum_of(patches, patch => solid(patch.corners).area()).is_near(7.0, 1e-14)
  expect patches.all(patch => patch.value.is_near(patch.rate * solid(patch.corners).area(), 1e-14))
}
