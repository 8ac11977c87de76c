import random
import ./figures { box, letter_u, ring, solid }

test "each hole goes to the outline around it" {
  // The small square lies in the bay of the U, so their boxes overlap.
  u = ring([0.0, 0.0, 9.0, 0.0, 9.0, 9.0, 7.0, 9.0, 7.0, 2.0, 2.0, 2.0, 2.0, 9.0, 0.0, 9.0])
  square = box(3.0, 3.0, 6.0, 6.0)
  in_square = box(4.0, 4.0, 5.0, 5.0).reversed()
  in_arm = box(0.5, 4.0, 1.5, 5.0).reversed()
  expect assemble([in_square, u, in_arm, square])
    == [Polygon { outline: u, holes: [in_arm] }, Polygon { outline: square, holes: [in_square] }]
}

test "a walk that touches itself from inside gives an outline and a hole" {
  walk = ring([0.0, 0.0, 2.0, 0.0, 1.0, 1.0, 3.0, 1.0, 2.0, -0.0, 4.0, 0.0, 2.0, 4.0])
  expect assemble([walk]) == [
    Polygon {
      outline: ring([0.0, 0.0, 2.0, 0.0, 4.0, 0.0, 2.0, 4.0]),
      holes: [ring([2.0, 0.0, 1.0, 1.0, 3.0, 1.0])],
    },
  ]
}

test "a walk may come back to a corner of a ring that it has closed" {
  first = ring([0.0, 0.0, 2.0, 0.0, 1.0, 1.0])
  second = ring([0.0, 0.0, 1.0, -1.0, 2.0, 0.0, 1.0, -0.5])
  expect simple_rings(first + second) == [first, second]
}

test "a corner is the same whatever the sign of its zeros" {
  expect key_of(Point { x: -0.0, y: -0.0 }) == key_of(Point { x: 0.0, y: 0.0 })
}

test "the point that stands for a hole is inside it, wherever its ring starts" {
  (u, first) = (letter_u().outline, each(0..8))
  expect [0.5, 2.5].has(point_inside(u[first..] + u[..first]).x)
}

test "the point that stands for a hole keeps clear of its edges and its needles" {
  step = ring([0.0, 0.0, 1.0, 0.0, 1.0, 1.0, 9.0, 1.0, 9.0, 2.0, 0.0, 2.0])
  expect point_inside(step).y != 1.0

  needle = ring([0.0, 0.0, 4.0, 0.0, 4.0, 9.0, 2.0, 9.0, 2.0, 1.0, 1e-16, 1.0, 0.0, 9.0])
  expect point_inside(needle).x == 3.0
}

test "repeated points and rings with no area are dropped" {
  walk = ring([0.0, 0.0, 1.0, 0.0, 1.0, 0.0, 5.0, 0.0, 1.0, 0.0, 0.0, 1.0, 0.0, 0.0])
  flat = ring([3.0, 3.0, 4.0, 4.0, 5.0, 5.0])
  expect assemble([walk, flat]) == [solid(ring([0.0, 0.0, 1.0, 0.0, 0.0, 1.0]))]
}

test "a hole that's one unit in the last place high finds its outline" {
  bottom = each(1.0, 1.0 + F64.epsilon())
  hole = box(1.0, bottom, 2.0, bottom + F64.epsilon()).reversed()
  expect assemble([box(0.0, 0.0, 3.0, 3.0), hole])[0].holes == [hole]
}

test "many slanted outlines each get their own holes" (seed: u32) {
  var rng = random.new(seed)
  slant = rng.normal()
  pieces = List.filled_by(1 + rng.below(10), i => {
    (x, bottom, height) = (F64(i), F64(rng.below(4)), 1 + rng.below(5))
    holes = List.filled_by(rng.below(height + 1), j => {
      box(x + 0.2, bottom + F64(j) + 0.2, x + 0.6, bottom + F64(j) + 0.6).reversed()
    })

    outline = box(x, bottom, x + 0.9, bottom + F64(height))
    Polygon { outline: sheared(outline, slant), holes: holes.map(hole => sheared(hole, slant)) }
  })

  expect assemble(pieces.flat_map(piece => piece.holes + [piece.outline])) == pieces
}

fn sheared(ring: Ring, slant: F64) -> Ring { ring.map(p => Point { x: p.x + slant * p.y, y: p.y }) }
