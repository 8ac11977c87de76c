// Divides narrow banks around winding lakes. There's hardly any ground to tell which piece a lake
// belongs to, and none where the two touch.

import random { Rng }
import ../../areacut { Point, Polygon, divide, point }
import ../../core/faces { find_faces }
import ../../core/shape { Ring }
import ../helpers/cover { find_flaw }
import ../helpers/random_inputs { any_layout }
import ../helpers/readings { all_pieces }
import ../model/clipping { area }

// On so small a grid, many corners are level with each other and with the lake's middle.
fn grid_point(edit rng: Rng) -> Point { point(F64(rng.below(7)), F64(rng.below(7))) }

// Returns a counterclockwise ring that doesn't touch itself.
fn winding_lake(edit rng: Rng) -> Ring {
  var lake: Ring = [point(2.0, 2.0), point(4.0, 3.0), point(3.0, 4.0)]
  for _ in 0..rng.below(60) {
    var grown = copy lake
    corner = grid_point(edit rng)
    grown.insert(rng.below(lake.size), corner)
    if lake.has(corner) or area(grown) <= 0.0 { continue }

    faces = find_faces([Polygon { outline: grown }]) catch _ { continue }
    if faces.size == 1 and faces[0].walks[0].size == grown.size { lake = grown }
  }

  lake
}

// The bank narrows to nothing at the corner `pinch`, if the lake has one with that number.
fn bank_around(lake: Ring, pinch: Int) -> Polygon {
  outline = List.filled_by(lake.size, i => {
    (before, after) = (lake[(i + lake.size - 1) % lake.size], lake[(i + 1) % lake.size])
    (a, b) = (outward(before, lake[i]), outward(lake[i], after))
    if i == pinch { lake[i] } else { lake[i] + (a + b) * (1e-4 / (1.0 + a.dot(b))) }
  })

  Polygon { outline, holes: [lake] }
}

fn outward(from: Point, to: Point) -> Point { (from - to).perpendicular().normalize_or_zero() }

test "the pieces make up the bank of any lake, wherever the two touch" (seed: u32) {
  var rng = random.new(seed)
  lake = winding_lake(edit rng)
  for pinch in 0..=lake.size {
    bank = bank_around(lake, pinch)
    (pivot, direction) = (grid_point(edit rng), point(F64(rng.below(5) - 2), 1.0))
    layout = any_layout(edit rng, pivot, direction)
    for count in 1..=2 {
      // So loose a tolerance leaves it to this test to notice a lake that's given out as ground.
      division = divide([bank], List.filled(count, 1.0), layout, tolerance: 1e9)
      expect find_flaw([bank], all_pieces(division), 1e-13) is none
    }
  }
}
