// Divides plots by fans from up to 1e17 away, where small features are within rounding of a cut.

import random { Rng }
import ../../areacut { Layout, Polygon, divide, point }
import ../../core/faces { find_faces }
import ../../core/figures { box, ring, solid }
import ../helpers/cover { find_flaw }
import ../helpers/random_inputs { any_fan }
import ../helpers/readings { all_pieces }
import ../model/mosaic { map_rings }

// A plot with slanted ends, that the x axis halves. Along it there may be a pond, a jetty and an
// island, whose areas are the same, so that losing one can hide filling in another.
fn waterfront(edit rng: Rng) -> List<Polygon> {
  half = [0.125, 1e-3, 1e-6][rng.below(3)]
  var outline = ring([9.0, 5.0, 0.0, 5.0, 1.0, -5.0, 10.0, -5.0])
  if rng.chance(0.5) {
    outline += ring([9.5, -half, 10.0, -half, 10.0, half, 9.5, half])
  }

  var parts: List<Polygon> = [solid(outline)]
  if rng.chance(0.5) { parts[0].holes.push(box(4.0, -half, 4.5, half)) }
  if rng.chance(0.5) { parts.push(solid(box(12.0, -half, 12.5, half))) }
  parts
}

test "from any pivot and at any tolerance, the pieces make up the plot or it's refused" (
  seed: u32,
) {
  var rng = random.new(seed)
  axis = [point(1.0, 0.0), point(0.0, -1.0), point(0.6, 0.8)][rng.below(3)]
  parts = map_rings(waterfront(edit rng), corners => corners.map(corner => corner.rotate(axis)))
  distance = F64(10).powi(rng.below(18))
  pivot = point(-distance, [0.0, 1.7][rng.below(2)]).rotate(axis)
  layout = any_fan(edit rng, pivot, axis)
  shares = List.filled(1 + rng.below(4), 1.0)
  tolerance = [1e-6, 0.01, 1e9][rng.below(3)]

  division = divide(parts, shares, layout, tolerance) catch :out_of_precision {
    // From any nearer, even the thinnest pond is well clear of rounding.
    expect distance > 1e7
    return
  }

  expect find_flaw(parts, all_pieces(division), 1e-14) is none
}

// Pieces whose edges all match up can still cover a pond, if one of them crosses itself.
test "a far pivot's cut never strays across the edge of a pond" (seed: u32) {
  var rng = random.new(seed)
  ponds = List.filled_by(3, i => {
    List.filled_by(3, _ => point(1.0 + 3.0 * F64(i) + 2.0 * rng.float(), rng.float() - 0.5))
  })

  plot = Polygon { outline: box(0.0, -5.0, 10.0, 5.0), holes: ponds }
  for step in 1..=20 {
    layout = Layout.fan(point(F64(step) * 5e12, 0.0))
    division = divide([plot], [1.0, 1.0], layout, 1.0) catch :out_of_precision { continue }
    pieces = all_pieces(division)
    expect find_flaw([plot], pieces, 1e-14) is none
    for piece in pieces { expect find_faces([piece]) succeeds }
  }
}
