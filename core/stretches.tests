import ./faces { find_faces }
import ./fan { fan_boundary }
import ./figures { at, box, ring, solid, square_with, zone }
import ./gaps { find_gaps }
import ./shape { Polygon }
import ./sweep { parallel_boundary }
import ./valuation { value_by_zones }
import ./worth { find_worth }
import ./zones { Zone }

// Returns where a cut goes in each stretch, as a height or in degrees, and the value before it.
fn rests(parts: [Polygon], zones: [Zone], pivot: Point? = none) -> List<(F64, F64)> {
  faces = find_faces(parts)
  boundary = match pivot {
    some(origin) => fan_boundary(faces, origin, none)
    none => parallel_boundary(faces, at(1.0, 0.0))
  }

  valuation = value_by_zones(boundary, find_gaps(boundary), find_worth(parts, faces, zones))
  valuation.stretches.map(stretch => {
    rest = if pivot is none { stretch.rest } else { stretch.rest.to_degrees() }
    (rest.round_to(9), stretch.value_before.round_to(9))
  })
}

fn slab(bottom: F64, top: F64) -> Polygon { solid(box(0.0, bottom, 1.0, top)) }
fn easement(bottom: F64, top: F64) -> Zone { zone(box(0.0, bottom, 1.0, top), 0.0) }

test "worthless ground is a stretch only if it's all the way across, with value on both sides" {
  expect rests([slab(0.0, 9.0)], [easement(2.0, 3.0), easement(3.0, 6.0)]) == [(4.0, 2.0)]
  expect rests([slab(0.0, 9.0)], [easement(0.0, 3.0), easement(6.0, 9.0)]) == []
  expect rests([slab(0.0, 9.0)], [zone(box(0.0, 2.0, 0.999, 6.0), 0.0)]) == []
}

test "a cut goes to a stretch's widest road, or on a tie the earlier" {
  for (next, rest) in [(0.75, 0.25), (0.8, 0.25), (0.81, 0.755)] {
    plots = [slab(0.0, 0.2), slab(0.3, 0.7), slab(next, 1.0)]
    expect rests(plots, [easement(0.1, 0.9)]) == [(rest, 0.1)]
  }
}

test "a gap that rounding opened isn't a road" {
  plots = [slab(0.0, 0.3), slab(0.1 + 0.2, 1.0)]
  expect rests(plots, [easement(0.1, 0.9)]) == [(0.5, 0.1)]
}

test "a hairline doesn't break a stretch, whether it runs along the cut or across it" {
  (crack, is_hairline) = each((1e-15, true), (9e-13, true), (1e-10, false))
  along = rests([slab(0.0, 9.0)], [easement(2.0, 3.0), easement(3.0 + crack, 6.0)])
  expect along == if is_hairline { [(4.0, 2.0)] } else { [(2.5, 2.0), (4.5, 2.0)] }

  across = rests([slab(0.0, 9.0)], [zone(box(crack, 2.0, 1.0, 6.0), 0.0)])
  expect across == if is_hairline { [(4.0, 2.0)] } else { [] }
}

test "a worthless hairline isn't a stretch" {
  expect rests([slab(0.0, 9.0)], [easement(3.0, 3.0 + 1e-12)]) == []
}

test "a fan's stretch may reach the pivot, to within a hairline" {
  pivot = at(2.0 + each(-1e-13, 0.0, 1e-13), 2.0 + each(-1e-13, 0.0, 1e-13))
  expect rests([square_with([])], [zone(box(0.0, 2.0, 2.0, 4.0), 0.0)], pivot) == [(135.0, 4.0)]
  expect rests([square_with([])], [zone(box(0.0, 0.0, 2.0, 4.0), 0.0)], pivot) == [(180.0, 4.0)]
}

test "no stretch runs across a fan's start" {
  wedge = zone(ring([2.0, 2.0, 4.0, 0.0, 4.0, 3.0]), 0.0)
  expect rests([square_with([])], [wedge], at(2.0, 2.0)) == []
}

// The hairline's end is then part of a patch that's much thicker elsewhere.
test "a hairline along an edge that's all but vertical doesn't shorten a stretch" {
  (lean, side) = (each(1e-3, 1e-6, 1e-9, 1e-12), each(-1.0, 1.0))
  edge = [0.0, 2.0, 6.0, 9.0].map(y => at(1.0 + side * lean * y, y))
  crack = at(5e-13, 0.0)
  field = solid([at(0.0, 0.0), edge[0], edge[3], at(0.0, 9.0)])
  drawn = zone([at(0.0, 2.0), edge[1] - crack, edge[2] - crack, at(0.0, 6.0)], 0.0)
  expect rests([field], [drawn]).map(rest => rest.0) == [4.0]
}

test "the value before a stretch is right, though a hairline crosses its middle" {
  (below, above) = (4.0 - 1e-13, 4.0 + 1e-13)
  lower = zone(ring([0.0, 2.0, 1.0, 2.0, 1.0, each(below, above), 0.0, below]), 0.0)
  expect rests([slab(0.0, 9.0)], [lower, easement(above, 6.0)]) == [(4.0, 2.0)]
}
