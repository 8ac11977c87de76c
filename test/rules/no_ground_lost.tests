// Together the pieces make up the polygon, or else the call is refused.

import math { tau }
import random { Rng }
import ../../areacut { Layout, Point, Polygon, divide, point }
import ../../core/faces { find_faces }
import ../../core/figures { box, ring, solid }
import ../../core/shape { Ring }
import ../helpers/cover { find_flaw }
import ../helpers/fields { heading, rightward, upward }
import ../helpers/random_inputs { any_fan, any_layout, any_tolerance, island, star }
import ../helpers/readings { all_pieces, areas, level_of, piece_counts }
import ../model/clipping { area }
import ../model/mosaic { edges, map_rings }

// The lake's corner at (2, 5) is halfway up it, and is also the tip of the inlet.
test "a lake that hooks around an inlet and touches it is kept" {
  plot = Polygon {
    outline: ring([0.0, 0.0, 3.0, 0.0, 3.0, 4.0, 2.0, 5.0, 4.0, 6.0, 5.0, 0.0])
      + ring([10.0, 0.0, 10.0, 10.0, 0.0, 10.0]),
    holes: [ring([2.0, 5.0, 4.0, 7.0, 6.0, 6.0, 7.0, 1.0, 8.0, 9.0, 1.0, 9.0])],
  }

  division = divide([plot], [1.0], upward, tolerance: each(0.5, 1e-9))
  expect areas(division) == [plot.area()]
  expect division.shares[0].pieces.map(piece => piece.holes.size) == [1]
}

test "a speck at either end isn't lost" {
  plots = [box(0.0, 0.0, 1.0, 1e-30), box(2.0, 0.0, 3.0, 1.0), box(4.0, 0.0, 5.0, 1e-30)]
  expect piece_counts(divide(plots.map(plot => solid(plot)), [1.0, 1.0], rightward)) == [2, 2]
}

// From so far away, every corner is within rounding of a cut, and no piece is left. Each share is
// smaller than the tolerance, so none of them misses its target by too much.
test "a division that loses the polygon is refused, however small its shares are" {
  plot = solid(ring([0.0, 0.0, 1.0, 0.3, 0.2, 1.0]))
  layout = Layout.fan(point(-1e16, -3e15))
  expect divide([plot], List.filled(200, 1.0), layout, tolerance: 0.01) fails :out_of_precision
}

test "a pond isn't given out as land, however far away the pivot is" {
  plot = Polygon { outline: box(0.0, 0.0, 10.0, 10.0), holes: [box(4.0, 4.9, 4.5, 5.1)] }
  pivot = point(each(-1e8, -1e14), 5.0)
  division = divide([plot], [1.0, 1.0], :fan(pivot), tolerance: 0.01) catch :out_of_precision {
    expect pivot.x == -1e14
    return
  }

  expect math.sum(areas(division)).is_near(99.9, 1e-9)
}

// From so far away, both banks are the same distance along the cut.
test "a far pivot's division across a narrow ditch is returned, since it loses nothing" {
  plot = Polygon { outline: box(0.0, 0.0, 10.0, 10.0), holes: [box(4.0, 1.0, 4.001, 9.0)] }
  layout = Layout.fan(point(each(-1e14, 1e14), 5.0))
  division = divide([plot], [1.0, 1.0], layout, tolerance: 0.01)
  expect math.sum(areas(division)).is_near(plot.area(), 1e-13)
}

test "a plot a meter wide in longitude and latitude isn't refused for its own rounding" {
  plot = solid(box(174.7, -41.3, 174.70001, -41.29999))
  division = divide([plot], [1.0, 2.0], :parallel(point(3.0, 1.0)), tolerance: 1e-6)
  expect piece_counts(division) == [1, 1]
}

test "the pieces make up the islands, and lie between their share's cuts" (seed: u32) {
  var rng = random.new(seed)
  parts = List.filled_by(1 + rng.below(6), i => {
    island(edit rng, point(F64(i % 3) * 5.0 + rng.float(), F64(i / 3) * 5.0 + rng.float()))
  })

  shares =
    List.filled_by(1 + rng.below([5, 30, 200][rng.below(3)]), _ => rng.float().powi(3) + 1e-4)
  (pivot, direction) = (point(rng.normal(), rng.normal()) * 4.0, heading(rng.float() * tau))
  layout = any_layout(edit rng, pivot, direction)
  division = divide(parts, shares, layout, any_tolerance(edit rng))

  pieces = all_pieces(division)
  expect find_flaw(parts, pieces, 1e-13) is none
  expect pieces.all(piece => find_faces([piece]).size == 1)

  cuts = division.cuts.map(cut => level_of(division, direction, cut.origin + cut.direction))
  limits = [-F64.infinity()] + cuts + [F64.infinity()]
  for i, share in division.shares {
    for corner in share.pieces.flat_map(piece => piece.outline).filter(corner => corner != pivot) {
      level = level_of(division, direction, corner)
      is_on_start = division.start is not none and min(level, tau - level) < 1e-9
      if is_on_start {
        expect i == 0 or i == shares.size - 1
      } else {
        expect limits[i] - 1e-9 < level < limits[i + 1] + 1e-9
      }
    }
  }
}

test "a star of any size, on any map, divides into pieces that can be divided again" (seed: u32) {
  var rng = random.new(seed)
  (radius, center) = [
    (1e-90, point(0.0, 0.0)),
    (1e90, point(1e91, 0.0)),
    (100.0, point(500_000.0, 5_400_000.0)),  // Meters on a national grid.
    (0.001, point(174.7, -41.3)),            // Longitude and latitude.
  ][rng.below(4)]

  frame = Polygon { outline: star(edit rng, radius), holes: [star(edit rng, radius / 4.0)] }
  parts = map_rings([frame], ring => ring.map(corner => corner + center))
  corners = parts[0].outline
  (a, b) = edges(corners)[rng.below(corners.size)]
  anywhere = center + point(rng.normal(), rng.normal()) * radius * [1.0, 1000.0][rng.below(2)]
  pivot = [a, a.mix(b, rng.float()), center, anywhere][rng.below(4)]
  shares = List.filled_by(1 + rng.below(12), _ => rng.float() + 0.01)
  division = divide(parts, shares, any_layout(edit rng, pivot, b - a))
  for share in division.shares { expect find_faces(share.pieces).size == share.pieces.size }

  grain = 1e-14 * (center.max_abs_component() + pivot.max_abs_component() + radius)
  expect find_flaw(parts, all_pieces(division), grain) is none
}

// From a pivot that's up to 1e17 away, small features are within rounding of a cut.

// A plot with slanted ends, that the x axis halves. Along it there may be a pond, a jetty and an
// island, whose areas are the same, so that losing one can hide filling in another.
fn waterfront(edit rng: Rng) -> List<Polygon> {
  half = [0.125, 1e-3, 1e-6][rng.below(3)]
  var outline = ring([9.0, 5.0, 0.0, 5.0, 1.0, -5.0, 10.0, -5.0])
  if rng.chance(0.5) {
    outline += ring([9.5, -half, 10.0, -half, 10.0, half, 9.5, half])
  }

  var parts: List<Polygon> = [solid(outline)]
  if rng.chance(0.5) { parts[0].holes.push(box(4.0, -half, 4.5, half)) }
  if rng.chance(0.5) { parts.push(solid(box(12.0, -half, 12.5, half))) }
  parts
}

test "from any pivot and at any tolerance, the pieces make up the plot or it's refused" (
  seed: u32,
) {
  var rng = random.new(seed)
  axis = [point(1.0, 0.0), point(0.0, -1.0), point(0.6, 0.8)][rng.below(3)]
  parts = map_rings(waterfront(edit rng), corners => corners.map(corner => corner.rotate(axis)))
  distance = F64(10).powi(rng.below(18))
  pivot = point(-distance, [0.0, 1.7][rng.below(2)]).rotate(axis)
  layout = any_fan(edit rng, pivot, axis)
  shares = List.filled(1 + rng.below(4), 1.0)
  tolerance = [1e-6, 0.01, 1e9][rng.below(3)]

  division = divide(parts, shares, layout, tolerance) catch :out_of_precision {
    // From any nearer, even the thinnest pond is well clear of rounding.
    expect distance > 1e7
    return
  }

  expect find_flaw(parts, all_pieces(division), 1e-14) is none
}

// Pieces whose edges all match up can still cover a pond, if one of them crosses itself.
test "a far pivot's cut never strays across the edge of a pond" (seed: u32) {
  var rng = random.new(seed)
  ponds = List.filled_by(3, i => {
    List.filled_by(3, _ => point(1.0 + 3.0 * F64(i) + 2.0 * rng.float(), rng.float() - 0.5))
  })

  plot = Polygon { outline: box(0.0, -5.0, 10.0, 5.0), holes: ponds }
  for step in 1..=20 {
    layout = Layout.fan(point(F64(step) * 5e12, 0.0))
    division = divide([plot], [1.0, 1.0], layout, 1.0) catch :out_of_precision { continue }
    pieces = all_pieces(division)
    expect find_flaw([plot], pieces, 1e-14) is none
    for piece in pieces { expect find_faces([piece]) succeeds }
  }
}

// On a narrow bank around a winding lake, there's hardly any ground to tell which piece the lake
// belongs to, and none where the two touch.

// On so small a grid, many corners are level with each other and with the lake's middle.
fn grid_point(edit rng: Rng) -> Point { point(F64(rng.below(7)), F64(rng.below(7))) }

// Returns a counterclockwise ring that doesn't touch itself.
fn winding_lake(edit rng: Rng) -> Ring {
  var lake: Ring = [point(2.0, 2.0), point(4.0, 3.0), point(3.0, 4.0)]
  for _ in 0..rng.below(60) {
    var grown = copy lake
    corner = grid_point(edit rng)
    grown.insert(rng.below(lake.size), corner)
    if lake.has(corner) or area(grown) <= 0.0 { continue }

    faces = find_faces([Polygon { outline: grown }]) catch _ { continue }
    if faces.size == 1 and faces[0].walks[0].size == grown.size { lake = grown }
  }

  lake
}

// The bank narrows to nothing at the corner `pinch`, if the lake has one with that number.
fn bank_around(lake: Ring, pinch: Int) -> Polygon {
  outline = List.filled_by(lake.size, i => {
    (before, after) = (lake[(i + lake.size - 1) % lake.size], lake[(i + 1) % lake.size])
    (a, b) = (outward(before, lake[i]), outward(lake[i], after))
    if i == pinch { lake[i] } else { lake[i] + (a + b) * (1e-4 / (1.0 + a.dot(b))) }
  })

  Polygon { outline, holes: [lake] }
}

fn outward(from: Point, to: Point) -> Point { (from - to).perpendicular().normalize_or_zero() }

test "the pieces make up the bank of any lake, wherever the two touch" (seed: u32) {
  var rng = random.new(seed)
  lake = winding_lake(edit rng)
  for pinch in 0..=lake.size {
    bank = bank_around(lake, pinch)
    (pivot, direction) = (grid_point(edit rng), point(F64(rng.below(5) - 2), 1.0))
    layout = any_layout(edit rng, pivot, direction)
    for count in 1..=2 {
      // So loose a tolerance leaves it to this test to notice a lake that's given out as ground.
      division = divide([bank], List.filled(count, 1.0), layout, tolerance: 1e9)
      expect find_flaw([bank], all_pieces(division), 1e-13) is none
    }
  }
}
