// Random polygons made of triangles on a small grid. They're full of the cases that cause trouble:
// holes, islands, gaps, rings that touch, and corners that line up with each other and with cuts.

import graph { UnionFind }
import random { Rng }
import ../../areacut { Point, Polygon, point }
import ../../core/assemble { assemble }
import ../../core/shape { Ring }

// Returns some of the counterclockwise triangles that a grid's squares split into.
pub fn random_tiles(edit rng: Rng, side: Int = 4) -> List<Ring> {
  density = [0.15, 0.5, 0.8, 0.95][rng.below(4)]
  var tiles = List<Ring>()
  while tiles.is_empty() {
    for cell in 0..side * side {
      (x, y) = (F64(cell % side), F64(cell / side))
      square = [point(x, y), point(x + 1.0, y), point(x + 1.0, y + 1.0), point(x, y + 1.0)]
      first = rng.below(2)
      for half in [first, first + 2] {
        if rng.chance(density) { tiles.push(List.filled_by(3, i => square[(half + i) % 4])) }
      }
    }
  }

  tiles
}

// The same with rows and columns left empty, since a large grid seldom has gaps otherwise.
pub fn tiles_between_roads(edit rng: Rng, side: Int) -> List<Ring> {
  tiles = random_tiles(edit rng, side)
  chance = [0.0, 0.2, 0.5, 0.7][rng.below(4)]
  is_road = List.filled_by(2 * side, _ => rng.chance(chance))
  kept = tiles.filter(tile => {
    middle = (tile[0] + tile[1] + tile[2]) / 3.0
    (column, row) = (middle.x.to_int_clamped(0, side - 1), middle.y.to_int_clamped(0, side - 1))
    not is_road[column] and not is_road[side + row]
  })

  if kept.is_empty() { tiles } else { kept }
}

pub fn edges(ring: [Point]) -> List<(Point, Point)> {
  List.filled_by(ring.size, i => (ring[i], ring[(i + 1) % ring.size]))
}

// Returns the polygon that the tiles cover.
pub fn outline_tiles(tiles: [Ring]) -> List<Polygon> {
  all_edges = tiles.flat_map(tile => edges(tile))
  var joined = UnionFind.new(), outer = List<Int>()
  for i, (from, to) in all_edges {
    if all_edges.find((to, from)) is some(twin) {
      _ = joined.union(i / 3, twin / 3)
    } else {
      outer.push(i)
    }
  }

  var by_part = Map<Int, List<(Point, Point)>>()
  for i in outer {
    by_part.get_or_insert(joined.find(i / 3), []).push(all_edges[i])
  }

  by_part.values().flat_map(part => assemble(walk_edges(part)))
}

fn walk_edges(take left: List<(Point, Point)>) -> List<Ring> {
  var walks = List<Ring>()
  while left.last() is some(first) {
    var walk = List<Point>(), at = first.0
    while left.find_where(edge => edge.0 == at) is some(next) {
      walk.push(at)
      at = left.remove(next).1
    }

    walks.push(walk)
  }

  walks
}

pub fn map_rings(parts: [Polygon], change: fn(Ring) -> Ring) -> List<Polygon> {
  parts.map(part => Polygon {
    outline: change(part.outline),
    holes: part.holes.map(hole => change(hole)),
  })
}

// Drops corners that don't turn, so that other rings come to touch the middle of an edge.
pub fn straightened(ring: [Point]) -> Ring {
  List.filled_by(ring.size, i => i).filter_map(i => {
    (before, after) = (ring[(i + ring.size - 1) % ring.size], ring[(i + 1) % ring.size])
    if (ring[i] - before).cross(after - ring[i]) == 0.0 { none } else { some(ring[i]) }
  })
}
