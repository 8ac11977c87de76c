// Draws random mosaics, with the shares, zones, map and layout to divide them by.

import math
import random { Rng }
import ../../areacut { Layout, Point, Polygon, Zone, point }
import ../../core/shape { Ring }
import ../helpers/charts { Chart, plain_chart }
import ../helpers/random_inputs { any_fan }
import ./clipping { area_of, winding }
import ./mosaic { map_rings, outline_tiles, random_tiles, straightened, tiles_between_roads }

pub data Soil { tiles: List<Ring>, rate: F64 }

// Tiles on a grid that has `side` squares each way, and how they're to be divided. Each of the
// `soils` lies over the ones before.
pub data Trial {
  side: Int,
  tiles: List<Ring>,
  shares: List<F64>,
  tolerance: F64,
  soils: List<Soil> = [],
}

pub fn small_trial(edit rng: Rng) -> Trial {
  tiles = random_tiles(edit rng)
  Trial { side: 4, shares: random_shares(edit rng, tiles.size, 5), tiles, tolerance: 1e-9 }
}

pub fn large_trial(edit rng: Rng) -> Trial {
  side = 2 + rng.below(11)
  tiles = tiles_between_roads(edit rng, side)
  shares = random_shares(edit rng, tiles.size, [4, 12, 40][rng.below(3)])
  Trial { side, tiles, shares, tolerance: [1e-11, 1e-6, 0.01, 0.1, 2.0][rng.below(5)] }
}

// Much of the ground is worthless, so that there are stretches with no value.
pub fn zoned_trial(edit rng: Rng) -> Trial {
  side = 2 + rng.below(6)
  tiles = tiles_between_roads(edit rng, side)
  tolerance = [1e-11, 1e-9, 1e-6, 0.01, 0.1, 2.0][rng.below(6)]
  loop {
    soils = List.filled_by(1 + rng.below(4), _ => {
      Soil {
        tiles: random_tiles(edit rng, side),
        rate: [0.0, 0.0, 0.0, 1.0, 2.0, 5.0][rng.below(6)],
      }
    })

    trial = Trial { side, tiles, shares: [], tolerance, soils }
    quarters =
      (4.0 * value_of(trial.valued_ground(), all => all)).to_int() else panic("it's finite")
    if quarters > 0 {
      return Trial { ..trial, shares: random_shares(edit rng, quarters, 12) }
    }
  }
}

// Most steps would be refused if there were many shares, or the tolerance were tight.
pub fn loosened(edit rng: Rng, trial: Trial) -> Trial {
  shares = trial.shares.first_items(2 + rng.below(6))
  Trial {
    ..trial,
    shares: if math.sum(shares) > 0.0 { shares } else { trial.shares },
    tolerance: [trial.tolerance, 0.03, 0.1, 2.0][rng.below(4)],
  }
}

// Returns weights that are often whole tiles, so that cuts fall on corners and in gaps.
fn random_shares(edit rng: Rng, tile_count: Int, most: Int) -> List<F64> {
  total = tile_count * [1, 1, 2, 7][rng.below(4)]
  marks = [0] + List.filled_by(rng.below(most), _ => rng.below(total + 1)).sorted() + [total]
  List.filled_by(marks.size - 1, i => F64(marks[i + 1] - marks[i]))
}

// Returns the ground that has value, with no overlaps. A soil's diagonals may run the other way, so
// it's half of a tile that has one rate.
pub fn Trial.valued_ground(self) -> List<Soil> {
  if @soils.is_empty() { return [Soil { tiles: @tiles, rate: 1.0 }] }

  var ground = List<Soil>()
  for tile in @tiles {
    center = (tile[0] + tile[2]) / 2.0
    for i in 0..2 {
      inside = (tile[i] + tile[i + 1] + center) / 3.0
      top = @soils.last_where(soil => soil.tiles.any(other => winding(other, inside) == 1))
      half: Ring = [tile[i], tile[i + 1], center]
      ground.push(Soil { tiles: [half], rate: top?.rate else 1.0 })
    }
  }

  ground.filter(soil => soil.rate > 0.0)
}

pub fn share_values(ground: [Soil], split: fn(List<Ring>) -> List<List<Ring>>) -> List<F64> {
  by_soil = ground.map(soil => split(soil.tiles).map(cells => soil.rate * area_of(cells)))
  List.filled_by(by_soil[0].size, i => math.sum_of(by_soil, values => values[i]))
}

pub fn value_of(ground: [Soil], part: fn(List<Ring>) -> List<Ring>) -> F64 {
  math.sum_of(ground, soil => soil.rate * area_of(part(soil.tiles)))
}

pub fn Trial.targets(self, total: F64) -> List<F64> {
  @shares.map(share => total * share / math.sum(@shares))
}

pub fn draw_parts(chart: Chart, tiles: [Ring]) -> List<Polygon> {
  map_rings(outline_tiles(tiles), ring => {
    if chart == plain_chart { straightened(ring) } else { ring.map(corner => chart.there(corner)) }
  })
}

pub fn draw_zones(chart: Chart, soils: [Soil]) -> List<Zone> {
  soils.flat_map(soil => draw_soil(chart, soil))
}

// Off the grid, a straightened zone misses the polygon's corners by a hairline. One with holes
// isn't straightened, since it could then cross them.
fn draw_soil(chart: Chart, soil: Soil) -> List<Zone> {
  polygons = outline_tiles(soil.tiles).map(polygon => {
    if polygon.holes.is_empty() {
      Polygon { outline: straightened(polygon.outline) }
    } else {
      polygon
    }
  })

  map_rings(polygons, ring => ring.map(corner => chart.there(corner)))
    .map(polygon => Zone { polygon, rate: soil.rate })
}

// `direction` and `pivot` are on the grid, and `layout` has them where the grid is placed.
pub data Setting { direction: Point, pivot: Point, chart: Chart, layout: Layout }

pub fn random_setting(edit rng: Rng, side: Int, is_fan: Bool) -> Setting {
  (direction, pivot) = (random_direction(edit rng), random_pivot(edit rng, side))

  // On any other chart, coordinates are rounded, so that corners only nearly line up.
  var chart = plain_chart
  if rng.chance(0.5) {
    spin = point(rng.normal(), rng.normal()).normalize_or_zero() * (0.5 + rng.float())
    chart = Chart { spin, shift: point(rng.normal(), rng.normal()) * 10.0 }
  }

  turned = direction.rotate(chart.spin)
  layout = if is_fan { any_fan(edit rng, chart.there(pivot), turned) } else { :parallel(turned) }
  Setting { direction, pivot, chart, layout }
}

fn random_direction(edit rng: Rng) -> Point {
  direction = point(F64(rng.below(5) - 2), F64(rng.below(5) - 2))
  if direction == point(0.0, 0.0) { point(rng.normal(), rng.normal()) } else { direction }
}

fn random_pivot(edit rng: Rng, side: Int) -> Point {
  point(F64(rng.below(2 * side + 5) - 2), F64(rng.below(2 * side + 5) - 2)) / 2.0
}
