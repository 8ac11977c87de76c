// Divides rows of plots between roads. Areas, shares and the tolerance are all whole numbers of one
// unit, so it's known exactly which roads will do, and ties and moves at a limit are common.

import math
import random { Rng }
import ../../areacut { Layout, Polygon, Zone, divide, point }
import ../helpers/charts { Chart }
import ../helpers/random_inputs { any_fan }

// `roads` has the area before each road, and `allowed` is the tolerance.
data Row { roads: List<Int>, shares: List<Int>, allowed: Int }

fn random_row(edit rng: Rng) -> Row {
  var shares = List.filled_by(rng.below(12), _ => if rng.chance(0.2) { 0 } else { rng.below(30) })
  shares.insert(rng.below(shares.size + 1), 1 + rng.below(30))
  chance = [0.1, 0.2, 0.5][rng.below(3)]
  roads = List.filled_by(shares.sum() - 1, i => i + 1).filter(_ => rng.chance(chance))
  Row { roads, shares, allowed: [1, 2, 3, 5, 1000][rng.below(5)] }
}

// Lays the plots out from right to left, on a map that may be turned or distant. In a fan they
// widen away from the pivot. Each plot is as wide as it has to be at its rate.
fn Row.lay_out(self, edit rng: Rng, rates: [F64]) -> (List<Polygon>, Layout) {
  (depth, spread) = ([0.3, 7.0, 900.0][rng.below(3)], [0.0, 0.0, 1.0, 1e-3][rng.below(4)])
  spin = [point(1.0, 0.0), point(0.0, 0.1), point(0.7, -0.3)][rng.below(3)]
  shift = [point(0.0, 0.0), point(174.7, -41.3), point(5e5, 5.4e6)][rng.below(3)]
  chart = Chart { spin, shift }

  ends = [0] + @roads + [@shares.sum()]
  widths = List.filled_by(rates.size, i => F64(ends[i + 1] - ends[i]) / rates[i])
  plots = List.filled_by(ends.size - 1, i => {
    right = -math.sum(widths[..i]) - F64(i)
    left = right - widths[i]
    far_side = [right, left].map(x => point(x * (1.0 + spread), depth))
    chart.draw([point(left, 0.0), point(right, 0.0)] + far_side)
  })

  if spread == 0.0 { return (plots, :parallel(spin.perpendicular())) }
  pivot = chart.there(point(0.0, -depth / spread))
  (plots, any_fan(edit rng, pivot, spin))
}

// Returns the areas that may be before the cut after share `i`, given the area before that share.
// There are several only if a move is exactly at a limit.
fn Row.choices(self, i: Int, previous: Int) -> List<Int> {
  (before, exact) = (@shares[i], @shares[..i + 1].sum())
  if before == 0 { return [previous] }
  after = @shares[i + 1..].first_where(share => share > 0) else return [exact]

  var choices = List<Int>()
  for road in @roads.sorted_by(road => ((road - exact).abs(), road)) {
    miss = max((road - previous - before).abs(), (exact + after - road - after).abs())
    room = min(@allowed - miss, min(before, after) - 3 * (road - exact).abs())
    if room >= 0 { choices.push(road) }
    if room > 0 { return choices }
  }

  choices + [exact]
}

fn check_random_row(seed: u32, has_zones: Bool) {
  var rng = random.new(seed)
  row = random_row(edit rng)
  rates = List.filled_by(row.roads.size + 1, _ => {
    if has_zones { [0.25, 1.0, 8.0][rng.below(3)] } else { 1.0 }
  })

  (plots, layout) = row.lay_out(edit rng, rates)
  zones = List.filled_by(if has_zones { plots.size } else { 0 }, i => Zone {
    polygon: plots[i],
    rate: rates[i],
  })

  total = F64(row.shares.sum())

  // A move that's just inside the tolerance may be just outside it once its pieces are rounded.
  tolerance = F64(row.allowed) / total * (1.0 + [0.0, 1e-14, 1e-12, 1e-10][rng.below(4)])
  division = divide(plots, row.shares.map(share => F64(share)), layout, tolerance, zones)

  unit = math.sum_of_pairs(plots, rates, (plot, rate) => plot.area() * rate) / total
  var previous = 0
  for i, cut in division.cuts {
    share = division.shares[i]
    found = F64(previous) + share.value() / unit
    stop = found.round().to_int() else panic("an area is finite")
    expect found.is_near(F64(stop), 1e-4) and row.choices(i, previous).has(stop)
    expect cut.segments.is_empty() == ([0, row.shares.sum()] + row.roads).has(stop)
    expect share.is_disconnected() == row.roads.any(road => previous < road < stop)
    previous = stop
  }
}

test "each cut goes to the nearest road that will do, and no move makes a call fail" (seed: u32) {
  check_random_row(seed, has_zones: false)
}

test "the same goes for value, when each plot has a rate of its own" (seed: u32) {
  check_random_row(seed, has_zones: true)
}
