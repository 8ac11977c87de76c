// A cut goes to the middle of the best gap that will do, and otherwise stays exact.

import math { tau }
import random { Rng }
import ../../areacut { Cut, Division, Layout, Polygon, Zone, divide, point }
import ../../core/figures { box, solid }
import ../helpers/charts { Chart }
import ../helpers/cover { find_flaw }
import ../helpers/fields { halves_off_by, heading, rightward }
import ../helpers/random_inputs { any_fan, any_tolerance, island }
import ../helpers/readings {
  angles, areas, level_of, normalized, piece_areas, piece_counts, places, start_angle,
}

test "a cut goes down the middle of a road, though the shares are rounded" {
  plots = [solid(box(0.0, 0.0, 0.3, 1.0)), solid(box(1.7, 0.0, 2.4, 1.0))]
  division = divide(plots, [0.1 + 0.2, 0.7], rightward)
  expect division.cuts[0].origin.x == 1.0 and division.cuts[0].segments == []
  expect piece_counts(division) == [1, 1]
}

test "a looser tolerance lets a cut move into a gap" {
  plots = [solid(box(0.0, 0.0, 1.0, 1.0)), solid(box(3.0, 0.0, 4.0, 1.0))]
  expect piece_counts(divide(plots, [0.501, 0.499], rightward)) == [2, 1]
  expect divide(plots, [0.501, 0.499], rightward, tolerance: 0.01).cuts[0].origin.x == 2.0
}

// Two plots of area 50 each, with a road between them whose middle is at x = 20.
fn plots_by_a_road() -> List<Polygon> {
  [solid(box(0.0, 0.0, 10.0, 5.0)), solid(box(30.0, 0.0, 40.0, 5.0))]
}

fn Cut.is_mid_road(self) -> Bool { @origin.x == 20.0 }

test "a cut moves into a gap only within the tolerance" {
  (tolerance, side) = (each(1e-12, 1e-6, 0.03), each(-1.0, 1.0))
  near = divide(plots_by_a_road(), halves_off_by(side * 0.99 * tolerance), rightward, tolerance)
  expect near.cuts[0].is_mid_road()

  far = divide(plots_by_a_road(), halves_off_by(side * 1.01 * tolerance), rightward, tolerance)
  expect not far.cuts[0].is_mid_road()
  expect far.shares.all(share => share.area().is_near(share.target, 1e-13))
}

test "the default tolerance is a billionth of the whole area" {
  expect divide(plots_by_a_road(), halves_off_by(0.99e-9), rightward).cuts[0].is_mid_road()
  expect not divide(plots_by_a_road(), halves_off_by(1.01e-9), rightward).cuts[0].is_mid_road()
}

test "a cut that moves into a gap changes a share beside it by no more than a third" {
  // The cut that's `miss` short of the road has a share of 3 after it, or before it.
  (miss, small_share) = (each(-1.01, -0.99, 0.99, 1.01), each(1, 2))
  shares: List<F64> = if small_share == 1 {
    [47.0 - miss, 3.0, 30.0, 20.0 + miss]
  } else {
    [20.0, 30.0 - miss, 3.0, 47.0 + miss]
  }

  division = divide(plots_by_a_road(), shares, rightward, tolerance: 0.5)
  expect division.cuts[1].is_mid_road() == (miss.abs() < 1.0)
  expect division.shares[small_share].area().is_near(3.0, 1.0)
}

// Plots of 10,000 from left to right, with roads whose middles are at x = 105, 215 and so on.
fn hectares(count: Int) -> List<Polygon> {
  List.filled_by(count, i => solid(box(110.0 * F64(i), 0.0, 110.0 * F64(i) + 100.0, 100.0)))
}

fn divide_hectares(count: Int, shares: [F64]) -> Division {
  divide(hectares(count), shares, rightward, tolerance: 0.01)
}

test "a cut goes down the road if that meets the tolerance, and leaves no sliver across it" {
  first = each(50.5, 50.9, 49.1)
  division = divide_hectares(2, [first, 100.0 - first])
  expect places(division, digits: 9) == [105.0] and division.cuts[0].segments == []
  expect piece_areas(division, digits: 6) == [[10_000.0], [10_000.0]]
}

test "a ray goes down the road if that meets the tolerance" {
  division = divide(hectares(2), [50.5, 49.5], :fan(point(105.0, -50.0)), tolerance: 0.01)
  expect angles(division, digits: 9) == [90.0]
  expect division.shares.map(share => share.pieces.map(piece => normalized(piece)))
    == [[hectares(2)[1]], [hectares(2)[0]]]
}

test "cuts with a share of nothing between them move as one" {
  division = divide_hectares(2, [50.5, 0.0, 49.5])
  expect places(division, digits: 9) == [105.0, 105.0] and piece_counts(division) == [1, 0, 1]
}

test "a cut stays exact if the road is beyond the tolerance, and may if it's at the limit" {
  division = divide_hectares(2, [51.1, 48.9])
  expect places(division, digits: 9) == [112.2]
    and piece_areas(division, digits: 6)[0] == [10_000.0, 220.0]
  expect [105.0, 112.0].has(places(divide_hectares(2, [51.0, 49.0]), digits: 9)[0])
}

test "cuts stay exact beside a share that's too small for the move, however small it is" {
  expect places(divide_hectares(2, [50.5, 1.0, 48.5]), digits: 9) == [111.0, 113.0]
  expect places(divide_hectares(2, [50.5, each(1e-20, 5e-324), 49.5]), digits: 9) == [111.0, 111.0]
}

test "both of a share's cuts move only if it's then within the tolerance" {
  both = divide_hectares(3, [102.0, 100.0, 98.0])
  expect places(both, digits: 9) == [105.0, 215.0]
  expect piece_areas(both, digits: 6) == [[10_000.0], [10_000.0], [10_000.0]]

  first = divide_hectares(3, [102.0, 96.0, 102.0])
  expect places(first, digits: 9) == [105.0, 208.0]
  expect piece_areas(first, digits: 6) == [[10_000.0], [9800.0], [10_000.0, 200.0]]
  expect first.shares.map(share => share.is_disconnected()) == [false, false, true]
}

test "a move at the very limit doesn't keep other cuts out of their roads" {
  // The second cut would use all of the tolerance, and the last nine tenths of it.
  first = 20.0 + F64(each(0..40)) / 7.0
  shares = [first, 104.0 - first, 30.0, 69.6, 196.4]
  found = places(divide_hectares(4, shares), digits: 9)
  expect [105.0, 114.0].has(found[1]) and found[3] == 215.0
}

test "a ray moves into a gap though the fan's start splits a plot" {
  layout = Layout.fan_from(point(160.0, each(-1e3, -1e9)), point(0.0, 1.0))
  division = divide(hectares(2), [25.9, 74.1], layout, tolerance: 0.01)
  expect division.cuts[0].segments == [] and piece_counts(division) == [1, 2]
}

// On this map, a corner's rounding is worth more than a third of the tolerance. A speck of a share
// keeps the cut from moving to the road, but it's near enough to go through the corners beside it.
test "a cut that rounding puts on a gap's edge goes in the middle" {
  plots = [solid(box(5e6, 0.0, 5e6 + 1.0, 1.0)), solid(box(5e6 + 3.0, 0.0, 5e6 + 4.0, 1.0))]
  var shares = halves_off_by(each(-0.6e-9, 0.6e-9))
  if each(false, true) { shares.insert(1, 1e-30) }
  division = divide(plots, shares, rightward)
  expect areas(division) == shares.map(share => (2.0 * share).round())
  expect division.cuts.all(cut => cut.origin.x == 5e6 + 2.0)
}

// The sliver is so thin that a cut in it is within rounding of the roads on both sides.
test "a cut that rounding puts on the edges of two gaps goes in the later" {
  sliver = solid(box(5e6 + 2.0, 0.0, 5e6 + 2.0 + 1e-9, 2.0))
  plots = [solid(box(5e6, 0.0, 5e6 + 1.0, 1.0)), sliver, solid(box(5e6 + 3.0, 0.0, 5e6 + 4.0, 1.0))]
  division = divide(plots, [0.5, 1e-30, 0.5], rightward)
  expect division.cuts.all(cut => cut.origin.x.is_near(5e6 + 2.5, 1e-8))
}

test "a ray that could lie anywhere in an empty angle goes in the middle" {
  plots = [solid(box(1.0, 0.0, 2.0, 1.0)), solid(box(-1.0, 1.0, 0.0, 2.0))]
  division = divide(plots, [1.0, 1.0], :fan(point(0.0, 0.0)))
  expect angles(division, digits: 9) == [67.5] and start_angle(division, digits: 9) == 247.5
}

test "a ray that rounding puts on an empty angle's edge goes in the middle" {
  side = each(-1.0, 1.0)
  plots = [box(5e6 + side, 0.0, 5e6 + 2.0 * side, 1.0), box(5e6 - side, 1.0, 5e6, 2.0)]
  var shares = halves_off_by(side * 4e-10)
  if each(false, true) { shares.insert(1, 1e-30) }
  division = divide(plots.map(plot => solid(plot)), shares, :fan(point(5e6, 0.0)))
  expect areas(division) == shares.map(share => (2.0 * share).round())
  expect angles(division, digits: 9).all(angle => angle == 90.0 - side * 22.5)
}

test "cuts between whole islands go midway between their nearest corners" (seed: u32) {
  var rng = random.new(seed)
  (count, is_fan, turn) = (2 + rng.below(30), rng.chance(0.5), rng.float() * tau)

  // The islands are in a row, or on an arc that leaves the widest gap between its ends.
  parts = List.filled_by(count, i => {
    step = F64(i) + 0.2 * rng.float()
    (on_arc, in_row) = (heading(turn + 0.15 * step) * 50.0, point(rng.normal(), 6.0 * step))
    island(edit rng, if is_fan { on_arc } else { in_row.rotate(heading(turn)) })
  })

  // Each share is off by too little to keep a cut out of its gap.
  tolerance = any_tolerance(edit rng)
  shares = parts.map(part => part.area() * (1.0 + min(tolerance, 0.01) * 0.2 * rng.float()))
  layout: Layout = if is_fan { :fan(point(0.0, 0.0)) } else { :parallel(heading(turn)) }
  division = divide(parts, shares, layout, tolerance)

  levels = parts.map(part => part.outline.map(p => level_of(division, heading(turn), p)).sorted())
  for i, cut in division.cuts {
    middle = (levels[i][levels[i].size - 1] + levels[i + 1][0]) / 2.0
    expect level_of(division, heading(turn), cut.origin + cut.direction).is_near(middle, 1e-12)
    expect cut.segments == []
  }

  for i, share in division.shares { expect find_flaw([parts[i]], share.pieces, 0.0) is none }
}

// The rest divide rows of plots between roads. Areas, shares and the tolerance are whole numbers of
// one unit, so it's known exactly which roads will do, and ties and moves at a limit are common.

// `roads` has the area before each road, and `allowed` is the tolerance.
data Row { roads: List<Int>, shares: List<Int>, allowed: Int }

fn random_row(edit rng: Rng) -> Row {
  var shares = List.filled_by(rng.below(12), _ => if rng.chance(0.2) { 0 } else { rng.below(30) })
  shares.insert(rng.below(shares.size + 1), 1 + rng.below(30))
  chance = [0.1, 0.2, 0.5][rng.below(3)]
  roads = List.filled_by(shares.sum() - 1, i => i + 1).filter(_ => rng.chance(chance))
  Row { roads, shares, allowed: [1, 2, 3, 5, 1000][rng.below(5)] }
}

// Lays the plots out from right to left, on a map that may be turned or distant. In a fan they
// widen away from the pivot. Each plot is as wide as it has to be at its rate.
fn Row.lay_out(self, edit rng: Rng, rates: [F64]) -> (List<Polygon>, Layout) {
  (depth, spread) = ([0.3, 7.0, 900.0][rng.below(3)], [0.0, 0.0, 1.0, 1e-3][rng.below(4)])
  spin = [point(1.0, 0.0), point(0.0, 0.1), point(0.7, -0.3)][rng.below(3)]
  shift = [point(0.0, 0.0), point(174.7, -41.3), point(5e5, 5.4e6)][rng.below(3)]
  chart = Chart { spin, shift }

  ends = [0] + @roads + [@shares.sum()]
  widths = List.filled_by(rates.size, i => F64(ends[i + 1] - ends[i]) / rates[i])
  plots = List.filled_by(ends.size - 1, i => {
    right = -math.sum(widths[..i]) - F64(i)
    left = right - widths[i]
    far_side = [right, left].map(x => point(x * (1.0 + spread), depth))
    chart.draw([point(left, 0.0), point(right, 0.0)] + far_side)
  })

  if spread == 0.0 { return (plots, :parallel(spin.perpendicular())) }
  pivot = chart.there(point(0.0, -depth / spread))
  (plots, any_fan(edit rng, pivot, spin))
}

// Returns the areas that may be before the cut after share `i`, given the area before that share.
// There are several only if a move is exactly at a limit.
fn Row.choices(self, i: Int, previous: Int) -> List<Int> {
  (before, exact) = (@shares[i], @shares[..i + 1].sum())
  if before == 0 { return [previous] }
  after = @shares[i + 1..].first_where(share => share > 0) else return [exact]

  var choices = List<Int>()
  for road in @roads.sorted_by(road => ((road - exact).abs(), road)) {
    miss = max((road - previous - before).abs(), (exact + after - road - after).abs())
    room = min(@allowed - miss, min(before, after) - 3 * (road - exact).abs())
    if room >= 0 { choices.push(road) }
    if room > 0 { return choices }
  }

  choices + [exact]
}

fn check_random_row(seed: u32, has_zones: Bool) {
  var rng = random.new(seed)
  row = random_row(edit rng)
  rates = List.filled_by(row.roads.size + 1, _ => {
    if has_zones { [0.25, 1.0, 8.0][rng.below(3)] } else { 1.0 }
  })

  (plots, layout) = row.lay_out(edit rng, rates)
  zones = List.filled_by(if has_zones { plots.size } else { 0 }, i => Zone {
    polygon: plots[i],
    rate: rates[i],
  })

  total = F64(row.shares.sum())

  // A move that's just inside the tolerance may be just outside it once its pieces are rounded.
  tolerance = F64(row.allowed) / total * (1.0 + [0.0, 1e-14, 1e-12, 1e-10][rng.below(4)])
  division = divide(plots, row.shares.map(share => F64(share)), layout, tolerance, zones)

  unit = math.sum_of_pairs(plots, rates, (plot, rate) => plot.area() * rate) / total
  var previous = 0
  for i, cut in division.cuts {
    share = division.shares[i]
    found = F64(previous) + share.value() / unit
    stop = found.round().to_int() else panic("an area is finite")
    expect found.is_near(F64(stop), 1e-4) and row.choices(i, previous).has(stop)
    expect cut.segments.is_empty() == ([0, row.shares.sum()] + row.roads).has(stop)
    expect share.is_disconnected() == row.roads.any(road => previous < road < stop)
    previous = stop
  }
}

test "each cut goes to the nearest road that will do, and no move makes a call fail" (seed: u32) {
  check_random_row(seed, has_zones: false)
}

test "the same goes for value, when each plot has a rate of its own" (seed: u32) {
  check_random_row(seed, has_zones: true)
}
