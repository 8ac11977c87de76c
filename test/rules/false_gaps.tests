// Only a real gap or worthless stretch draws a cut or a fan's start, or keeps a cut from its mark.

import random { Rng }
import ../../areacut { Cut, Division, Layout, Point, Polygon, Zone, divide, point }
import ../../core/figures { box, ring, solid, zone }
import ../../core/shape { Ring }
import ../helpers/charts { Chart, random_chart }
import ../helpers/fields { plot, rightward, strip, upward }
import ../helpers/readings { all_pieces, areas, piece_counts, values }

// Returns how far the only cut is to the left of (0, 0).
fn Division.distance(self) -> F64 { @cuts[0].direction.cross(@cuts[0].origin) }

// A cut along (1, -1) leaves the first plot at x + y = 150, and meets the second `road` later.
fn divide_neighbors(road: F64, step: F64? = none) -> Division {
  plots = [solid(box(0.0, 0.0, 100.0, 50.0)), solid(box(150.0 + road, 0.0, 250.0 + road, 50.0))]
  divide(plots, [505.0, 495.0], :parallel(point(1.0, -1.0)), 0.01, step: step)
}

test "a cut stays exact beside a place where it would leave one plot just as it meets the next" {
  division = divide_neighbors(0.0)
  expect (division.distance() * F64(2).sqrt()).is_near(160.0, 1e-9)
  expect areas(division, digits: 2) == [5050.0, 4950.0] and piece_counts(division) == [2, 1]

  plots = [solid(box(0.0, 0.0, 100.0, 100.0)), solid(box(-90.0, 110.0, 10.0, 210.0))]
  diagonal = divide(plots, [99.0, 101.0], :parallel(point(1.0, 1.0)), 0.01)
  expect (diagonal.distance() * F64(2).sqrt()).round_to(2) == 85.86
  expect areas(diagonal, digits: 2) == [9900.0, 10_100.0]
}

test "with a step, such a cut goes to the mark that's nearest to its exact place" {
  division = divide_neighbors(0.0, step: 1.0)
  expect division.distance().is_near(113.0, 1e-9)
  expect areas(division, digits: 2) == [5048.08, 4951.92] and piece_counts(division) == [2, 1]
}

test "a gap of a millimeter is real" {
  division = divide_neighbors(0.001)
  expect (division.distance() * F64(2).sqrt()).is_near(150.0005, 1e-9)
  expect division.cuts[0].segments == [] and areas(division, digits: 2) == [5000.0, 5000.0]
}

test "a gap that rounding opened doesn't keep a cut from its mark" {
  plots = [solid(box(0.0, 0.0, 1.0, 0.3)), solid(box(0.0, 0.1 + 0.2, 1.0, 1.0))]
  zones = [zone(box(0.0, 0.0, 1.0, 1.0), 2.0)]
  division = divide(plots, [3.0, 7.0], upward, 0.1, zones[..each(0, 1)], 0.25)
  expect division.distance() == 0.25
}

// The valued ground is two triangles, whose tips meet at (150, 50).
fn divide_hourglass(step: F64? = none) -> Division {
  left = ring([0.0, 0.0, 140.0, 0.0, 150.0, 50.0, 140.0, 100.0, 0.0, 100.0])
  right = ring([300.0, 0.0, 160.0, 0.0, 150.0, 50.0, 160.0, 100.0, 300.0, 100.0])
  (field, zones) = (solid(box(0.0, 0.0, 300.0, 100.0)), [zone(left, 0.0), zone(right, 0.0)])
  divide([field], [54.0, 46.0], upward, 0.05, zones, step)
}

test "a point where valued ground narrows to nothing draws no cut, and keeps none from its mark" {
  exact = divide_hourglass()
  expect exact.distance().round_to(2) == 64.14
  expect values(exact, digits: 2) == [540.0, 460.0]
    and areas(exact, digits: 2) == [19_242.64, 10_757.36]

  marked = divide_hourglass(step: 3.0)
  expect marked.distance() == 63.0
  expect values(marked, digits: 2) == [533.8, 466.2]
    and areas(marked, digits: 2) == [18_900.0, 11_100.0]
}

test "a cut between a plot's tip and the next plot leaves the tip whole" {
  plots = [solid(ring([0.0, 0.0, 20.0, 0.0, 10.0, 100.0])), solid(box(50.0, 100.0, 250.0, 150.0))]
  zones = [zone(box(230.0, 100.0, 250.0, 150.0), 0.0)]
  division = divide(plots, [1.0, 9.0], upward, zones: zones)
  expect division.distance() == 100.0 and division.cuts[0].segments == []
  expect areas(division, digits: 2) == [1000.0, 10_000.0] and piece_counts(division) == [1, 1]
}

test "a gap or an easement counts from the least width that README.md gives" {
  (gap, easement, counts) = each((7.5e-13, 6e-10, false), (8.5e-13, 6.1e-10, true))
  field = plot(0.0, 300.0)
  plots = [plot(0.0, 100.0), plot(100.0 + gap, 300.0)]
  zones = [strip(100.0, 100.0 + easement, 0.0)]
  for division in [
    divide(plots, [101.0, 199.0], rightward, 0.01),
    divide([field], [101.0, 199.0], rightward, 0.01, zones),
  ] {
    expect division.distance().is_near(if counts { 100.0 } else { 101.0 }, 1e-8)
  }
}

// The rest have two bodies of valued ground, and a moving cut leaves the first just as it meets the
// second, or a known way before. A cut that's near there has to stay exact unless they're apart.

// Ground that runs from a base at y = -50 or 50 to an end, which has no width if it's a tip.
data Spit { base: Point, base_width: F64, end: Point, end_width: F64 }

fn random_spit(edit rng: Rng, base: Point, end_y: F64) -> Spit {
  base_width = [60.0, 20.0, 5.0, 1.0, 0.1][rng.below(5)]
  lean = [0.0, 0.5 * base_width, -0.5 * base_width, 10.0 * rng.float()][rng.below(4)]
  end_width = if rng.chance(0.7) { 0.0 } else { base_width }
  Spit { base, base_width, end: point(base.x + lean, end_y), end_width }
}

// Returns a point of its left side (-1) or its right (1), a fraction of the way from base to end.
fn Spit.side(self, sign: F64, fraction: F64) -> Point {
  aside = point(sign / 2.0, 0.0)
  (@base + aside * @base_width) * (1.0 - fraction) + (@end + aside * @end_width) * fraction
}

fn Spit.outline(self) -> Ring {
  [@side(-1.0, 0.0), @side(1.0, 0.0), @side(1.0, 1.0), @side(-1.0, 1.0)]
}

fn Spit.area(self) -> F64 { (@base_width + @end_width) / 2.0 * (@end.y - @base.y).abs() }

// The first spit ends at y = 0, and the second at y = `apart`.
data Meeting { spits: [Spit; 2], apart: F64, chart: Chart, pivot: Point? }

fn random_meeting(edit rng: Rng) -> Meeting {
  apart = [0.0, 0.0, 0.001, 3.0][rng.below(4)]
  first = random_spit(edit rng, point(0.0, -50.0), 0.0)
  second = random_spit(edit rng, point(200.0, 50.0), apart)
  chart = random_chart(edit rng)
  pivot: Point? = if rng.chance(0.5) { none } else { point([-101.0, -3000.0][rng.below(2)], 0.0) }
  Meeting { spits: [first, second], apart, chart, pivot }
}

// Returns a cut's height, or in a fan its angle.
fn Meeting.position(self, cut: Cut) -> F64 {
  if @pivot is none { return @chart.back(cut.origin).y }
  @chart.spin.cross(cut.direction).atan2(@chart.spin.dot(cut.direction))
}

fn Meeting.middle(self) -> F64 {
  pivot = @pivot else return @apart / 2.0
  @apart.atan2(@spits[1].side(1.0, 1.0).x - pivot.x) / 2.0
}

// `miss` is how much more than the first spit the first share should have.
fn Meeting.divide(self, parts: [Polygon], zones: [Zone], miss: F64, step: F64? = none) -> Division {
  layout: Layout = match @pivot {
    some(pivot) => :fan_from(@chart.there(pivot), -@chart.spin.perpendicular())
    none => :parallel(@chart.spin)
  }

  divide(parts, [@spits[0].area() + miss, @spits[1].area() - miss], layout, 0.5, zones, step)
}

fn Meeting.check(self, parts: [Polygon], zones: [Zone]) {
  least = min(@spits[0].area(), @spits[1].area())
  for miss in [-0.1 * least, 0.0, 0.1 * least] {
    division = @divide(parts, zones, miss)
    place = @position(division.cuts[0])
    if @apart > 0.0 {
      // On a distant map, the last 1e-4 of the sharpest tip is a hairline, and so in the stretch.
      expect (place / @middle()).is_near(1.0, 2e-4 / @apart)
    } else {
      value = division.shares[0].value() / @chart.spin.length_squared()
      expect value.is_near(@spits[0].area() + miss, 1e-4 * least)
    }

    // A cut at the meeting slices off no tip.
    pieces = all_pieces(division)
    expect miss != 0.0 or pieces.all(piece => piece.area() > @chart.spin.length_squared())

    // The marks are counted from 50 below the meeting, or from a right angle before it.
    (step, spacing, first) = if @pivot is none {
      (0.07 * @chart.spin.length(), 0.07, -50.0)
    } else {
      (0.0007, F64(0.0007).to_radians(), F64(-90).to_radians())
    }

    marked = @position(@divide(parts, zones, miss, step).cuts[0])
    if @apart > 0.0 {
      expect marked == place
    } else {
      // Within a thousandth of a step, two marks may tie.
      steps = (marked - first) / spacing
      expect steps.is_near(steps.round(), 1e-4) and marked.is_near(place, 0.501 * spacing)
    }
  }
}

test "a cut moves to where two plots pass each other only if there's a gap" (seed: u32) {
  var rng = random.new(seed)
  meeting = random_meeting(edit rng)
  meeting.check(meeting.spits.map(spit => meeting.chart.draw(spit.outline())), [])
}

// Returns a plot around a spit, and zones that leave value in just the spit.
fn Meeting.leave_only(self, edit rng: Rng, spit: Spit) -> (Polygon, List<Zone>) {
  (left, right) = (spit.base.x - 90.0, spit.base.x + 90.0)
  (near, far) = (spit.base.y, -0.2 * spit.base.y)
  around = box(left - 1.0, -60.0, right + 1.0, 60.0)
  plot = @chart.draw(box(left, near, right, far))
  match rng.below(3) {
    0 => (@chart.draw(spit.outline()), [@chart.zone(box(left, -1.0, left + 1.0, 1.0), 0.0)])
    1 if spit.end_width == 0.0 => {
      // The tip is no ring's corner. It's where the edges of two worthless zones cross.
      sides = [(-1.0, left - 1.0), (1.0, right + 1.0)].map(((sign, x)) => {
        (from, to) = (spit.side(sign, -0.1), spit.side(sign, 1.4))
        @chart.zone([from, to, point(x, to.y), point(x, from.y)], 0.0)
      })

      (plot, sides)
    }
    else => (plot, [@chart.zone(around, 0.0), @chart.zone(spit.outline(), 1.0)])
  }
}

test "a cut moves to where valued ground ends only if there's a stretch with none" (seed: u32) {
  var rng = random.new(seed)
  meeting = random_meeting(edit rng)
  (first, first_zones) = meeting.leave_only(edit rng, meeting.spits[0])
  (second, second_zones) = meeting.leave_only(edit rng, meeting.spits[1])
  meeting.check([first, second], first_zones + second_zones)
}

// Only a far corner of the field is worthless, but that's enough for hairlines to be looked for.
test "valued strips draw no cut, however thin and many they are" (seed: u32) {
  var rng = random.new(seed)
  chart = random_chart(edit rng)
  width = F64(10).pow(-11.0 + 4.0 * rng.float())
  strips = List.filled_by(2 + rng.below(20), i => {
    chart.zone(box(-1.0, F64(i) * width, 101.0, 60.0), F64(1 + i % 2))
  })

  rest = chart.zone(box(-1.0, 30.0 * width, 101.0, 60.0), 1.0)
  corner = chart.zone(box(90.0, 40.0, 100.0, 50.0), 0.0)
  field = chart.draw(box(0.0, -50.0, 100.0, 50.0))
  division = divide([field], [51.0, 48.0], :parallel(chart.spin), 0.1, strips + [rest, corner])
  expect chart.back(division.cuts[0].origin).y.is_near(1.0, 1e-4)
}

// Seen from the pivot, the plot on the right ends just where the one around it begins.
test "a fan starts where two plots pass each other only if there's a gap" (seed: u32) {
  var rng = random.new(seed)
  (chart, apart) = (random_chart(edit rng), [0.0, 0.001][rng.below(2)])
  near = chart.draw(box(1.0 + rng.float(), -1.0, 3.0, 0.0))
  outside = ring([9.0, apart, 9.0, 9.0, -9.0, 9.0, -9.0, -9.0, 9.0, -9.0, 9.0, -1.0])
  inside = ring([5.0, -1.0, 5.0, -5.0, -5.0, -5.0, -5.0, 5.0, 5.0, 5.0, 5.0, apart])
  parts = [near, chart.draw(outside + inside)]
  start = divide(parts, [1.0, 1.0], :fan(chart.shift), 1e-6).start else panic("a fan has a start")
  if apart == 0.0 {
    expect (start.direction - point(1.0, 0.0)).length() < 1e-7
  } else {
    expect (chart.spin.cross(start.direction) / chart.spin.length()).is_near(apart / 18.0, 1e-7)
  }
}
