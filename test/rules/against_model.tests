// Divides random mosaics, and checks each rule against the plain version.

import math { pi }
import random { Rng }
import ../../areacut { divide }
import ../model/checks {
  check_gap, check_moves, check_seams, check_segments, check_share, check_start,
}
import ../model/course { course_of }
import ../model/plain_rules { plain_marks, plain_stretches }
import ../model/trials {
  Setting, Trial, draw_parts, draw_zones, large_trial, loosened, random_setting, share_values,
  small_trial, value_of, zoned_trial,
}

fn check_random_division(edit rng: Rng, trial: Trial, is_fan: Bool) {
  Trial { side, tiles, shares, tolerance, soils } = trial
  setting = random_setting(edit rng, side, is_fan)
  Setting { direction, chart, layout, .. } = setting
  parts = draw_parts(chart, tiles)
  division = divide(parts, shares, layout, tolerance, draw_zones(chart, soils))
  expect division.shares.size == shares.size and division.cuts.size == shares.size - 1
  expect (division.start is not none) == is_fan
  check_seams(division, parts)

  cuts = division.cuts.map(cut => chart.cut_back(cut))
  course = course_of(division, chart, direction)
  (positions, ranges) = (course.positions(cuts, shares), course.ranges(tiles))
  expect cuts.all(cut => course.has(cut))
  for position in positions { check_gap(ranges, position) }
  if division.start is some(start) { check_start(trial, setting, start, ranges) }

  ground = trial.valued_ground()
  total = value_of(ground, all => all)
  stops = check_moves(trial, total, plain_stretches(course, tiles, ground), positions)
  cells = course.split(tiles, positions)
  values = share_values(ground, all => course.split(all, positions))

  // These shares come in such steps that only a loose tolerance lets a cut miss its area.
  // A move may use all of it, and the plain version then adds rounding of its own.
  allowed = if tolerance > 1e-9 { tolerance * total + 1e-11 } else { 1e-10 }
  for i, share in division.shares {
    expect values[i].is_near(trial.targets(total)[i], allowed)
    expect values[i].is_near(stops[i + 1] - stops[i], 1e-10)
    expect share.pieces.is_empty() == (shares[i] == 0.0)
    check_share(share, chart, cells[i], values[i])
  }

  for cut in cuts { check_segments(trial, cut, is_fan) }
}

// Works out where a step puts each cut from where it is without one, which the other tests check.
// The call has to give just those cuts and their shares, or fail for the right reason.
fn check_random_step(edit rng: Rng, trial: Trial, is_fan: Bool) {
  Trial { side, tiles, shares, tolerance, soils } = trial
  Setting { direction, chart, layout, .. } = random_setting(edit rng, side, is_fan)
  (parts, zones) = (draw_parts(chart, tiles), draw_zones(chart, soils))
  exact = divide(parts, shares, layout, tolerance, zones)
  course = course_of(exact, chart, direction)

  size = [1.0, 3.0, 5.0, 10.0, 15.0, 18.0, 30.0, 50.0, 60.0, 90.0][rng.below(10)]
  (step, spacing) = if is_fan {
    (size, size * pi / 180.0)
  } else {
    (size / 30.0 * chart.spin.length(), size / 30.0)
  }

  ground = trial.valued_ground()
  before = course.positions(exact.cuts.map(cut => chart.cut_back(cut)), shares)
  wanted = plain_marks(trial, course, spacing, before)
  cells = course.split(tiles, wanted)
  is_bare = List.filled_by(shares.size, i => shares[i] > 0.0 and cells[i].is_empty())
  values = share_values(ground, all => course.split(all, wanted))
  total = value_of(ground, all => all)
  excess = List.filled_by(
    shares.size,
    i => (values[i] - trial.targets(total)[i]).abs() - tolerance * total,
  )

  division = divide(parts, shares, layout, tolerance, zones, step) catch problem {
    match problem {
      :step_too_coarse(i) => expect is_bare[i]
      :step_beyond_tolerance(i) => expect excess[i] > -1e-11 and not is_bare.has(true)
      else => fail problem
    }

    return
  }

  expect not is_bare.has(true) and excess.all(over => over < 1e-11)
  expect division.start == exact.start
  check_seams(division, parts)
  for i, share in division.shares {
    expect share.target == exact.shares[i].target
    check_share(share, chart, cells[i], values[i])
  }

  cuts = division.cuts.map(cut => chart.cut_back(cut))
  for i, position in course.positions(cuts, shares) {
    expect position.is_near(wanted[i], 1e-11) and position.is_near(before[i], spacing / 2.0 + 1e-11)
    check_segments(trial, cuts[i], is_fan)
  }
}

test "parallel cuts agree with the plain version" (seed: u32) {
  var rng = random.new(seed)
  trial = small_trial(edit rng)
  check_random_division(edit rng, trial, false)
}

test "fans agree with the plain version" (seed: u32) {
  var rng = random.new(seed)
  trial = small_trial(edit rng)
  check_random_division(edit rng, trial, true)
}

test "parallel cuts agree on larger grids, with more shares and other tolerances" (seed: u32) {
  var rng = random.new(seed)
  trial = large_trial(edit rng)
  check_random_division(edit rng, trial, false)
}

test "fans agree on larger grids, with more shares and other tolerances" (seed: u32) {
  var rng = random.new(seed)
  trial = large_trial(edit rng)
  check_random_division(edit rng, trial, true)
}

test "parallel cuts agree on ground with zones" (seed: u32) {
  var rng = random.new(seed)
  trial = zoned_trial(edit rng)
  check_random_division(edit rng, trial, false)
}

test "fans agree on ground with zones" (seed: u32) {
  var rng = random.new(seed)
  trial = zoned_trial(edit rng)
  check_random_division(edit rng, trial, true)
}

test "a zone that crosses an edge just beside a corner leaves no sliver" {
  var rng = random.new(634631902)
  trial = zoned_trial(edit rng)
  check_random_division(edit rng, trial, false)
}

test "cuts go to the marks of a step as in the plain version" (seed: u32, is_fan: Bool) {
  var rng = random.new(seed)
  trial = if rng.chance(0.5) { small_trial(edit rng) } else { large_trial(edit rng) }
  loose = loosened(edit rng, trial)
  check_random_step(edit rng, loose, is_fan)
}

test "so do cuts on ground with zones" (seed: u32, is_fan: Bool) {
  var rng = random.new(seed)
  trial = zoned_trial(edit rng)
  loose = loosened(edit rng, trial)
  check_random_step(edit rng, loose, is_fan)
}
