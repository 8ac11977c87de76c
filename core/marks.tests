import ./faces { find_faces }
import ./fan { fan_boundary }
import ./figures { at, box, solid }
import ./sweep { parallel_boundary }

const evens = Marks { zero: 0.0, spacing: 2.0, slack: 1e-12 }

fn Marks.of(self, level: F64) -> F64 { @nearest(level, level) }

test "a level goes to the nearest mark, or on a tie the earlier" {
  expect [0.0, 0.9, 1.0, 1.1, 2.0, 3.0, 3.0 + 5e-13, 3.0 + 2e-12].map(level => evens.of(level))
    == [0.0, 0.0, 0.0, 2.0, 2.0, 2.0, 2.0, 4.0]
}

test "doubt about a level makes a tie, but only up to a thousandth of a step" {
  expect evens.nearest(3.001, 3.0005) == 4.0 and evens.nearest(3.001, 2.9999) == 2.0
  expect evens.nearest(3.003, 0.0) == 4.0
}

test "marks are counted from the first corner that a cut meets, or from a fan's start" {
  faces = find_faces([solid(box(0.25, 0.0, 10.25, 1.0))])
  expect Marks(parallel_boundary(faces, at(0.0, -1.0)), 3.0).of(4.0) == 3.0
  expect Marks(parallel_boundary(faces, at(0.0, 1.0)), 3.0).of(-4.5) == -4.0
  expect Marks(fan_boundary(faces, at(5.0, -1.0), none), 45.0).of(1.5) == pi / 2.0
}

test "a step that's finer than rounding leaves a level where it is" {
  (spacing, level) = (each(0.0, 5e-324, 1e-300, 1e-17), each(0.0, 42.857))
  expect Marks { ..evens, spacing }.of(level) == level
}

test "a level ends on a mark, no more than half a step away" (along: u32, size: u16, zero: i16) {
  marks = Marks { zero: F64(zero) / 7.0, spacing: (F64(size) + 1.0) / 300.0, slack: 0.0 }
  level = marks.zero + F64(along) / 1e6
  steps = (marks.of(level) - marks.zero) / marks.spacing
  expect steps.is_near(steps.round(), 1e-9)
  expect marks.of(level).is_near(level, marks.spacing / 2.0 + 1e-11)
}

fn moved(levels: [F64], shares: [F64], stretches: [Stretch] = []) -> List<F64> {
  move_to_marks(levels, levels, shares, stretches, evens)
}

test "cuts with a share of nothing between them move as one, and those at the ends stay" {
  expect moved([0.5, 0.5, 4.5, 4.5, 9.5, 9.5], [0.0, 4.0, 0.0, 5.0, 0.0])
    == [0.5, 0.5, 4.0, 4.0, 9.5, 9.5]
}

test "a cut in a stretch stays" {
  road = Stretch { from: 4.0, to: 5.0, rest: 4.5, value_before: 4.0 }
  expect moved([0.0, 4.5, 6.5, 9.0], [1.0; 3], [road]) == [0.0, 4.5, 6.0, 9.0]
}

test "a share's cuts may not meet, pass each other or come within rounding" {
  expect moved([0.0, 0.9, 9.0], [1.0; 2]) fails :step_too_coarse(0)
  expect moved([0.0, 3.5, 4.5, 9.0], [1.0; 3]) fails :step_too_coarse(1)
  expect moved([0.0, 7.5, each(7.9, 8.0, 8.0 + 1e-13)], [1.0; 2]) fails :step_too_coarse(1)
}
