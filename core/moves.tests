// Returns where the one cut goes, when the total value is 2.
fn place(exact: F64, gaps: [F64], tie: F64 = 0.0) -> F64 {
  move_into_gaps([0.0, exact, 2.0], [exact, 2.0 - exact], gaps, leeway: 0.2, tie: tie)[1]
}

test "a cut moves into a gap only if that's within its leeway" {
  expect [0.75, 0.875, 1.125, 1.25].map(exact => place(exact, [1.0])) == [0.75, 1.0, 1.0, 1.25]
}

test "a small share beside a gap isn't swallowed" {
  values: List<F64> = [0.0, 0.875, 1.0, 1.125, 2.0]
  expect move_into_gaps(values, [7.0, 1.0, 1.0, 7.0], [1.0], leeway: 0.2, tie: 0.0) == values
}

test "the nearer gap wins, or the earlier if only rounding tells them apart" {
  expect place(1.0, [0.85, 0.9, 1.05, 1.1]) == 1.05
  expect place(1.0, [0.875, 1.125]) == 0.875
  expect place(1.0, [0.875, 1.125 - 1e-15], tie: 1e-14) == 0.875
}

test "a farther gap wins if an earlier move rules the nearer one out" {
  (values, gaps) = ([0.0, 30.0, 60.0, 90.0], [26.0, 57.0, 62.0])
  expect move_into_gaps(values, [1.0, 1.0, 1.0], gaps, leeway: 5.0, tie: 0.0)
    == [0.0, 26.0, 57.0, 90.0]
}
