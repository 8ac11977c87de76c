import ./figures { box, solid }

test "each share's area is checked, and so is their sum, for too much and too little" {
  miss = each(-0.125, 0.125)
  expect check_misses([2.0 * miss, 0.0, 0.0]) succeeds
  expect check_misses([miss, miss, miss]) fails :sum
  expect check_misses([-miss, -2.0 * miss, 3.0 * miss]) fails :share(2)
}

// Checks shares that miss a target of 1 by these amounts, where a quarter is allowed.
fn check_misses(misses: [F64]) {
  plots = misses.map(miss => solid(box(0.0, 0.0, 1.0, 1.0 + miss)))
  shares = plots.map(plot => Share { target: 1.0, pieces: [plot] })
  check_values(shares, F64(misses.size), 0.25)
}
