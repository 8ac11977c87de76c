import ../../core/figures { at, box, solid, square_with }

test "a piece that's lost, doubled, shifted or added is a flaw" {
  plot = [square_with([])]
  (left, right) = (solid(box(0.0, 0.0, 1.0, 4.0)), solid(box(1.0, 0.0, 4.0, 4.0)))
  expect find_flaw(plot, [left, right], 0.0) is none
  expect find_flaw(plot, [left], 0.0) is some(:boundary_missing(_))
  expect find_flaw(plot, [left, right, right], 0.0) is some(:stray_edge(_))
  expect find_flaw(plot, [left, right, solid(box(5.0, 0.0, 6.0, 1.0))], 0.0) is some(:stray_edge(_))
  expect find_flaw(plot, [left, solid(box(1.0 + 1e-15, 0.0, 4.0, 4.0))], 1e-9) is not none
  expect find_flaw(plot, [left, solid(right.outline.reversed())], 0.0) is some(:wound_backward(_))
}

test "a hole that's filled in is a flaw, and so is a bulge beyond rounding" {
  frame = square_with([box(1.0, 1.0, 2.0, 2.0)])
  expect find_flaw([frame], [square_with([])], 0.0) is some(:boundary_missing(_))

  bulging = solid(box(0.0, 0.0, 4.0, 4.0) + [at(-0.1, 2.0)])
  expect find_flaw([square_with([])], [bulging], 0.2) is none
  expect find_flaw([square_with([])], [bulging], 0.05) is some(:boundary_missing(_))
}
