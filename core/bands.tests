import ./figures { box, solid }

test "a share whose cuts are at one level is passed over" {
  (distinct, places) = without_repeats([0.0, 0.0, 2.0, 2.0, 2.0, 5.0, 5.0])
  expect distinct == [0.0, 2.0, 5.0] and places == [0, 0, 1, 1, 1, 2, 2]

  (low, high) = (solid(box(0.0, 0.0, 1.0, 2.0)), solid(box(0.0, 2.0, 1.0, 5.0)))
  expect hand_out([[low], [high]], places) == [[], [low], [], [], [high], []]
}
