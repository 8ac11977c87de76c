import ./figures { at, box, ring, solid }

test "a ring's area is signed, and a polygon's isn't" {
  square = box(0.0, 0.0, 4.0, 4.0)
  expect signed_area(square) == 16.0 and signed_area(square.reversed()) == -16.0
  expect signed_area([]) == 0.0

  framed = Polygon { outline: square.reversed(), holes: [box(1.0, 1.0, 2.0, 3.0)] }
  expect total_area([framed, solid(ring([5.0, 0.0, 6.0, 0.0, 5.0, 1.0]))]) == 14.5
}

test "a small plot far from the origin is measured exactly" {
  expect signed_area(box(1e15, 1e15, 1e15 + 0.5, 1e15 + 0.25)) == 0.125
}

test "a turn of one unit in the last place is seen, at any scale" {
  scale = F64(1).ldexp(each(-1000, 0, 300))
  (i, j) = (each(0..6), each(0..6))
  near = at(0.5 + F64(i) * F64.epsilon() / 2.0, 0.5 + F64(j) * F64.epsilon() / 2.0) * scale
  expect turn(near, at(12.0, 12.0) * scale, at(24.0, 24.0) * scale) == (j - i).sign()
}

// Plain arithmetic gives some of these the wrong sign, and not just 0.
test "a slight turn is seen in each quadrant" {
  (x, y) = (each(-1, 1), each(-1, 1))
  far = at(F64(x), F64(y)) * 12.0
  for i in 0..64 {
    for j in 0..64 {
      near = at(F64(x) * (0.5 + F64(i).ldexp(-53)), F64(y) * (0.5 + F64(j).ldexp(-53)))
      expect turn(near, far, far * 2.0) == (j - i).sign() * x * y
    }
  }
}

test "a turn agrees with whole-number arithmetic" (a: (i32, i32), b: (i32, i32), c: (i32, i32)) {
  cross = (i128(b.0) - a.0) * (i128(c.1) - a.1) - (i128(b.1) - a.1) * (i128(c.0) - a.0)
  expected = if cross > 0 { 1 } else if cross < 0 { -1 } else { 0 }
  expect turn(at(F64(a.0), F64(a.1)), at(F64(b.0), F64(b.1)), at(F64(c.0), F64(c.1))) == expected
}
