// Fans of many shares under a zone, which have to be quick wherever the pivot is.

import ../../areacut { divide, point }
import ../../core/figures { box, solid, zone }

test "a fan of 20,000 shares under a zone ends within the time limit" {
  pivot = each(point(0.0, 0.0), point(500.0, 500.0), point(500.0, 0.0))
  (field, zones) = (solid(box(0.0, 0.0, 1000.0, 1000.0)), [zone(box(0.0, 0.0, 600.0, 600.0), 2.0)])
  division = divide([field], List.filled(20_000, 1.0), :fan(pivot), zones: zones)
  expect division.shares.all(share => share.pieces.size == 1 and share.value().is_near(68.0, 1e-6))
}
