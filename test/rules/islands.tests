// Divides spiky islands with lakes, whose corners are on no grid, into as many as 200 shares.

import math { tau }
import random
import ../../areacut { Layout, divide, point }
import ../helpers/cover { find_flaw }
import ../helpers/fields { heading }
import ../helpers/random_inputs { any_tolerance, island }
import ../helpers/readings { level_of }

test "cuts between whole islands go midway between their nearest corners" (seed: u32) {
  var rng = random.new(seed)
  (count, is_fan, turn) = (2 + rng.below(30), rng.chance(0.5), rng.float() * tau)

  // The islands are in a row, or on an arc that leaves the widest gap between its ends.
  parts = List.filled_by(count, i => {
    step = F64(i) + 0.2 * rng.float()
    (on_arc, in_row) = (heading(turn + 0.15 * step) * 50.0, point(rng.normal(), 6.0 * step))
    island(edit rng, if is_fan { on_arc } else { in_row.rotate(heading(turn)) })
  })

  // Each share is off by too little to keep a cut out of its gap.
  tolerance = any_tolerance(edit rng)
  shares = parts.map(part => part.area() * (1.0 + min(tolerance, 0.01) * 0.2 * rng.float()))
  layout: Layout = if is_fan { :fan(point(0.0, 0.0)) } else { :parallel(heading(turn)) }
  division = divide(parts, shares, layout, tolerance)

  levels = parts.map(part => part.outline.map(p => level_of(division, heading(turn), p)).sorted())
  for i, cut in division.cuts {
    middle = (levels[i][levels[i].size - 1] + levels[i + 1][0]) / 2.0
    expect level_of(division, heading(turn), cut.origin + cut.direction).is_near(middle, 1e-12)
    expect cut.segments == []
  }

  for i, share in division.shares { expect find_flaw([parts[i]], share.pieces, 0.0) is none }
}
