// Makes the division whose cuts are at given levels.

import ../areacut { Cut, Division, Share }
import ./bands { hand_out, is_largest_first, without_repeats }
import ./carve { Carving, carve, is_in_order }
import ./faces { find_faces }
import ./ground { Ground }
import ./overlay { appraise }
import ./problem { Problem }
import ./shape { Polygon }
import ./shares { make_shares }
import ./sweep { Boundary, Sweep }
import ./zones { Zone }

// `levels` has the level before each share, and then the end.
pub fn divide_at(ground: Ground, levels: [F64], targets: [F64]) -> Division {
  proved require levels.size == targets.size + 1
  claim if succeeds { is_divided_at(result, ground, levels, targets) }

  var (pieces, cuts) = cut_at(ground.boundary.value, levels, ground.area_doubt)
  start = start_of(ground.boundary.sweep, cuts.remove(0))
  cuts.truncate(targets.size - 1)
  Division { shares: make_shares(pieces, targets, ground.zones), cuts, start }
}

// The division has a cut at each inner level, and a share for each target. Its pieces are those of
// the latest carving, and its values are those of the latest appraisal.
pub spec fn is_divided_at(
  division: Division,
  ground: Ground,
  levels: [F64],
  targets: [F64],
) -> Bool {
  (shares, sweep) = (division.shares, ground.boundary.sweep)
  levels.size == targets.size + 1
    and shares.size == targets.size
    and division.cuts.size == targets.size - 1
    and every i, cut in division.cuts {
      identical((cut.origin, cut.direction), sweep.line_at(levels[i + 1]))
    }
    and every cut in division.cuts { is_in_order(sweep, cut.segments) }
    and if division.start is some(start) { is_in_order(sweep, start.segments) }
    and every i, share in shares {
      identical(share.target, targets[i]) and is_largest_first(share.pieces)
    }
    and has_carved_pieces(shares, ground.area_doubt)
    and has_appraised_values(shares, ground.zones)
}

spec fn has_carved_pieces(shares: [Share], area_doubt: F64) -> Bool {
  last carve returned carving
    and carving.flattened <= area_doubt
    and is_permutation(shares.flat_map(share => share.pieces), carving.bands.flat_map(band => band))
}

spec fn has_appraised_values(shares: [Share], zones: [Zone]) -> Bool {
  if zones.is_empty() {
    every share in shares { share.appraisal is none }
  } else {
    last appraise(shares.map(share => share.pieces), zones) returned values
      and values.size == shares.size
      and every i, share in shares { identical(share.value(), values[i]) }
  }
}

// Returns the pieces between each level and the next, and the cut at each level. Levels may repeat.
fn cut_at(boundary: Boundary, levels: [F64], area_doubt: F64) -> (List<List<Polygon>>, List<Cut>) {
  claim if succeeds {
    result.0.size == levels.size - 1 and result.1.size == levels.size
  }

  claim if succeeds {
    every pieces in result.0 { is_largest_first(pieces) }
  }

  claim if succeeds {
    last carve returned carving
      and carving.flattened <= area_doubt
      and is_permutation(result.0.flat_map(band => band), carving.bands.flat_map(band => band))
  }

  claim if succeeds {
    every cut in result.1 { is_in_order(boundary.sweep, cut.segments) }
  }

  claim if succeeds {
    every i, cut in result.1 {
      identical((cut.origin, cut.direction), boundary.sweep.line_at(levels[i]))
    }
  }

  (distinct, places) = without_repeats(levels)
  if distinct.size < 2 { fail Problem.out_of_precision }
  carving = carve(boundary, distinct)
  check_carving(carving, area_doubt)

  cuts = List.filled_by(levels.size, i => {
    (origin, direction) = boundary.sweep.line_at(levels[i])
    Cut { origin, direction, segments: carving.segments[places[i]] }
  })

  (hand_out(take carving.bands, places), cuts)
}

// Looks for lost or added ground that the pieces' total area may not show.
fn check_carving(carving: Carving, area_doubt: F64) {
  claim if succeeds { carving.flattened <= area_doubt }

  if not (carving.flattened <= area_doubt) { fail Problem.out_of_precision }
  if carving.strayed <= area_doubt { return }

  // If a cut strays across an edge, one piece covers what isn't ground, and the next is tangled.
  for band in carving.bands {
    for piece in band {
      _ = find_faces([piece]) catch _ { fail Problem.out_of_precision }
    }
  }
}

// The cut before the first share is on the starting ray, unless both are in one gap.
fn start_of(sweep: Sweep, first: Cut) -> Cut? {
  match sweep.motion {
    :slide => none
    :swing => Cut { ..first, direction: sweep.direction }
  }
}
