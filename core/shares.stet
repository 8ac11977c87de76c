// Says what each share should be worth, and checks that against what it's given.

import math { ExactSum }
import ../areacut { Share }
import ./overlay { appraise }
import ./problem { Problem }
import ./shape { Polygon, total_area }
import ./zones { Zone }

pub type Goal {
  pub readonly weights: [F64],
  pub readonly targets: List<F64>,
  // The exact value before each share, and then the total.
  pub readonly values_before: List<F64>,
  pub readonly total: F64,
  // How far a share's value may be from its target.
  pub readonly allowed: F64,
}
  claim @targets.size == @weights.size and @values_before.size == @weights.size + 1

// `whole` is the sum of the weights.
pub fn Goal.new(weights: [F64], whole: F64, total: F64, tolerance: F64) -> Goal {
  claim identical(result.weights, weights) and identical(result.allowed, tolerance * total)
  claim every i, target in result.targets { identical(target, total * (weights[i] / whole)) }

  var values_before: List<F64> = [0.0], sum = ExactSum.new()
  for weight in weights {
    sum.add(weight)
    values_before.push(total * (sum.value() / whole))
  }

  targets = weights.map(weight => total * (weight / whole))
  Goal { weights, targets, values_before, total, allowed: tolerance * total }
}

pub fn total_weight(weights: [F64]) -> F64 {
  claim if succeeds { identical(result, math.exact_sum(weights)) }
  claim if succeeds {
    every weight in weights { weight >= 0.0 and weight.is_finite() }
  }

  for i, weight in weights {
    if not (weight >= 0.0 and weight.is_finite()) { fail Problem.bad_share(i) }
  }

  whole = math.exact_sum(weights)
  if weights.is_empty() or not (whole > 0.0 and whole.is_finite()) { fail Problem.bad_share_total }
  whole
}

pub fn make_shares(take pieces: List<List<Polygon>>, targets: [F64], zones: [Zone]) -> List<Share> {
  proved require pieces.size == targets.size
  claim result.size == targets.size
  claim every i, share in result {
    identical(share.target, targets[i]) and identical(share.pieces, (old pieces)[i])
  }

  claim identical(result.map(share => share.pieces), old pieces)
  claim identical(result.flat_map(share => share.pieces), (old pieces).flat_map(band => band))
  claim if zones.is_empty() {
    every share in result { share.appraisal is none }
  } else {
    last appraise(old pieces, zones) returned values
      and values.size == result.size
      and every i, share in result { identical(share.value(), values[i]) }
  }

  appraisals: List<F64> = if zones.is_empty() { [] } else { appraise(pieces, zones) }
  shares = List.filled_by(targets.size, i => {
    Share { target: targets[i], pieces: pieces[i].take(), appraisal: appraisals.get(i) }
  })

  proof flat_map_same(shares, share => share.pieces, old pieces, band => band)
  shares
}

// Says which value is beyond the tolerance: that of one share, or the sum of them all.
pub type Miss = share(Int) | sum

pub fn check_values(shares: [Share], total: F64, allowed: F64) {
  claim succeeds
    == (shares.all(share => share.value().is_near(share.target, allowed))
      and math.exact_sum(shares.map(share => share.value())).is_near(total, allowed))

  values = shares.map(share => share.value())
  for i, share in shares {
    if not values[i].is_near(share.target, allowed) { fail Miss.share(i) }
  }

  if not math.exact_sum(values).is_near(total, allowed) { fail Miss.sum }
}

// Returns the most that a share misses its target by, or that all of them miss the total by.
pub fn worst_miss(shares: [Share], total: F64) -> F64 {
  var worst = (math.exact_sum(shares.map(share => share.value())) - total).abs()
  for share in shares { worst = max(worst, (share.value() - share.target).abs()) }
  worst
}

pub fn check_total_area(shares: [Share], area: F64, area_doubt: F64, allowed: F64) {
  spec sum = math.exact_sum(shares.map(share => total_area(share.pieces)))

  claim succeeds == (sum.is_near(area, area_doubt) and sum.is_near(area, allowed))

  given_out = math.exact_sum(shares.map(share => total_area(share.pieces)))
  if not (given_out.is_near(area, area_doubt) and given_out.is_near(area, allowed)) {
    fail Problem.out_of_precision
  }
}

// A step mustn't leave a share that isn't 0 with nothing, or with just a sliver of rounding.
pub fn check_each_has_ground(shares: [Share], weights: [F64], area_doubt: F64) {
  claim if succeeds {
    every i, share in shares {
      if weights[i] > 0.0 { total_area(share.pieces) > area_doubt }
    }
  }

  for i, share in shares {
    if weights[i] > 0.0 and not (share.area() > area_doubt) { fail Problem.step_too_coarse(i) }
  }
}
