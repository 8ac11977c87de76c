// Decides which cuts move into gaps. Here a cut or a gap is just the value that comes before it,
// and a gap is any stretch with no value.

// `values` has the exact value before each share, and then the total. Returns them with each cut
// moved to the best gap that will do, from first to last. A share may end up `leeway` from its
// target, and moves that differ by no more than `tie` are equally good.
pub fn move_into_gaps(
  values: [F64],
  shares: [F64],
  gaps: [F64],
  leeway: F64,
  tie: F64,
) -> List<F64> {
  claim result.size == values.size
  claim every i, stop in result { identical(stop, values[i]) or gaps.has(stop) }

  // The cuts between one of these shares and the next move as one.
  nonzero = List.filled_by(shares.size, i => i).filter(i => shares[i] > 0.0)
  var stops = copy values
  for at in 1..nonzero.size {
    (before, after) = (nonzero[at - 1], nonzero[at])
    exact = values[after]

    // A move mustn't swallow a small share beside it.
    reach = min(leeway, min(exact - values[before], values[after + 1] - exact) / 3.0)

    // The share before may already be off, because its other cut has moved.
    earlier_move = stops[before] - values[before]
    low = exact + max(-reach, earlier_move - leeway)
    high = exact + min(reach, earlier_move + leeway)
    if nearest_gap(gaps, exact, low, high, tie) is some(gap) {
      for i in before..after { stops[i + 1] = gap }
    }
  }

  stops
}

// Of the gaps from `low` to `high`, returns the nearest to `exact`, or on a tie the earlier.
fn nearest_gap(gaps: [F64], exact: F64, low: F64, high: F64, tie: F64) -> F64? {
  claim if result is some(gap) { gaps.has(gap) and low <= gap <= high }

  // No gap that's in range is overlooked.
  claim if result is none
      and low <= exact <= high
      and gaps.is_sorted()
      and gaps.all(gap => not gap.is_nan()) {
    every gap in gaps { not (low <= gap <= high) }
  }

  next = gaps.partition_point(gap => gap < exact)
  choices = [next - 1, next].filter_map(i => gaps.get(i)).filter(gap => low <= gap <= high)
  if choices is [earlier, later] and later - exact < exact - earlier - tie { return later }
  choices.first()
}
