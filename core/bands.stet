// Hands the carved bands out to the shares. A share whose two cuts are at one level has no band.

import ./shape { Polygon }

// Returns the different levels, and the place of each level among them.
pub fn without_repeats(levels: [F64]) -> (List<F64>, List<Int>) {
  claim result.1.size == levels.size
  claim if levels.size > 0 { steps_through(result.1, result.0.size - 1) }

  var distinct = List<F64>(), places = List<Int>()
  for i, level in levels {
    if i == 0 or level > levels[i - 1] { distinct.push(level) }
    places.push(distinct.size - 1)
  }

  (distinct, places)
}

// The places go from 0 to `last`, and skip none.
spec fn steps_through(places: [Int], last: Int) -> Bool {
  places.size > 0
    and places[0] == 0
    and places[places.size - 1] == last
    and every i in 1..places.size { 0 <= places[i] - places[i - 1] <= 1 }
}

// Gives each band to the share whose cuts are on either side of it.
pub fn hand_out(take bands: List<List<Polygon>>, places: [Int]) -> List<List<Polygon>> {
  proved require steps_through(places, bands.size)
  claim result.size == places.size - 1
  claim every pieces in result { is_largest_first(pieces) }
  claim is_permutation(result.flat_map(band => band), (old bands).flat_map(band => band))

  var pieces = List<List<Polygon>>()
  for i in 0..places.size - 1 {
    invariant every j in places[i]..bands.size { identical(bands[j], (old bands)[j]) }
    invariant places[i] <= bands.size
      and is_permutation(
        pieces.flat_map(band => band),
        (old bands)[..places[i]].flat_map(band => band),
      )

    pieces.push(if places[i + 1] > places[i] { largest_first(bands[places[i]].take()) } else { [] })
  }

  pieces
}

pub spec fn is_largest_first(pieces: [Polygon]) -> Bool {
  every i in 1..pieces.size { not (pieces[i - 1].area() < pieces[i].area()) }
}

fn largest_first(take pieces: List<Polygon>) -> List<Polygon> {
  claim is_largest_first(result) and is_permutation(result, old pieces)

  if pieces.size > 1 { pieces.sort_by(piece => -piece.area()) }
  pieces
}
