// Says what ground is worth.

import ./faces { find_faces }
import ./problem { Problem }
import ./shape { Polygon }

// `rate` is the value of each unit of area.
pub data Zone { polygon: Polygon, rate: F64 }

// The largest polygon at this rate is still worth a finite amount.
const highest_rate = 1e100

pub fn check_zones(zones: [Zone]) {
  claim if succeeds {
    every zone in zones { zone.rate >= 0.0 and zone.rate.is_finite() }
  }

  for i, zone in zones {
    if not (0.0 <= zone.rate <= highest_rate) { fail Problem.bad_rate(i) }
    _ = find_faces([zone.polygon]) catch flaw { fail Problem.bad_zone(i, flaw) }
  }
}

// The polygons that cover a point, by their places in a list.
pub type Cover { places: List<Int> = [] }
  claim every i in 0..@places.size {
    every j in 0..i { @places[j] < @places[i] }
  }

pub fn Cover.new() -> Cover { Cover {} }
pub spec fn Cover.has(self, place: Int) -> Bool { @places.has(place) }

// Moves the point across an edge of one polygon.
pub fn Cover.cross(edit self, place: Int) {
  claim @has(place) != (old self).has(place)
  claim every other: Int { other == place or @has(other) == (old self).has(other) }

  at = @places.partition_point(other => other < place)
  if @places.get(at) == place { _ = @places.remove(at) } else { @places.insert(at, place) }
}

pub fn Cover.last(self) -> Int? { @places.last() }

pub fn rate_under(cover: Cover, zones: [Zone]) -> F64 {
  // Ground has the rate of the last zone that covers it, or 1 if none does.
  claim every i, zone in zones {
    if cover.has(i) and every later: Int { later <= i or not cover.has(later) } {
      identical(result, zone.rate)
    }
  }

  claim if every place: Int { not cover.has(place) } { result == 1.0 }

  cover.last().map(place => zones[place].rate) else 1.0
}
