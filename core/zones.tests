import ./figures { box, ring, solid, square_with }

fn zone_at(rate: F64) -> Zone { Zone { polygon: square_with([]), rate } }

test "the last zone that covers a point gives its rate" {
  zones = [2.0, 0.0, 5.0].map(rate => zone_at(rate))
  var cover = Cover.new(), rates = List<F64>()
  for place in [1, 0, 2, 1, 2, 0] {
    cover.cross(place)
    rates.push(rate_under(cover, zones))
  }

  expect rates == [0.0, 0.0, 5.0, 5.0, 2.0, 1.0]
}

test "a rate is from 0 to 1e100" {
  expect check_zones([0.0, -0.0, 5e-324, 1e100].map(rate => zone_at(rate))) succeeds

  bad = each(-1.0, -5e-324, 1.1e100, F64.infinity(), F64.nan())
  expect check_zones([zone_at(1.0), zone_at(bad), zone_at(bad)]) fails :bad_rate(1)
}

fn complaint(take polygon: Polygon, rate: F64 = 1.0) -> Text {
  check_zones([zone_at(1.0), zone_at(1.0), Zone { polygon, rate }]) catch e { return "{e}" }
  "none"
}

test "a problem names the zone, and what's wrong with it" {
  expect complaint(square_with([]), -1.0) == "the rate of zone 2 isn't between 0 and 1e100"
  expect complaint(square_with([[]])) == "in zone 2, hole 0 has fewer than three corners"
  expect complaint(solid(box(0.0, 0.0, 1.0, F64.nan())))
    == "in zone 2, the outline has a coordinate that isn't between -1e100 and 1e100"
  expect complaint(solid(ring([0.0, 0.0, 2.0, 2.0, 2.0, 0.0, 0.0, 2.0])))
    == "in zone 2, at the corner (0, 2), an edge crosses another or a ring is misplaced"
}
