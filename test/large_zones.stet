// Divides a large polygon under many zones, checks the pieces, and prints how long each took.

import ../areacut { Layout, Point, Polygon, Zone, point }
import ./helpers/at_scale { around, coast, run }

fn blob(center: Point, radius: F64, phase: F64) -> Polygon {
  outline = around(100, (_, angle) => radius * (1.0 + 0.1 * (3.0 * angle + phase).sin()))
  Polygon { outline: outline.map(corner => corner + center) }
}

// Returns 1,000 zones of 100 corners. They overlap their neighbors if the radius is over 35.
fn soil_map(radius: F64) -> List<Zone> {
  List.filled_by(1000, i => {
    center = point(F64(i % 32) - 15.5, F64(i / 32) - 15.0) * 78.0
    Zone { polygon: blob(center, radius, F64(i)), rate: F64(i % 7) }
  })
}

// Each zone lies inside all of those before it.
fn contour_map() -> List<Zone> {
  List.filled_by(1000, i => {
    Zone { polygon: blob(point(0.0, 0.0), F64(1100 - i), 0.0), rate: F64(i % 7) }
  })
}

fn main() {
  (level, slanted) = (Layout.parallel(point(1.0, 0.0)), Layout.parallel(point(3.0, 1.0)))
  pie = Layout.fan(point(0.0, 0.0))

  farm = [coast(100_000)]
  for (name, zones) in [
    ("small zones", soil_map(2.0)),
    ("soil map", soil_map(55.0)),
    ("deep overlaps", soil_map(800.0)),
    ("contours", contour_map()),
  ] {
    run("{name}, strips", farm, 1000, slanted, zones: zones)
    run("{name}, fan", farm, 1000, pie, 1000, zones)
  }

  run("soil map, distant fan", farm, 1000, :fan(point(2e6, 1e6)), zones: soil_map(55.0))
  run("one zone, strips", farm, 1000, level, zones: contour_map()[..1])
}
