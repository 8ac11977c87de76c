// Divides a few shapes, and prints them as an SVG picture. Each share has a color, and a dashed
// border if it's disconnected. Zones are shaded, and show their rates.

import markup
import math { tau }
import ../areacut { Division, Layout, Point, Polygon, Zone, divide, point }

const colors: List<Text> = ["#7fb3d5", "#f5cba7", "#a9dfbf", "#d7bde2", "#f9e79f", "#f1948a"]

fn ring(corners: [(Int, Int)]) -> List<Point> { corners.map(((x, y)) => point(F64(x), F64(y))) }

fn circle(center: Point, radius: F64) -> List<Point> {
  List.filled_by(48, i => center + point(radius, 0.0).rotate(heading(F64(i) / 48.0 * tau)))
}

fn heading(angle: F64) -> Point { point(angle.cos(), angle.sin()) }

data Example { title: Text, division: Division, zones: List<Zone> = [] }

fn examples_by_area() -> List<(Text, Division)> {
  pond = circle(point(38.0, 32.0), 11.0)
  outline = ring([(4, 8), (92, 2), (98, 84), (70, 96), (60, 52), (40, 58), (34, 94), (2, 80)])
  field = [Polygon { outline, holes: [pond] }]
  flask = [
    Polygon {
      outline: ring([(12, 2), (88, 2), (92, 12), (60, 64), (60, 96), (40, 96), (40, 64), (8, 12)]),
    },
  ]
  plots = [
    Polygon { outline: ring([(2, 10), (42, 10), (42, 90), (2, 70)]) },
    Polygon { outline: ring([(58, 10), (98, 10), (98, 70), (58, 90)]) },
  ]

  [
    ("Five equal strips", divide(field, [1.0; 5], :parallel(point(5.0, 1.0)))),
    ("A gauge at 40%", divide(flask, [40.0, 60.0], :parallel(point(1.0, 0.0)))),
    (
      "A cut in the middle of a road",
      divide(plots, [1.0, 2.0, 2.0, 1.0], :parallel(point(0.0, -1.0))),
    ),
    ("Six shares of the pond's shore", divide(field, [1.0; 6], :fan(point(38.0, 32.0)))),
    ("A fan from a gate", divide(field, [3.0, 2.0, 2.0, 1.0], :fan(point(48.0, 5.0)))),
    ("A fan from outside", divide(plots, [1.0; 5], :fan(point(50.0, -10.0)))),
  ]
}

fn zone(corners: [(Int, Int)], rate: F64) -> Zone {
  Zone { polygon: Polygon { outline: ring(corners) }, rate }
}

fn examples_by_value() -> List<Example> {
  farm = [Polygon { outline: ring([(4, 12), (96, 6), (96, 88), (4, 94)]) }]
  soils: List<Zone> = [
    zone([(0, 40), (44, 50), (36, 99), (0, 99)], 5.0),
    zone([(56, 1), (100, 1), (100, 50), (66, 44)], 0.5),
  ]
  easement: List<Zone> = [zone([(27, 2), (50, 2), (50, 98), (27, 98)], 0.0)]
  strips = Layout.parallel(point(0.0, -1.0))

  [
    Example {
      title: "Thirds of the value",
      division: divide(farm, [1.0; 3], strips, zones: soils),
      zones: soils,
    },
    Example {
      title: "A fan by value",
      division: divide(farm, [1.0; 6], :fan(point(52.0, 48.0)), zones: soils),
      zones: soils,
    },
    Example {
      title: "A cut in the middle of an easement",
      division: divide(farm, [1.0; 3], strips, zones: easement),
      zones: easement,
    },
  ]
}

// SVG's y axis points down.
fn position(p: Point) -> Text { "{p.x.to_fixed(2)},{(100.0 - p.y).to_fixed(2)}" }

fn path(piece: Polygon) -> Text {
  rings = [piece.outline] + piece.holes
  rings.map(corners => "M{corners.map(p => position(p)).join(" ")}Z").join("")
}

fn draw(division: Division) -> List<Html> {
  var shapes = List<Html>()
  for i, share in division.shares {
    color = colors[i % colors.size]
    dashes = if share.is_disconnected() { "2 1.5" } else { "none" }
    for piece in share.pieces {
      shapes.push("<path d='{path(piece)}' fill='{color}' stroke-dasharray='{dashes}'/>")
    }
  }

  for cut in division.cuts {
    for segment in cut.segments {
      shapes.push("<path d='M{position(segment.from)} {position(segment.to)}' stroke-width='0.8'/>")
    }

    // A cut that crosses nothing is drawn as a faint line.
    if cut.segments.is_empty() {
      middle = cut.origin + cut.direction * cut.direction.dot(point(50.0, 50.0) - cut.origin)
      (from, to) = (middle - cut.direction * 46.0, middle + cut.direction * 46.0)
      shapes.push("<path d='M{position(from)} {position(to)}' stroke='#999'/>")
    }
  }

  shapes
}

fn shade(soil: Zone) -> Html {
  var label = point(0.0, 0.0)
  for corner in soil.polygon.outline { label += corner / F64(soil.polygon.outline.size) }
  """
    <path d='{path(soil.polygon)}' fill-opacity='0.15'/>
    <text x='{label.x.to_fixed(2)}' y='{(100.0 - label.y).to_fixed(2)}' dx='1'>×{soil.rate}</text>
    """
}

fn main() {
  by_area = examples_by_area().map(((title, division)) => Example { title, division })
  var panels = List<Html>()
  for i, Example { title, division, zones } in by_area + examples_by_value() {
    panels.push("""
      <g transform='translate({10 + i % 3 * 115} {5 + i / 3 * 120})'>
      <g stroke='#333' stroke-width='0.4' stroke-linejoin='round'>{draw(division)}</g>
      {zones.map(soil => shade(soil))}
      <text x='50' y='108' text-anchor='middle'>{title}</text>
      </g>
      """)
  }

  picture: Html = """
    <svg xmlns='http://www.w3.org/2000/svg' viewBox='0 0 350 365' font-family='sans-serif' font-size='6'>
    <rect width='350' height='365' fill='white'/>{panels}
    </svg>
    """
  Console.print(picture.text())
}
