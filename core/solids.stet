// Tells solid ground from hairlines, and says how sure its corners are.

import ./overlay { Patch }
import ./rounding { strip_doubt }
import ./shape { Point }

// A patch of valued ground that's more than a hairline. Where two edges meet at a sharp angle,
// moving one by a hairline moves their corner a long way. `play` is how far, for each corner.
pub data Solid { corners: [Point; 4], play: [Point; 4] }

pub fn is_hairline(patch: Patch, hairline: Point) -> Bool {
  [a, b, c, d] = patch.corners
  patch.area() <= strip_doubt(c.max(d) - a.min(b), hairline)
}

pub fn Solid.new(patch: Patch, hairline: Point) -> Solid {
  var solid = with_tips_trimmed(patch, hairline)
  for corner, edit play in solid.play { play = closing_play(patch, corner, hairline) else play }
  solid
}

// A patch's corners go counterclockwise from the lower left. Each is joined to one neighbor by an
// edge, which is the floor or the ceiling, and to the other by a vertical side.
fn across_edge(corner: Int) -> Int {
  if corner % 2 == 0 { corner + 1 } else { corner - 1 }
}

fn across_side(corner: Int) -> Int { 3 - corner }

// A tip is one hairline long beside a level edge, and longer as the edge gets steeper. One of just
// a few hairlines is no worse than any other corner, and trimming it would only move an exact one.
// Any small number would do for "a few".
const longest_blunt_tip = 8.0

// A steep edge meets a patch's side in a long, thin tip, which may be the end of a hairline. Any
// such tip is moved back along that side. The edge's other end may be in the tip as well, so both
// ends get its play.
fn with_tips_trimmed(patch: Patch, hairline: Point) -> Solid {
  var corners = patch.corners, play = [Point { x: 0.0, y: 0.0 }; 4]
  for tip in 0..4 {
    edge = patch.corners[across_edge(tip)] - patch.corners[tip]
    side = corners[across_side(tip)].y - corners[tip].y
    is_acute = side != 0.0 and (edge.y > 0.0) == (side > 0.0)
    if not is_acute { continue }

    length = hairline_height(edge, hairline)
    trim = min(length, min(edge.y.abs(), side.abs())).copysign(side)
    if length > longest_blunt_tip * hairline.y { corners[tip].y += trim }
    (play[tip].y, play[across_edge(tip)].y) = (2.0 * trim, 2.0 * trim)
  }

  Solid { corners, play }
}

// Returns the play of a patch's corner if its floor and ceiling close in there, to a tip or to
// where a hairline was left out.
inline fn closing_play(patch: Patch, corner: Int, hairline: Point) -> Point? {
  (from, to) = edge_from(patch, corner)
  (other_from, other_to) = edge_from(patch, across_side(corner))
  (edge, other_edge) = (to - from, other_to - other_from)
  (near, far) = ((other_from.y - from.y).abs(), (other_to.y - to.y).abs())
  own = 2.0 * hairline_height(edge, hairline)
  other = 2.0 * hairline_height(other_edge, hairline)
  if near >= far or near > own + other { return none }

  // Moving either edge slides the tip along the other, but not beyond the patch's own length.
  parts = max(far - near, near + own + other)
  edge * ((near + other) / parts) + other_edge * (own / parts)
}

// Returns the ends of the floor or the ceiling, starting with this corner.
fn edge_from(patch: Patch, corner: Int) -> (Point, Point) {
  (patch.corners[corner], patch.corners[across_edge(corner)])
}

// Returns how thick a hairline along an edge is, measured straight up.
fn hairline_height(edge: Point, hairline: Point) -> F64 {
  strip_doubt(edge, hairline) / edge.x.abs()
}
