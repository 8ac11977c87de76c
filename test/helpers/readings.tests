// Reads lists of figures from a division. They're exact, unless a test asks for them to be rounded
// to so many `digits` after the point.

import math { tau }
import ../../areacut { Cut, Division, Point, Polygon, point }

pub fn areas(division: Division, digits: Int? = none) -> List<F64> {
  division.shares.map(share => rounded(share.area(), digits))
}

pub fn values(division: Division, digits: Int? = none) -> List<F64> {
  division.shares.map(share => rounded(share.value(), digits))
}

pub fn targets(division: Division, digits: Int? = none) -> List<F64> {
  division.shares.map(share => rounded(share.target, digits))
}

pub fn piece_areas(division: Division, digits: Int? = none) -> List<List<F64>> {
  division.shares.map(share => share.pieces.map(piece => rounded(piece.area(), digits)))
}

pub fn piece_counts(division: Division) -> List<Int> {
  division.shares.map(share => share.pieces.size)
}

pub fn all_pieces(division: Division) -> List<Polygon> {
  division.shares.flat_map(share => share.pieces)
}

// Returns the x of each cut, for cuts that are vertical.
pub fn places(division: Division, digits: Int? = none) -> List<F64> {
  division.cuts.map(cut => rounded(cut.origin.x, digits))
}

pub fn angles(division: Division, digits: Int? = none) -> List<F64> {
  division.cuts.map(cut => degrees_of(cut, digits))
}

pub fn start_angle(division: Division, digits: Int? = none) -> F64 {
  degrees_of(division.start else panic("a fan has a start"), digits)
}

// Returns how many degrees each of a fan's cuts is from its start.
pub fn angles_from_start(division: Division, digits: Int? = none) -> List<F64> {
  angles(division).map(angle => rounded((angle - start_angle(division)).floor_mod(360.0), digits))
}

pub fn first_cut_points_along(division: Division, x: F64, y: F64) -> Bool {
  (division.cuts[0].direction - point(x, y).normalize_or_zero()).length() < 1e-14
}

// Starts the outline at its lowest leftmost corner.
pub fn normalized(piece: Polygon) -> Polygon {
  first = piece.outline.find_min_by(corner => (corner.x, corner.y)) else panic("it has corners")
  Polygon { ..piece, outline: piece.outline[first..] + piece.outline[..first] }
}

// Returns the x at which each of a cut's segments begins and ends.
pub fn extents(cut: Cut) -> List<(F64, F64)> { cut.segments.map(part => (part.from.x, part.to.x)) }

// Returns how far a cut has to move to pass through a point: a distance, or an angle from the
// start.
pub fn level_of(division: Division, direction: Point, p: Point) -> F64 {
  start = division.start else return direction.cross(p)
  offset = p - start.origin
  start.direction.cross(offset).atan2(start.direction.dot(offset)).floor_mod(tau)
}

// An angle is in degrees, counterclockwise from the x axis.
fn degrees_of(cut: Cut, digits: Int?) -> F64 {
  rounded(cut.direction.y.atan2(cut.direction.x).to_degrees(), digits).floor_mod(360.0)
}

fn rounded(x: F64, digits: Int?) -> F64 { digits.map(count => x.round_to(count)) else x }
