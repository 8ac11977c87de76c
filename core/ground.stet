// Checks a polygon and its zones, and works out all that doesn't depend on the shares.

import ../areacut { Layout }
import ./faces { Face, find_faces, is_in_range }
import ./fan { fan_boundary }
import ./gaps { Gap, are_all_gaps, find_gaps }
import ./problem { Problem }
import ./rounding { find_area_doubt }
import ./shape { Point, Polygon, total_area }
import ./sweep { Boundary, parallel_boundary }
import ./valuation { Valuation, value_by_area, value_by_zones }
import ./worth { Worth, find_worth }
import ./zones { Zone, check_zones }

pub type Ground {
  pub readonly area: F64,
  // How much area the rounding of the polygon's own coordinates leaves in doubt.
  pub readonly area_doubt: F64,
  pub readonly zones: [Zone],
  pub readonly boundary: Frozen<Boundary>,
  pub readonly gaps: List<Gap>,
  pub readonly valuation: Valuation,
}
  claim are_all_gaps(@boundary.spans, @gaps)

// Below this, areas lose digits to underflow.
const least_area = 1e-200

pub fn survey(parts: [Polygon], zones: [Zone], layout: Layout) -> Ground {
  claim if succeeds {
    identical(result.area, total_area(parts)) and identical(result.zones, zones)
  }

  claim if succeeds {
    last find_area_doubt returned doubt and identical(result.area_doubt, doubt)
  }

  claim if succeeds {
    last lay_out returned boundary and identical(result.boundary.value, boundary)
  }

  claim if succeeds and zones.is_empty() { identical(result.valuation.total(), total_area(parts)) }
  claim if succeeds and not zones.is_empty() {
    last find_worth returned worth and identical(result.valuation.total(), worth.total)
  }

  faces = find_faces(parts)
  (area, area_doubt) = (total_area(parts), find_area_doubt(faces))
  if area < least_area { fail Problem.no_area }

  check_zones(zones)
  worth: Worth? = if zones.is_empty() { none } else { find_worth(parts, faces, zones) }
  boundary = Frozen.of(lay_out(faces, layout))
  gaps = find_gaps(boundary.value)
  valuation = match worth {
    some(zoned) => value_by_zones(boundary.value, gaps, zoned)
    none => value_by_area(copy boundary, gaps, area, area_doubt)
  }

  Ground { area, area_doubt, zones, boundary, gaps, valuation }
}

pub fn lay_out(take faces: List<Face>, layout: Layout) -> Boundary {
  match layout {
    :parallel(direction) => parallel_boundary(faces, unit(direction))
    :fan(pivot) => fan_boundary(faces, checked_pivot(pivot), none)
    :fan_from(pivot, start) => fan_boundary(faces, checked_pivot(pivot), unit(start))
  }
}

fn checked_pivot(pivot: Point) -> Point {
  if not is_in_range(pivot) { fail Problem.bad_pivot }
  pivot
}

fn unit(direction: Point) -> Point {
  // Scaling first keeps the length of a huge or tiny vector from overflowing or vanishing.
  (direction / direction.max_abs_component()).normalize() else fail Problem.bad_direction
}
