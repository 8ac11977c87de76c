// Why a polygon wasn't divided.

import ./shape { Point }

// Names one ring of the input. Positions count from 0, and `hole` is none for an outline.
pub data RingName { part: Int, hole: Int? = none }

RingName is Shown {
  fn text(self) -> Text { @describe(is_in_zone: false) }
}

fn RingName.describe(self, is_in_zone: Bool) -> Text {
  of_part: Text = if is_in_zone { "" } else { " of part {@part}" }
  hole = @hole else return "the outline{of_part}"
  "hole {hole}{of_part}"
}

pub type Problem =
  | no_area
  | bad_coordinate(RingName)
  | too_few_corners(RingName)
  | edges_overlap(Point)
  | tangled(Point)
  | bad_share(Int)
  | bad_share_total
  | bad_direction
  | bad_pivot
  | bad_tolerance
  | out_of_precision
  | bad_rate(Int)
  // Holds the problem that the zone would have if it were a polygon's only part.
  | bad_zone(Int, Problem)
  | no_value
  | bad_step
  // Holds a share that isn't 0, and would have no ground.
  | step_too_coarse(Int)
  // Holds a share that would miss its target by more than the tolerance.
  | step_beyond_tolerance(Int)

Problem is Shown {
  fn text(self) -> Text { @describe(is_in_zone: false) }
}

fn Problem.describe(self, is_in_zone: Bool) -> Text {
  match self {
    :no_area => "the polygon has no area to divide"
    :bad_coordinate(ring) =>
      "{ring.describe(is_in_zone)} has a coordinate that isn't between -1e100 and 1e100"
    :too_few_corners(ring) => "{ring.describe(is_in_zone)} has fewer than three corners"
    :edges_overlap(corner) => "two edges run along each other from ({corner.x}, {corner.y})"
    :tangled(corner) =>
      "at the corner ({corner.x}, {corner.y}), an edge crosses another or a ring is misplaced"
    :bad_share(index) => "share {index} is negative or isn't finite"
    :bad_share_total => "the shares don't add up to a finite number above 0"
    :bad_direction => "the direction is zero or isn't finite"
    :bad_pivot => "the pivot has a coordinate that isn't between -1e100 and 1e100"
    :bad_tolerance => "the tolerance isn't a finite number above 0"
    :out_of_precision => "rounding in these coordinates is too coarse to meet the tolerance"
    :bad_rate(zone) => "the rate of zone {zone} isn't between 0 and 1e100"
    :bad_zone(zone, flaw) => "in zone {zone}, {flaw.describe(is_in_zone: true)}"
    :no_value => "the polygon has no value to divide"
    :bad_step => "the step isn't a finite number above 0"
    :step_too_coarse(share) => "the step is too coarse to leave share {share} any ground"
    :step_beyond_tolerance(share) =>
      "the step is too coarse to keep share {share} within the tolerance"
  }
}
