// Why a polygon wasn't divided.

import ./shape { Point }

// Names one ring of the input. Positions count from 0, and `hole` is none for an outline.
pub data RingName { part: Int, hole: Int? = none }

RingName is Shown {
  fn text(self) -> Text {
    hole = @hole else return "the outline of part {@part}"
    "hole {hole} of part {@part}"
  }
}

pub type Problem =
  | no_area
  | bad_coordinate(RingName)
  | too_few_corners(RingName)
  | edges_overlap(Point)
  | tangled(Point)
  | bad_share(Int)
  | bad_share_total
  | bad_direction
  | bad_pivot
  | bad_tolerance
  | out_of_precision

Problem is Shown {
  fn text(self) -> Text {
    match self {
      :no_area => "the polygon has no area to divide"
      :bad_coordinate(ring) => "{ring} has a coordinate that isn't between -1e100 and 1e100"
      :too_few_corners(ring) => "{ring} has fewer than three corners"
      :edges_overlap(corner) => "two edges run along each other from ({corner.x}, {corner.y})"
      :tangled(corner) =>
        "at the corner ({corner.x}, {corner.y}), an edge crosses another or a ring is misplaced"
      :bad_share(index) => "share {index} is negative or isn't finite"
      :bad_share_total => "the shares don't add up to a finite number above 0"
      :bad_direction => "the direction is zero or isn't finite"
      :bad_pivot => "the pivot has a coordinate that isn't between -1e100 and 1e100"
      :bad_tolerance => "the tolerance isn't a finite number above 0"
      :out_of_precision => "rounding in these coordinates is too coarse to meet the tolerance"
    }
  }
}
