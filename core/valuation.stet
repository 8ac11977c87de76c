// Describes how value builds up as a cut moves. Ground has the same description with zones or
// without, so the code that places cuts needn't know which it has.

import math
import ./corners { corner_levels, station_levels }
import ./gaps { Gap }
import ./problem { Problem }
import ./stretches { Stretch, road_stretches, worthless_stretches }
import ./sweep { Boundary }
import ./value_table { Table }
import ./worth { Worth, lay_out_edges }

pub data Valuation {
  // This is of the ground that has value.
  table: Table,
  // The same, with rows at the polygon's own corners. It's none if those are the rows of `table`.
  corner_table: Table? = none,
  // These draw cuts.
  stretches: List<Stretch>,
  // Those of them that may have worthless ground in them, and so aren't just the polygon's gaps.
  worthless: List<Stretch> = [],
  // The levels of a cut with nothing before it, and of one with nothing after it. They're the whole
  // polygon's, so worthless ground at either end goes to the nearest share.
  ends: (F64, F64),
  // How much value rounding leaves in doubt in the table.
  doubt: F64,
  // Two moves into gaps tie if their values differ by no more than this. It's the part of the doubt
  // that comes from the polygon's own coordinates, and so doesn't depend on the layout.
  tie: F64,
}

pub fn Valuation.total(self) -> F64 { @table.total }

// With no zones, value is area.
pub fn value_by_area(
  take boundary: Frozen<Boundary>,
  gaps: [Gap],
  area: F64,
  area_doubt: F64,
) -> Valuation {
  (sweep, corners) = (boundary.sweep, corner_levels(boundary.value))
  doubt = math.sum_of(boundary.spans, span => sweep.doubt_along(span.to.point - span.from.point))
  Valuation {
    stretches: road_stretches(gaps),
    ends: sweep.end_levels(corners[0], corners[corners.size - 1]),
    doubt: doubt + boundary.value.level_doubt(),
    tie: area_doubt,
    table: Table { boundary, levels: corners, total: area },
  }
}

// The boundary and its gaps are the whole polygon's.
pub fn value_by_zones(boundary: Boundary, gaps: [Gap], worth: Worth) -> Valuation {
  sweep = boundary.sweep
  valued = Frozen.of(lay_out_edges(worth.edges, sweep))
  if valued.spans.is_empty() { fail Problem.out_of_precision }

  (rows, corners) = (station_levels(valued.value), corner_levels(boundary))
  (first, last) = boundary.extent()
  stretches = worthless_stretches(worth, valued.value, corners, rows, gaps)
  Valuation {
    stretches,
    worthless: stretches,
    ends: sweep.end_levels(first, last),
    doubt: worth.doubt(sweep.grain.max(worth.zone_grain)) + valued.value.level_doubt(),
    tie: worth.own_doubt(),
    table: Table { boundary: valued, levels: rows, total: worth.total },
    corner_table: Table { boundary: valued, levels: corners, total: worth.total },
  }
}
