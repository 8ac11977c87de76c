// Divides ground to meet a goal, first with no step, and then again if there is one.

import ../areacut { Division }
import ./cuts { divide_at, is_divided_at }
import ./ground { Ground }
import ./levels { earliest_levels, find_levels }
import ./marks { Marks, move_to_marks }
import ./moves { move_into_gaps }
import ./problem { Problem }
import ./shape { total_area }
import ./shares { Goal, check_each_has_ground, check_values, worst_miss }

// A division with no step, and where its cuts are. `values` and `levels` have the value and the
// level before each share, and then those of the end.
pub type Draft {
  pub division: Division,
  pub readonly values: List<F64>,
  pub readonly levels: List<F64>,
}
  claim @values.size == @levels.size

// Moves into gaps may use all of the tolerance. If rounding then takes a share beyond it, the next
// try leaves room for twice that rounding. A miss only fails the call once no cut moves.
pub fn draft_division(ground: Ground, goal: Goal) -> Draft {
  claim if succeeds {
    last find_levels returned levels and identical(result.levels, levels)
  }

  claim if succeeds {
    is_divided_at(result.division, ground, result.levels, goal.targets)
  }

  claim if succeeds {
    every share in result.division.shares { share.value().is_near(share.target, goal.allowed) }
  }

  var leeway = goal.allowed
  loop {
    draft = draft_within(ground, goal, leeway)
    shares = draft.division.shares
    check_values(shares, goal.total, goal.allowed) catch _ {
      if draft.values == goal.values_before { fail Problem.out_of_precision }
      leeway = goal.allowed - 2.0 * (worst_miss(shares, goal.total) - leeway)
      continue
    }

    return draft
  }
}

// Moves into gaps may leave a share as far as `leeway` from its target.
fn draft_within(ground: Ground, goal: Goal, leeway: F64) -> Draft {
  claim if succeeds {
    last find_levels returned levels and identical(result.levels, levels)
  }

  claim if succeeds {
    is_divided_at(result.division, ground, result.levels, goal.targets)
  }

  gaps = ground.valuation.stretches.map(stretch => stretch.value_before)
  values = move_into_gaps(goal.values_before, goal.weights, gaps, leeway, ground.valuation.tie)

  // Both of a share's cuts may snap to corners, which leaves a third for other rounding.
  levels = find_levels(ground, values, most_snap: goal.allowed / 3.0)
  Draft { division: divide_at(ground, levels, goal.targets), values, levels }
}

// Only a finished draft shows which moves into gaps stand, and so which cuts go to marks.
pub fn redraw_on_marks(ground: Ground, goal: Goal, draft: Draft, step: F64) -> Division {
  proved require draft.levels.size == goal.weights.size + 1
  claim if succeeds {
    last move_to_marks(draft.levels, _, goal.weights, _, _) returned marked
      and is_divided_at(result, ground, marked, goal.targets)
  }

  claim if succeeds {
    every share in result.shares { share.value().is_near(share.target, goal.allowed) }
  }

  claim if succeeds {
    every i, share in result.shares {
      if goal.weights[i] > 0.0 { total_area(share.pieces) > ground.area_doubt }
    }
  }

  earliest = earliest_levels(ground.valuation, draft.values)
  marks = Marks(ground.boundary.value, step)
  levels = move_to_marks(draft.levels, earliest, goal.weights, ground.valuation.stretches, marks)
  division = divide_at(ground, levels, goal.targets)

  check_each_has_ground(division.shares, goal.weights, ground.area_doubt)
  check_values(division.shares, goal.total, goal.allowed) catch miss {
    match miss {
      // The share met its target in the draft, so the step is to blame.
      :share(i) => fail Problem.step_beyond_tolerance(i)
      :sum => fail Problem.out_of_precision
    }
  }

  division
}
