// Moves cuts to the marks of a step.

import math { pi }
import ./corners { at_corner, corner_levels }
import ./problem { Problem }
import ./stretches { Stretch, stretch_at }
import ./sweep { Boundary }

// The marks are at the level `zero`, and each whole multiple of `spacing` after it.
pub data Marks {
  zero: F64,
  spacing: F64,
  // Levels that are within this of each other can't be told apart.
  slack: F64,
  // A mark goes through one of the `corners` if it's within the slack of the fan's start.
  corners: List<F64> = [],
  start_slack: F64 = 0.0,
}

// However much slack there is, the marks allow for no more than a thousandth of a step.
fn most_slack(spacing: F64) -> F64 { spacing / 1000.0 }

// The step is a distance or, in a fan, an angle in degrees.
pub fn Marks.new(boundary: Boundary, step: F64) -> Marks {
  slack = 2.0 * boundary.sweep.cut_slack()
  if boundary.sweep.motion is :slide {
    return Marks { zero: boundary.extent().0, spacing: step, slack }
  }

  // A start that's halfway between the last corner and the first is only as sure as they are, and
  // they may be much nearer to the pivot than a corner on a mark.
  first = boundary.spans.min_by(span => span.from.level) else panic("there are spans")
  last = boundary.spans.max_by(span => span.to.level) else panic("there are spans")
  spacing = step / 180.0 * pi
  start_slack = min((first.from.slack + last.to.slack) / 2.0, most_slack(spacing))
  Marks { zero: 0.0, spacing, slack, corners: corner_levels(boundary), start_slack }
}

// `levels` has the level before each share, as it would be with no step, and then the end. Returns
// them with each cut on its nearest mark, apart from those at either end or in a stretch. But for
// rounding, each level might have been as low as the same item of `earliest`.
pub fn move_to_marks(
  levels: [F64],
  earliest: [F64],
  shares: [F64],
  stretches: [Stretch],
  marks: Marks,
) -> List<F64> {
  proved require levels.size == shares.size + 1 and earliest.size == levels.size
  claim if succeeds {
    result.size == shares.size + 1 and identical(result[0], levels[0])
  }

  // The cuts never go backward, and only those beside a share of 0 are together.
  claim if succeeds {
    every i, share in shares {
      if share > 0.0 { result[i + 1] > result[i] } else { identical(result[i + 1], result[i]) }
    }
  }

  // A cut stays if it has no share after it, or is in a stretch. Any other goes to its mark.
  claim if succeeds {
    every i, share in shares {
      if share > 0.0 {
        is_last = every j in i + 1..shares.size { not (shares[j] > 0.0) }
        if is_last or stretch_at(stretches, levels[i + 1]) is not none {
          identical(result[i + 1], levels[i + 1])
        } else {
          identical(result[i + 1], marks.nearest(levels[i + 1], earliest[i + 1]))
        }
      }
    }
  }

  last = shares.find_last_where(share => share > 0.0)
  var moved: List<F64> = [levels[0]]
  for i, share in shares {
    if not (share > 0.0) {
      moved.push(moved[i])
      continue
    }

    level = levels[i + 1]
    stays = i == last or stretch_at(stretches, level) is not none
    end = if stays { level } else { marks.nearest(level, earliest[i + 1]) }
    if not (end > moved[i] and end - moved[i] > marks.slack) { fail Problem.step_too_coarse(i) }
    moved.push(end)
  }

  moved
}

fn Marks.at(self, count: F64) -> F64 { @zero + count * @spacing }

// From here on, a float has no digits left for the part of a step.
const most_marks = 4_503_599_627_370_496.0

// Returns the mark that's nearest to a level, or on a tie the earlier. But for rounding, the level
// might have been as low as `earliest`.
fn Marks.nearest(self, level: F64, earliest: F64) -> F64 {
  steps = (level - @zero) / @spacing
  if not (steps < most_marks) { return level }

  // In a thin neck, a speck of doubt about value is a long way, and mustn't make everything a tie.
  slack = min(max(level - earliest, 0.0) + @slack, most_slack(@spacing))
  passed = steps.floor()
  mark = @at(if level <= @at(passed + 0.5) + slack { passed } else { passed + 1.0 })
  at_corner(@corners, mark, @start_slack)
}
