// Compares a plan with the space that there is.

import ./problem { Problem }
import ./report { Plan }

pub type Space = Int where it >= 0

// Whether the steps can start now. Freeing `to_free` more lets the plan's order run.
pub type Verdict =
  // The space is at least the reserve. These are the levels after each step, starting from it.
  | fits(spare: Int, levels: List<Int>)
  // The space is below the floor, so no order can run.
  | cannot_fit(to_free: Int)
  // The plan's order can't run, but another might.
  | not_known(to_free: Int)

pub fn Verdict.of(plan: Plan, floor: Int, space: Space) -> Verdict fails Problem {
  if space < floor { return :cannot_fit(plan.reserve - space) }
  if space < plan.reserve { return :not_known(plan.reserve - space) }

  spare = space - plan.reserve
  var levels = List<Int>()
  for level in plan.levels { levels.push(level.checked_add(spare) else fail :too_large) }
  :fits(spare, levels)
}
