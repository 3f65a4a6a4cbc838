// Compares a plan with the space that there is.

import ./problem { Problem }
import ./report { Plan }
import ./stock { level_after, levels_fit }

pub type Space = Int where it >= 0

// Whether the steps can start now. Freeing `to_free` more lets the plan's order run.
pub type Verdict =
  // The space is at least the reserve. These are the levels after each step, starting from it.
  | fits(spare: Int, levels: List<Int>)
  // The space is below the floor, so no order can run.
  | cannot_fit(to_free: Int)
  // The plan's order can't run, but another might.
  | not_known(to_free: Int)

pub fn Verdict.of(plan: Plan, floor: Int, space: Space) -> Verdict fails Problem {
  require 0 <= floor <= plan.reserve
  claim if plan.is_accurate() and succeeds { result.is_right(plan, floor, space) }
  claim if plan.is_accurate() {
    if space >= plan.reserve and not levels_fit(plan.order, space) {
      fails :too_large
    } else {
      succeeds
    }
  }

  claim never panics

  if space < floor { return :cannot_fit(plan.reserve - space) }
  if space < plan.reserve { return :not_known(plan.reserve - space) }

  spare = space - plan.reserve
  var levels = List<Int>()
  for at, level in plan.levels {
    invariant levels.size == at
      and every done in 0..at { levels[done] == plan.levels[done] + spare }

    levels.push(level.checked_add(spare) else fail :too_large)
  }

  :fits(spare, levels)
}

pub spec fn Verdict.is_right(self, plan: Plan, floor: Int, space: Int) -> Bool {
  match self {
    :fits(spare, levels) => space >= plan.reserve
      and spare == space - plan.reserve
      and levels.size == plan.order.size
      and every at, level in levels { level == level_after(plan.order[..at + 1], space) }
    :cannot_fit(to_free) => space < floor and to_free == plan.reserve - space
    :not_known(to_free) => floor <= space < plan.reserve and to_free == plan.reserve - space
  }
}
