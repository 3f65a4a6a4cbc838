// What can be said of some steps before the space is known: a plan, and how far off it may be.

import ./floor
import ./improve
import ./ordering
import ./problem { Problem }
import ./report { Plan }
import ./search
import ./stock { Step }

// The least reserve of any order that keeps the chains is from `floor` to the plan's.
pub data Outlook { plan: Plan, floor: Int }

pub fn Outlook.of(steps: [Step], chains: [List<Text>]) -> Outlook fails Problem {
  choice = ordering.choose(steps, chains)
  var plan = report.measure(choice.order)
  least = if choice.is_known_smallest { plan.reserve } else { Int(floor.of(steps, choice.links)) }
  if plan.reserve > least and search.max_steps < steps.size <= improve.max_steps {
    numbers = improve.better_order(steps, choice.links, choice.numbers, least)
    order = numbers.map(number => steps[number])
    if report.improves_on(order, plan.order) { plan = report.measure(order) }
  }

  plan.is_known_smallest = plan.reserve == least
  Outlook { plan, floor: least }
}
