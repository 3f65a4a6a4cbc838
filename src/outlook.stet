// What can be said of some steps before the space is known: a plan, and how far off it may be.

import ./floor { is_floor }
import ./improve
import ./links { chains_join, keeps_chains }
import ./ordering { Quick }
import ./problem { Problem }
import ./proofs/naming
import ./report { Plan }
import ./search
import ./stock { Step, fits_in_ints, is_enough }

// The least reserve of any order that keeps the chains is from `floor` to the plan's.
pub data Outlook { plan: Plan, floor: Int }

pub fn Outlook.of(steps: [Step], chains: [List<Text>]) -> Outlook fails Problem {
  claim if succeeds {
    is_permutation(result.plan.order, steps) and keeps_chains(result.plan.order, chains)
  }

  claim if succeeds {
    result.plan.is_accurate() and is_floor(result.floor, steps, chains, none)
  }

  claim if succeeds {
    0 <= result.floor <= result.plan.reserve
      and result.plan.is_known_smallest == (result.plan.reserve == result.floor)
  }

  claim if ordering.choose(steps, chains) returns choice {
    if fits_in_ints(choice.order()) { succeeds } else { fails :too_large }
  }

  claim if ordering.choose(steps, chains) returns choice {
    if succeeds and result.plan.order != choice.order() {
      steps.size > 20 and not is_enough(choice.order(), result.plan.reserve)
    }
  }

  claim if ordering.choose(steps, chains) returns choice {
    if succeeds and choice.is_known_smallest { result.plan.is_known_smallest }
  }

  claim if succeeds and not chains_join(steps, chains) { result.plan.is_known_smallest }
  claim every reserve: Int {
    if Quick.of(steps, chains) returns quick and succeeds and is_enough(quick.order, reserve) {
      is_enough(result.plan.order, reserve)
    }
  }

  claim every reserve: Int {
    if succeeds
        and keeps_chains(steps, chains)
        and fits_in_ints(steps)
        and is_enough(steps, reserve) {
      result.plan.reserve <= reserve
    }
  }

  claim if succeeds or fails :too_large { ordering.choose(steps, chains) succeeds }
  claim never panics
  claim terminates

  choice = ordering.choose(steps, chains, :always)
  proof ordering.checking_keeps_the_order(steps, chains)
  Quick { ranked, links, .. } = choice.quick
  var plan = report.measure(choice.order())
  floor = if choice.is_known_smallest {
    plan.reserve
  } else {
    bound = floor.of(steps, links)
    proof naming.bound_is_a_floor(bound, steps, chains, links)
    Int(bound)
  }

  if plan.reserve > floor and search.max_steps < steps.size <= improve.max_steps {
    numbers = improve.better_order(steps, links, ranked, floor)
    order = numbers.map(number => steps[number])
    proof naming.complete_order_is_valid(order, numbers, steps, chains, links)
    if report.improves_on(order, plan.order) { plan = report.measure(order) }
  }

  plan.is_known_smallest = plan.reserve == floor
  Outlook { plan, floor }
}
