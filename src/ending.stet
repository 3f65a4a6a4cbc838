// Ends an order with a step that has to run last. The other steps are ordered as if it weren't
// there, since what they leave for it is the same in any order.

part proofs/ending

import ./floor { is_floor }
import ./last_step { comes_before }
import ./leaving { Left }
import ./links { chains_join, chains_only_branch, has_an_order, keeps_chains, names_are_valid }
import ./ordering { Choice, Quick, best_orders_fit, needs_least }
import ./outlook { Outlook }
import ./problem { Problem }
import ./proofs/naming
import ./report { Plan }
import ./stock { Step, demand_of, fits_in_ints, is_enough, level_after, needs_no_more, runs_last }

// Plans the other steps and their chains, and then runs the last.
pub fn plan(others: [Step], chains: [List<Text>], last: Step) -> Plan fails Problem {
  spec is_valid = names_are_valid(others, chains) and has_an_order(others, chains)

  claim if succeeds {
    result.is_accurate() and is_ending(result.order, others, chains, last)
  }

  claim if succeeds { needed_for(last, others) <= result.reserve }
  claim if succeeds and (result.is_known_smallest or not chains_join(others, chains)) {
    ends_best(result.order[..others.size], others, chains, last)
  }

  claim if succeeds and chains_only_branch(others, chains) { result.is_known_smallest }
  claim if succeeds
      and others.size <= 20
      and ends_best(result.order[..others.size], others, chains, last) {
    result.is_known_smallest
  }

  claim if is_valid and others.size <= 20 and best_endings_fit(others, chains, last) {
    succeeds and result.is_known_smallest
  }

  claim every reserve: Int {
    if succeeds
        and keeps_chains(others, chains)
        and fits_in_ints(others + [last])
        and is_enough(others + [last], reserve) {
      result.reserve <= reserve
    }
  }

  claim if is_valid and fails { fails :too_large }
  claim if ordering.choose(others, chains) returns choice
      and Quick.of(others, chains) returns quick {
    if fits_in_ints(first_to_fit(choice.order(), quick.order, last)) {
      succeeds and result.order == first_to_fit(choice.order(), quick.order, last)
    } else {
      fails
    }
  }

  claim every reserve: Int {
    if Quick.of(others, chains) returns quick
        and succeeds
        and is_enough(quick.order + [last], reserve) {
      result.reserve <= reserve
    }
  }

  claim if ordering.choose(others, chains) returns choice {
    if succeeds {
      result.is_known_smallest
        == (result.reserve == needed_for(last, others)
          or (choice.is_known_smallest and result.reserve == report.reserve_of(choice.order())))
    }
  }

  claim never panics
  claim terminates

  choice = ordering.choose(others, chains)
  others_need = report.reserve_of(choice.order())
  var whole = measure_whole(choice.order(), others, chains, last)
  proof ends_as_well_as_quick(whole, choice.order(), choice.quick, others, chains, last)
  proof reserve_shows_if_best(whole, choice, others_need, others, chains, last)
  whole.is_known_smallest = whole.reserve == reserve_for(last, others)
    or (choice.is_known_smallest and whole.reserve == others_need)
  whole
}

// The outlook for the steps that are left, whether or not one is to run last.
pub fn outlook_for(left: Left, last: Step?) -> Outlook fails Problem {
  match last {
    some(step) => outlook(left.steps, left.chains, step)
    none => Outlook.of(left.steps, left.chains)
  }
}

// The outlook for the other steps and their chains, once the last has run after them.
fn outlook(others: [Step], chains: [List<Text>], last: Step) -> Outlook fails Problem {
  spec is_valid = names_are_valid(others, chains) and has_an_order(others, chains)

  claim if succeeds {
    result.plan.is_accurate() and is_ending(result.plan.order, others, chains, last)
  }

  claim if succeeds {
    Outlook.of(others, chains) returns before
      and result.floor == max(before.floor, needed_for(last, others))
      and result.floor <= result.plan.reserve
      and result.plan.is_known_smallest == (result.plan.reserve == result.floor)
  }

  claim if is_valid and fails { fails :too_large }
  claim if Outlook.of(others, chains) returns before and Quick.of(others, chains) returns quick {
    if fits_in_ints(first_to_fit(before.plan.order, quick.order, last)) {
      succeeds and result.plan.order == first_to_fit(before.plan.order, quick.order, last)
    } else {
      fails
    }
  }

  claim if succeeds {
    Outlook.of(others, chains) returns before and is_floor(before.floor, others, chains, none)
  }

  claim if succeeds and not chains_join(others, chains) { result.plan.is_known_smallest }
  claim every reserve: Int {
    if succeeds
        and keeps_chains(others, chains)
        and fits_in_ints(others + [last])
        and is_enough(others + [last], reserve) {
      result.plan.reserve <= reserve
    }
  }

  claim if is_valid and fails { plan(others, chains, last) fails :too_large }
  claim if plan(others, chains, last) returns planned {
    succeeds and result.plan.reserve <= planned.reserve
  }

  claim never panics
  claim terminates

  proof plan_ends_no_better(others, chains, last)
  before = Outlook.of(others, chains)
  var whole = measure_whole(before.plan.order, others, chains, last)
  prove Quick.of(others, chains) returns _
  proof if Quick.of(others, chains) returns quick {
    ends_as_well_as_quick(whole, before.plan.order, quick, others, chains, last)
  }

  floor = Int(max(i128(before.floor), reserve_for(last, others)))
  whole.is_known_smallest = whole.reserve == floor
  Outlook { plan: whole, floor }
}

// Reports on this order of the others, followed by the last step. That step can raise the reserve
// until a searched order has a level too large for an Int. Searching mustn't get a plan refused, so
// the quick order is then tried in its place.
fn measure_whole(order: [Step], others: [Step], chains: [List<Text>], last: Step) -> Plan
    fails Problem {
  proved require names_are_valid(others, chains),
    is_permutation(order, others),
    keeps_chains(order, chains)
  claim if succeeds {
    result.is_accurate() and is_ending(result.order, others, chains, last)
  }

  claim if fails { fails :too_large }
  claim if fits_in_ints(order + [last]) {
    succeeds and result.order == order + [last]
  } else {
    Quick.of(others, chains) returns quick
      and if fits_in_ints(quick.order + [last]) {
        succeeds and result.order == quick.order + [last]
      } else {
        fails
      }
  }

  report.measure(order + [last]) catch _ { report.measure(Quick.of(others, chains).order + [last]) }
}

// What there has to be at the start for the last step to run after all the others' changes.
fn reserve_for(last: Step, others: [Step]) -> i128 {
  claim result == needed_for(last, others)

  demand_of(last) - others.sum(step => i128(step.change))
}

// The least start from which this step neither runs short nor leaves less than nothing, if it runs
// after the others.
pub spec fn needed_for(last: Step, others: [Step]) -> Int {
  max(last.need, -last.change) - level_after(others, 0)
}

// The searched order and then the last step, unless that's too large for Ints.
pub spec fn first_to_fit(searched: [Step], quick: [Step], last: Step) -> [Step] {
  if fits_in_ints(searched + [last]) { searched + [last] } else { quick + [last] }
}

// Whether this is an order of the others that keeps their chains, followed by the last step.
pub spec fn is_ending(order: [Step], others: [Step], chains: [List<Text>], last: Step) -> Bool {
  order.size == others.size + 1
    and order[others.size] == last
    and is_permutation(order[..others.size], others)
    and keeps_chains(order[..others.size], chains)
}

// Whether no order of the others needs less than this one, with the last step after each.
pub spec fn ends_best(front: [Step], others: [Step], chains: [List<Text>], last: Step) -> Bool {
  needs_least(front, others, chains, none) or is_enough(front, needed_for(last, others))
}

// Whether the others' best orders all have amounts that fit in Ints, with the last step after them.
pub spec fn best_endings_fit(others: [Step], chains: [List<Text>], last: Step) -> Bool {
  every front: List<Step> {
    if is_permutation(front, others)
        and keeps_chains(front, chains)
        and needs_least(front, others, chains, none) {
      fits_in_ints(front + [last]) and fits_in_ints(front)
    }
  }
}
