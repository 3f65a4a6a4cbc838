// Which answers `plan` and `assess` give, in terms of the orders that the modules in src/ find.

import ../../headroom { Space, assess, plan }
import ../ending { first_to_fit, needed_for, outlook_for }
import ../input
import ../ordering { Quick }
import ../outlook { Outlook }
import ../report
import ../stock { Step, fits_in_ints, is_enough, levels_fit }

// With no last step, I get the chosen order, and amounts are refused exactly when its don't fit.
pub proof fn plan_has_the_chosen_order(steps: [Step], chains: [List<Text>]) {
  claim if ordering.choose(steps, chains) returns choice {
    if fits_in_ints(choice.order()) {
      plan(steps, chains) returns planned and planned.order == choice.order()
    } else {
      plan(steps, chains) fails :too_large
    }
  }

  claim if plan(steps, chains) fails :too_large { ordering.choose(steps, chains) succeeds }
  claim if plan(steps, chains) returns planned {
    ordering.choose(steps, chains) returns choice
      and planned.is_known_smallest == choice.is_known_smallest
  }
}

// So searching does no harm. It gets no input refused, and the quick order only gives way to one of
// at most 20 steps that needs less, and the least of all.
pub proof fn searching_does_no_harm(steps: [Step], chains: [List<Text>]) {
  claim if Quick.of(steps, chains) returns quick and fits_in_ints(quick.order) {
    plan(steps, chains) succeeds
  }

  claim if Quick.of(steps, chains) returns quick
      and plan(steps, chains) returns planned
      and planned.order != quick.order {
    steps.size <= 20 and planned.is_known_smallest and not is_enough(quick.order, planned.reserve)
  }

  plan_has_the_chosen_order(steps, chains)
}

// With a last step, the others have the order that's chosen for them alone. Only if the whole is
// then too large for Ints do they have their quick order, and only if that is too is it refused.
pub proof fn plan_ends_the_chosen_order(steps: [Step], chains: [List<Text>], last: Str) {
  claim if input.split(steps, chains, last) returns (left, step)
      and ordering.choose(left.steps, left.chains) returns choice
      and Quick.of(left.steps, left.chains) returns quick {
    if fits_in_ints(first_to_fit(choice.order(), quick.order, step)) {
      plan(steps, chains, last) returns planned
        and planned.order == first_to_fit(choice.order(), quick.order, step)
    } else {
      plan(steps, chains, last) fails :too_large
    }
  }

  claim if plan(steps, chains, last) fails :too_large { input.split(steps, chains, last) succeeds }

  // It says that it's the smallest if the last step has nothing to spare, or if the others' plan
  // would say so, and no more is needed than for that.
  claim if input.split(steps, chains, last) returns (left, step)
      and plan(steps, chains, last) returns planned
      and ordering.choose(left.steps, left.chains) returns choice {
    planned.is_known_smallest
      == (planned.reserve == needed_for(step, left.steps)
        or (choice.is_known_smallest and planned.reserve == report.reserve_of(choice.order())))
  }
}

// So searching still does no harm. It gets no input refused, and makes no plan need more.
pub proof fn searching_does_the_ending_no_harm(steps: [Step], chains: [List<Text>], last: Str) {
  claim if input.split(steps, chains, last) returns (left, step)
      and Quick.of(left.steps, left.chains) returns quick
      and fits_in_ints(quick.order + [step]) {
    plan(steps, chains, last) succeeds
  }

  claim every reserve: Int {
    if input.split(steps, chains, last) returns (left, step)
        and Quick.of(left.steps, left.chains) returns quick
        and plan(steps, chains, last) returns planned
        and is_enough(quick.order + [step], reserve) {
      planned.reserve <= reserve
    }
  }
}

// `assess` has `plan`'s order for what's left unless it needs less, and loses nothing that `plan`
// knows.
pub proof fn assess_only_betters_the_plan(
  steps: [Step],
  chains: [List<Text>],
  space: Space,
  done: [Text],
  last: Str?,
) {
  claim if input.left_after(steps, chains, done, last) returns (left, none) {
    if plan(left.steps, left.chains) returns planned {
      if assess(steps, chains, space, done, last) returns found {
        (found.plan.order == planned.order or found.plan.reserve < planned.reserve)
          and if planned.is_known_smallest { found.floor == planned.reserve }
      }
    } else {
      assess(steps, chains, space, done, last) fails :too_large
    }
  }

  // With a last step, it still needs no more than `plan` would.
  claim if input.left_after(steps, chains, done, last) returns (left, some(step))
      and assess(steps, chains, space, done, last) returns found
      and ending.plan(left.steps, left.chains, step) returns planned {
    found.plan.reserve <= planned.reserve
  }

  space_only_gives_the_verdict(steps, chains, space, done, last)
  if input.left_after(steps, chains, done, last) returns (left, none) {
    plan_has_the_chosen_order(left.steps, left.chains)
  }
}

// With a last step, the others have the order and the floor that they'd have alone, except that the
// last may raise the floor, and that they have their quick order if the whole is too large.
pub proof fn assess_ends_the_others_order(
  steps: [Step],
  chains: [List<Text>],
  space: Space,
  done: [Text],
  last: Str?,
) {
  claim if input.left_after(steps, chains, done, last) returns (left, some(step))
      and assess(steps, chains, space, done, last) returns found
      and Outlook.of(left.steps, left.chains) returns before
      and Quick.of(left.steps, left.chains) returns quick {
    found.plan.order == first_to_fit(before.plan.order, quick.order, step)
      and found.floor == max(before.floor, needed_for(step, left.steps))
  }
}

// The plan and the floor come from a call that isn't given the space, and the space only gets an
// input refused if it's enough and leaves a level too large for an Int.
pub proof fn space_only_gives_the_verdict(
  steps: [Step],
  chains: [List<Text>],
  space: Space,
  done: [Text],
  last: Str?,
) {
  claim if input.left_after(steps, chains, done, last) returns (left, step)
      and outlook_for(left, step) returns before {
    if space >= before.plan.reserve and not levels_fit(before.plan.order, space) {
      assess(steps, chains, space, done, last) fails :too_large
    } else {
      assess(steps, chains, space, done, last) returns found
        and found.plan == before.plan
        and found.floor == before.floor
    }
  }

  claim if assess(steps, chains, space, done, last) succeeds {
    input.left_after(steps, chains, done, last) returns (left, step)
      and outlook_for(left, step) succeeds
  }

  // Otherwise amounts are only refused if `plan` refuses what's left.
  claim if assess(steps, chains, space, done, last) fails :too_large {
    input.left_after(steps, chains, done, last) returns (left, last_to_run)
      and (outlook_for(left, last_to_run) succeeds or match last_to_run {
        some(step) => ending.plan(left.steps, left.chains, step) fails :too_large
        none => plan(left.steps, left.chains) fails :too_large
      })
  }
}
