// Carries what's known of the other steps over to the orders that end with the last.
//
// `every order: List<Step>` only covers lists that code could hold, and a lemma's may be longer. So
// those that build an order require a size, which the prover won't infer in a caller's project.

part of ending

// An order that ends with the last step needs what its start does, or what that step does.
proof fn adds_its_need(front: [Step], others: [Step], last: Step) {
  require is_permutation(front, others)
  claim every reserve: Int {
    is_enough(front + [last], reserve)
      == (is_enough(front, reserve) and reserve >= needed_for(last, others))
  }

  claim if fits_in_ints(front + [last]) { fits_in_ints(front) }
}

// Whether the others have a searched order or fall back on the quick one, the whole has all the
// merits of the quick one.
proof fn ends_as_well_as_quick(
  whole: Plan,
  searched: [Step],
  quick: Quick,
  others: [Step],
  chains: [List<Text>],
  last: Step,
) {
  spec front = whole.order[..others.size]

  require others.size <= Size.max_items()
  require Quick.of(others, chains) returns found and identical(found, quick)
  require is_permutation(searched, others), keeps_chains(searched, chains)
  require needs_no_more(searched, quick.order)
  require whole.is_accurate(), fits_in_ints(whole.order)
  require whole.order == first_to_fit(searched, quick.order, last)

  claim (front == searched or front == quick.order) and fits_in_ints(front)
  claim needed_for(last, others) <= whole.reserve and is_enough(front, whole.reserve)
  claim whole.reserve == needed_for(last, others) or not is_enough(front, whole.reserve - 1)
  claim if not chains_join(others, chains) { needs_least(front, others, chains, none) }
  claim every reserve: Int {
    if not chains_join(others, chains) and is_enough(searched, reserve) {
      whole.reserve <= max(reserve, needed_for(last, others))
    }
  }

  claim every reserve: Int {
    if is_enough(quick.order + [last], reserve) { whole.reserve <= reserve }
  }

  claim every reserve: Int {
    if keeps_chains(others, chains)
        and fits_in_ints(others + [last])
        and is_enough(others + [last], reserve) {
      whole.reserve <= reserve
    }
  }

  prove front == searched or front == quick.order
  prove whole.order == front + [last]
  prove needs_no_more(front, quick.order)
  adds_its_need(front, others, last)
  adds_its_need(quick.order, others, last)
  adds_its_need(others, others, last)
  prove every reserve: Int {
    if not chains_join(others, chains) and is_enough(searched, reserve) {
      whole.reserve <= max(reserve, needed_for(last, others))
    }
  } by {
    prove is_enough(front, reserve)
  }
}

// `plan` can tell from the reserve whether the others still have a best order, since it only falls
// back on the quick one where a search had found one that needs less.
proof fn reserve_shows_if_best(
  whole: Plan,
  choice: Choice,
  others_need: i128,
  others: [Step],
  chains: [List<Text>],
  last: Step,
) {
  spec front = whole.order[..others.size]

  require others.size <= Size.max_items()
  require ordering.choose(others, chains) returns chosen and identical(chosen, choice)
  require is_enough(choice.order(), others_need), not is_enough(choice.order(), others_need - 1)
  require whole.is_accurate(), fits_in_ints(whole.order)
  require whole.order == first_to_fit(choice.order(), choice.quick.order, last)

  claim is_enough(front, needed_for(last, others)) == (whole.reserve == needed_for(last, others))
  claim if whole.reserve != needed_for(last, others) and choice.is_known_smallest {
    (whole.reserve == others_need) == needs_least(front, others, chains, none)
  }

  claim if not choice.is_known_smallest { front == choice.order() }
  claim if chains_only_branch(others, chains) { needs_least(front, others, chains, none) }

  ends_as_well_as_quick(whole, choice.order(), choice.quick, others, chains, last)
  if chains_only_branch(others, chains) { naming.branches_never_join(others, chains) }
  prove front == choice.order() or not needs_no_more(front, choice.order())
  prove every level: Int {
    if is_enough(choice.order(), level) { others_need <= level }
  }

  prove front == choice.order() or (choice.is_known_smallest and not is_enough(front, others_need))
  prove is_enough(choice.order(), whole.reserve) and others_need <= whole.reserve
  prove front == choice.order() or not needs_least(front, others, chains, none)
}

// `assess` only searches further where `plan` has the quick order.
proof fn plan_ends_no_better(others: [Step], chains: [List<Text>], last: Step) {
  require others.size <= Size.max_items()
  claim if plan(others, chains, last) succeeds and ordering.choose(others, chains) returns choice {
    fits_in_ints(choice.order())
  }

  claim if Outlook.of(others, chains) returns before
      and plan(others, chains, last) returns planned
      and Quick.of(others, chains) returns quick {
    planned.order == quick.order + [last]
      or planned.order == first_to_fit(before.plan.order, quick.order, last)
  }

  if ordering.choose(others, chains) returns choice { adds_its_need(choice.order(), others, last) }
}

// The orders of all the steps that end with the last are just the others' orders, followed by it.
proof fn endings_are_alike(
  order: [Step],
  steps: [Step],
  chains: [List<Text>],
  left: Left,
  last: Step,
) {
  require comes_before(left, last, steps, chains)
  claim (is_permutation(order, steps)
      and keeps_chains(order, chains)
      and runs_last(order, last.name))
    == is_ending(order, left.steps, left.chains, last)
}

proof fn floor_carries_over(
  amount: Int,
  steps: [Step],
  chains: [List<Text>],
  left: Left,
  last: Step,
) {
  require comes_before(left, last, steps, chains), is_floor(amount, left.steps, left.chains, none)
  claim every order: List<Step> {
    every reserve: Int {
      if is_permutation(order, steps)
          and keeps_chains(order, chains)
          and runs_last(order, last.name)
          and is_enough(order, reserve) {
        max(amount, needed_for(last, left.steps)) <= reserve
      }
    }
  } by {
    endings_are_alike(order, steps, chains, left, last)
  }
}

// A best order of the others is still a best one with the last step after it.
proof fn least_carries_over(
  front: [Step],
  steps: [Step],
  chains: [List<Text>],
  left: Left,
  last: Step,
) {
  require comes_before(left, last, steps, chains)
  require is_permutation(front, left.steps), needs_least(front, left.steps, left.chains, none)
  claim every order: List<Step> {
    every reserve: Int {
      if is_permutation(order, steps)
          and keeps_chains(order, chains)
          and runs_last(order, last.name)
          and is_enough(order, reserve) {
        is_enough(front + [last], reserve)
      }
    }
  } by {
    endings_are_alike(order, steps, chains, left, last)
    adds_its_need(front, left.steps, last)
  }
}

// The reverse is so too, if the others need more than the last step does.
proof fn least_carries_back(
  front: [Step],
  steps: [Step],
  chains: [List<Text>],
  left: Left,
  last: Step,
) {
  require steps.size <= Size.max_items()
  require comes_before(left, last, steps, chains)
  require is_permutation(front, left.steps), needs_least(front + [last], steps, chains, last.name)
  require not is_enough(front, needed_for(last, left.steps)),
    needed_for(last, left.steps) <= Int.max_value()
  claim every order: List<Step> {
    every reserve: Int {
      if is_permutation(order, left.steps)
          and keeps_chains(order, left.chains)
          and is_enough(order, reserve) {
        is_enough(front, reserve)
      }
    }
  } by {
    endings_are_alike(order + [last], steps, chains, left, last)
    adds_its_need(order, left.steps, last)
    adds_its_need(front, left.steps, last)
    spec start = max(reserve, needed_for(last, left.steps))
    prove is_enough(order, start)
  }
}

proof fn best_orders_still_fit(steps: [Step], chains: [List<Text>], left: Left, last: Step) {
  require steps.size <= Size.max_items()
  require comes_before(left, last, steps, chains), best_orders_fit(steps, chains, last.name)
  claim every order: List<Step> {
    if is_permutation(order, left.steps)
        and keeps_chains(order, left.chains)
        and needs_least(order, left.steps, left.chains, none) {
      fits_in_ints(order + [last]) and fits_in_ints(order)
    }
  } by {
    endings_are_alike(order + [last], steps, chains, left, last)
    least_carries_over(order, steps, chains, left, last)
    adds_its_need(order, left.steps, last)
  }
}

// All that `plan` and `assess` need, to say of the whole what this module says of the others.
pub proof fn carries_over(steps: [Step], chains: [List<Text>], left: Left, last: Step) {
  require steps.size <= Size.max_items()
  require comes_before(left, last, steps, chains)
  claim every order: List<Step> {
    if is_ending(order, left.steps, left.chains, last) {
      is_permutation(order, steps) and keeps_chains(order, chains) and runs_last(order, last.name)
    }
  } by {
    endings_are_alike(order, steps, chains, left, last)
  }

  claim every amount: Int {
    if is_floor(amount, left.steps, left.chains, none) {
      is_floor(max(amount, needed_for(last, left.steps)), steps, chains, last.name)
    }
  } by {
    floor_carries_over(amount, steps, chains, left, last)
  }

  claim every order: List<Step> {
    if is_ending(order, left.steps, left.chains, last)
        and needed_for(last, left.steps) <= Int.max_value() {
      needs_least(order, steps, chains, last.name)
        == ends_best(order[..left.steps.size], left.steps, left.chains, last)
    }
  } by {
    spec front = order[..left.steps.size]
    prove order == front + [last]
    if needs_least(front, left.steps, left.chains, none) {
      least_carries_over(front, steps, chains, left, last)
    } else if is_enough(front, needed_for(last, left.steps)) {
      adds_its_need(front, left.steps, last)
      floor_carries_over(0, steps, chains, left, last)
    } else if needs_least(order, steps, chains, last.name) {
      least_carries_back(front, steps, chains, left, last)
    }
  }

  claim if best_orders_fit(steps, chains, last.name) {
    best_endings_fit(left.steps, left.chains, last)
  } by {
    best_orders_still_fit(steps, chains, left, last)
  }

  claim if keeps_chains(steps, chains) and runs_last(steps, last.name) {
    steps == left.steps + [last] and keeps_chains(left.steps, left.chains)
  } by {
    endings_are_alike(steps, steps, chains, left, last)
    prove steps == steps[..left.steps.size] + [last]
  }
}
