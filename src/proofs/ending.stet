// Carries what's known of the other steps over to the orders that end with the last.
//
// `every order: List<Step>` only covers lists that code could hold, and a lemma's may be longer. So
// those that build an order require a size, which the prover won't infer in a caller's project.

part of ending

// An order that ends with the last step needs what its start does, or what that step does.
proof fn adds_its_need(front: [Step], others: [Step], last: Step) {
  require is_permutation(front, others)
  claim every reserve: Int {
    is_enough(front + [last], reserve)
      == (is_enough(front, reserve) and reserve >= needed_for(last, others))
  }

  claim if fits_in_ints(front + [last]) { fits_in_ints(front) }
}

// The same, for all of the others' orders at once.
proof fn last_adds_its_need(others: [Step], last: Step) {
  claim every front: List<Step> {
    every reserve: Int {
      if is_permutation(front, others) {
        is_enough(front + [last], reserve)
          == (is_enough(front, reserve) and reserve >= needed_for(last, others))
      }
    }
  }

  claim every front: List<Step> {
    if is_permutation(front, others) and fits_in_ints(front + [last]) { fits_in_ints(front) }
  } by {
    adds_its_need(front, others, last)
  }
}

// The orders of all the steps that end with the last are just the others' orders, followed by it.
proof fn endings_are_alike(
  order: [Step],
  steps: [Step],
  chains: [List<Text>],
  left: Left,
  last: Step,
) {
  require comes_before(left, last, steps, chains)
  claim (is_permutation(order, steps)
      and keeps_chains(order, chains)
      and runs_last(order, last.name))
    == is_ending(order, left.steps, left.chains, last)
}

proof fn floor_carries_over(
  amount: Int,
  steps: [Step],
  chains: [List<Text>],
  left: Left,
  last: Step,
) {
  require comes_before(left, last, steps, chains), is_floor(amount, left.steps, left.chains, none)
  claim every order: List<Step> {
    every reserve: Int {
      if is_permutation(order, steps)
          and keeps_chains(order, chains)
          and runs_last(order, last.name)
          and is_enough(order, reserve) {
        max(amount, needed_for(last, left.steps)) <= reserve
      }
    }
  } by {
    endings_are_alike(order, steps, chains, left, last)
  }
}

// A best order of the others is still a best one with the last step after it.
proof fn least_carries_over(
  front: [Step],
  steps: [Step],
  chains: [List<Text>],
  left: Left,
  last: Step,
) {
  require comes_before(left, last, steps, chains)
  require is_permutation(front, left.steps), needs_least(front, left.steps, left.chains, none)
  claim every order: List<Step> {
    every reserve: Int {
      if is_permutation(order, steps)
          and keeps_chains(order, chains)
          and runs_last(order, last.name)
          and is_enough(order, reserve) {
        is_enough(front + [last], reserve)
      }
    }
  } by {
    endings_are_alike(order, steps, chains, left, last)
    adds_its_need(front, left.steps, last)
  }
}

// The reverse is so too, if the others need more than the last step does.
proof fn least_carries_back(
  front: [Step],
  steps: [Step],
  chains: [List<Text>],
  left: Left,
  last: Step,
) {
  require steps.size <= Size.max_items()
  require comes_before(left, last, steps, chains)
  require is_permutation(front, left.steps), needs_least(front + [last], steps, chains, last.name)
  require not is_enough(front, needed_for(last, left.steps)),
    needed_for(last, left.steps) <= Int.max_value()
  claim every order: List<Step> {
    every reserve: Int {
      if is_permutation(order, left.steps)
          and keeps_chains(order, left.chains)
          and is_enough(order, reserve) {
        is_enough(front, reserve)
      }
    }
  } by {
    endings_are_alike(order + [last], steps, chains, left, last)
    adds_its_need(order, left.steps, last)
    adds_its_need(front, left.steps, last)
    spec start = max(reserve, needed_for(last, left.steps))
    prove is_enough(order, start)
  }
}

proof fn best_orders_still_fit(steps: [Step], chains: [List<Text>], left: Left, last: Step) {
  require steps.size <= Size.max_items()
  require comes_before(left, last, steps, chains), best_orders_fit(steps, chains, last.name)
  claim every order: List<Step> {
    if is_permutation(order, left.steps)
        and keeps_chains(order, left.chains)
        and needs_least(order, left.steps, left.chains, none) {
      fits_in_ints(order + [last]) and fits_in_ints(order)
    }
  } by {
    endings_are_alike(order + [last], steps, chains, left, last)
    least_carries_over(order, steps, chains, left, last)
    adds_its_need(order, left.steps, last)
  }
}

// All that `plan` and `assess` need, to say of the whole what this module says of the others.
pub proof fn carries_over(steps: [Step], chains: [List<Text>], left: Left, last: Step) {
  require steps.size <= Size.max_items()
  require comes_before(left, last, steps, chains)
  claim every order: List<Step> {
    if is_ending(order, left.steps, left.chains, last) {
      is_permutation(order, steps) and keeps_chains(order, chains) and runs_last(order, last.name)
    }
  } by {
    endings_are_alike(order, steps, chains, left, last)
  }

  claim every amount: Int {
    if is_floor(amount, left.steps, left.chains, none) {
      is_floor(max(amount, needed_for(last, left.steps)), steps, chains, last.name)
    }
  } by {
    floor_carries_over(amount, steps, chains, left, last)
  }

  claim every order: List<Step> {
    if is_ending(order, left.steps, left.chains, last)
        and needed_for(last, left.steps) <= Int.max_value() {
      needs_least(order, steps, chains, last.name)
        == ends_best(order[..left.steps.size], left.steps, left.chains, last)
    }
  } by {
    spec front = order[..left.steps.size]
    prove order == front + [last]
    if needs_least(front, left.steps, left.chains, none) {
      least_carries_over(front, steps, chains, left, last)
    } else if is_enough(front, needed_for(last, left.steps)) {
      adds_its_need(front, left.steps, last)
      floor_carries_over(0, steps, chains, left, last)
    } else if needs_least(order, steps, chains, last.name) {
      least_carries_back(front, steps, chains, left, last)
    }
  }

  claim if best_orders_fit(steps, chains, last.name) {
    best_endings_fit(left.steps, left.chains, last)
  } by {
    best_orders_still_fit(steps, chains, left, last)
  }

  claim if keeps_chains(steps, chains) and runs_last(steps, last.name) {
    steps == left.steps + [last] and keeps_chains(left.steps, left.chains)
  } by {
    endings_are_alike(steps, steps, chains, left, last)
    prove steps == steps[..left.steps.size] + [last]
  }
}
