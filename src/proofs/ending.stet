// Carries what's known of the other steps over to the orders that end with the last.
//
// `every order: List<Step>` only covers lists that code could hold, and a lemma's may be longer. So
// those that build an order require a size, which the prover won't infer in a caller's project.

part of ending

// An order that ends with the last step needs what its start does, or what that step does.
proof fn adds_its_need(front: [Step], others: [Step], last: Step) {
  require is_permutation(front, others)
  claim every reserve: Int {
    is_enough(front + [last], reserve)
      == (is_enough(front, reserve) and reserve >= needed_for(last, others))
  }

  claim if fits_in_ints(front + [last]) { fits_in_ints(front) }
}

// The same, for all of the others' orders at once.
proof fn last_adds_its_need(others: [Step], last: Step) {
  claim every front: List<Step> {
    every reserve: Int {
      if is_permutation(front, others) {
        is_enough(front + [last], reserve)
          == (is_enough(front, reserve) and reserve >= needed_for(last, others))
      }
    }
  }

  claim every front: List<Step> {
    if is_permutation(front, others) and fits_in_ints(front + [last]) { fits_in_ints(front) }
  } by {
    adds_its_need(front, others, last)
  }
}

// The orders of all the steps that end with the last are just the others' orders, followed by it.
proof fn is_split_alike(
  order: [Step],
  steps: [Step],
  chains: [List<Text>],
  others: [Step],
  rests: [List<Text>],
  last: Step,
) {
  require is_split(steps, chains, others, rests, last)
  claim (is_permutation(order, steps)
      and keeps_chains(order, chains)
      and runs_last(order, last.name))
    == is_ending(order, others, rests, last)
}

proof fn floor_carries_over(
  amount: Int,
  steps: [Step],
  chains: [List<Text>],
  others: [Step],
  rests: [List<Text>],
  last: Step,
) {
  require is_split(steps, chains, others, rests, last), is_floor(amount, others, rests, none)
  claim every order: List<Step> {
    every reserve: Int {
      if is_permutation(order, steps)
          and keeps_chains(order, chains)
          and runs_last(order, last.name)
          and is_enough(order, reserve) {
        max(amount, needed_for(last, others)) <= reserve
      }
    }
  } by {
    is_split_alike(order, steps, chains, others, rests, last)
  }
}

// A best order of the others is still a best one with the last step after it.
proof fn least_carries_over(
  front: [Step],
  steps: [Step],
  chains: [List<Text>],
  others: [Step],
  rests: [List<Text>],
  last: Step,
) {
  require is_split(steps, chains, others, rests, last)
  require is_permutation(front, others), needs_least(front, others, rests, none)
  claim every order: List<Step> {
    every reserve: Int {
      if is_permutation(order, steps)
          and keeps_chains(order, chains)
          and runs_last(order, last.name)
          and is_enough(order, reserve) {
        is_enough(front + [last], reserve)
      }
    }
  } by {
    is_split_alike(order, steps, chains, others, rests, last)
    adds_its_need(front, others, last)
  }
}

// The reverse is so too, if the others need more than the last step does.
proof fn least_carries_back(
  front: [Step],
  steps: [Step],
  chains: [List<Text>],
  others: [Step],
  rests: [List<Text>],
  last: Step,
) {
  require steps.size <= Size.max_items()
  require is_split(steps, chains, others, rests, last)
  require is_permutation(front, others), needs_least(front + [last], steps, chains, last.name)
  require not is_enough(front, needed_for(last, others)),
    needed_for(last, others) <= Int.max_value()
  claim every order: List<Step> {
    every reserve: Int {
      if is_permutation(order, others)
          and keeps_chains(order, rests)
          and is_enough(order, reserve) {
        is_enough(front, reserve)
      }
    }
  } by {
    is_split_alike(order + [last], steps, chains, others, rests, last)
    adds_its_need(order, others, last)
    adds_its_need(front, others, last)
    spec start = max(reserve, needed_for(last, others))
    prove is_enough(order, start)
  }
}

proof fn no_join_is_added(
  steps: [Step],
  chains: [List<Text>],
  others: [Step],
  rests: [List<Text>],
  last: Step,
) {
  require steps.size <= Size.max_items()
  require is_split(steps, chains, others, rests, last)
  claim if chains_only_branch(steps, chains) { chains_only_branch(others, rests) }
  claim if chains_join(others, rests) { chains_join(steps, chains) }

  prove every a in others {
    every b in others {
      if share_a_follower(others, rests, a.name, b.name) {
        share_a_follower(steps, chains, a.name, b.name)
      }
    }
  }

  prove every order: List<Step> {
    every a: Text {
      every b: Text {
        if is_permutation(order, others)
            and keeps_chains(order, rests)
            and runs_before(order, a, b) {
          can_run_before(steps, chains, a, b)
        }
      }
    }
  } by {
    is_split_alike(order + [last], steps, chains, others, rests, last)
  }
}

proof fn best_orders_still_fit(
  steps: [Step],
  chains: [List<Text>],
  others: [Step],
  rests: [List<Text>],
  last: Step,
) {
  require steps.size <= Size.max_items()
  require is_split(steps, chains, others, rests, last), best_orders_fit(steps, chains, last.name)
  claim every order: List<Step> {
    if is_permutation(order, others)
        and keeps_chains(order, rests)
        and needs_least(order, others, rests, none) {
      fits_in_ints(order + [last]) and fits_in_ints(order)
    }
  } by {
    is_split_alike(order + [last], steps, chains, others, rests, last)
    least_carries_over(order, steps, chains, others, rests, last)
    adds_its_need(order, others, last)
  }
}

// All that `plan` and `assess` need, to say of the whole what this module says of the others.
pub proof fn carries_over(
  steps: [Step],
  chains: [List<Text>],
  others: [Step],
  rests: [List<Text>],
  last: Step,
) {
  require steps.size <= Size.max_items()
  require is_split(steps, chains, others, rests, last)
  claim every order: List<Step> {
    if is_ending(order, others, rests, last) {
      is_permutation(order, steps) and keeps_chains(order, chains) and runs_last(order, last.name)
    }
  } by {
    is_split_alike(order, steps, chains, others, rests, last)
  }

  claim every amount: Int {
    if is_floor(amount, others, rests, none) {
      is_floor(max(amount, needed_for(last, others)), steps, chains, last.name)
    }
  } by {
    floor_carries_over(amount, steps, chains, others, rests, last)
  }

  claim every order: List<Step> {
    if is_ending(order, others, rests, last) and needed_for(last, others) <= Int.max_value() {
      needs_least(order, steps, chains, last.name)
        == ends_best(order[..others.size], others, rests, last)
    }
  } by {
    spec front = order[..others.size]
    prove order == front + [last]
    if needs_least(front, others, rests, none) {
      least_carries_over(front, steps, chains, others, rests, last)
    } else if is_enough(front, needed_for(last, others)) {
      adds_its_need(front, others, last)
      floor_carries_over(0, steps, chains, others, rests, last)
    } else if needs_least(order, steps, chains, last.name) {
      least_carries_back(front, steps, chains, others, rests, last)
    }
  }

  claim if chains_only_branch(steps, chains) { chains_only_branch(others, rests) }
  claim if chains_join(others, rests) { chains_join(steps, chains) }
  claim if best_orders_fit(steps, chains, last.name) { best_endings_fit(others, rests, last) } by {
    best_orders_still_fit(steps, chains, others, rests, last)
  }

  claim if keeps_chains(steps, chains) and runs_last(steps, last.name) {
    steps == others + [last] and keeps_chains(others, rests)
  } by {
    is_split_alike(steps, steps, chains, others, rests, last)
    prove steps == steps[..others.size] + [last]
  }

  no_join_is_added(steps, chains, others, rests, last)
}
