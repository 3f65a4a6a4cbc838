// The proofs that carry what's known of a schedule, which has numbers and links, over to the
// caller's steps and chains.

import ../block { Block, Rank }
import ../floor { is_floor }
import ../joins { always_precedes, never_join }
import ../links {
  Links, can_run_before, chains_join, chains_only_branch, keeps_chains, share_a_follower,
}
import ../schedule { is_best_first, is_complete, is_finished, keeps_links, precedes }
import ../search { is_lower_bound }
import ../stock { Step, is_enough, is_numbered, keeps_ties, puts_helpful_first, runs_before }

pub proof fn has_every_step(order: [Step], numbers: [Size], steps: [Step]) {
  require is_numbered(order, numbers, steps), numbers.all_distinct(number => number)
  require numbers.size >= steps.size
  claim is_permutation(order, steps)
  claim every step in 0..steps.size {
    any number in numbers { number == step }
  }

  pigeonhole_in_range(numbers, number => number, 0, steps.size)
  if steps.first() is some(spare) {
    spec given = numbers.map(number => Int(number))
    spec all = range_list(0, steps.size)
    prove every number in given + all {
      given.count_of(number) == 1 and all.count_of(number) == 1
    } by {
      appears_once(given, number)
      prove all[number] == number
      appears_once(all, number)
    }

    permutation_map(given, all, number => steps.get(number) else spare)
    prove order == given.map(number => steps.get(number) else spare)
    prove steps == all.map(number => steps.get(number) else spare)
  }
}

proof fn appears_once(numbers: [Int], number: Int) {
  require numbers.all_distinct(each => each)
  claim numbers.count_of(number) == if numbers.has(number) { 1 } else { 0 }

  if numbers.size > 0 { appears_once(numbers[..numbers.size - 1], number) }
}

pub proof fn chains_are_kept(
  order: [Step],
  numbers: [Size],
  steps: [Step],
  chains: [List<Text>],
  links: Links,
) {
  require is_numbered(order, numbers, steps),
    links.matches(steps, chains),
    keeps_links(numbers, links)
  claim keeps_chains(order, chains)
}

// The numbers of some steps, in a caller's own order.
spec fn numbers_of(order: [Step], steps: [Step]) -> [Size] {
  require steps.size <= 1 << 56

  order.map(step => steps.find(step) else 0)
}

proof fn any_order_is_numbered(order: [Step], steps: [Step], chains: [List<Text>], links: Links) {
  spec numbers = numbers_of(order, steps)

  require links.matches(steps, chains), steps.all_distinct(step => step.name)
  require is_permutation(order, steps), keeps_chains(order, chains)

  claim is_numbered(order, numbers, steps) and is_complete(numbers, links)

  permutation_distinct(order, steps, step => step.name)
}

// What's a lower bound for every schedule is a floor for every order that a caller could give.
pub proof fn bound_is_a_floor(bound: Int, steps: [Step], chains: [List<Text>], links: Links) {
  require links.matches(steps, chains), steps.all_distinct(step => step.name)
  require is_lower_bound(bound, steps, links)
  claim is_floor(bound, steps, chains, none)

  prove every other: List<Step> {
    every reserve: Int {
      if is_permutation(other, steps)
          and keeps_chains(other, chains)
          and is_enough(other, reserve) {
        bound <= reserve
      }
    }
  } by {
    any_order_is_numbered(other, steps, chains, links)
    search.numbers_run_alike(reserve, other, numbers_of(other, steps), steps)
  }
}

proof fn schedule_is_an_order(
  numbers: [Size],
  earlier: Size,
  later: Size,
  steps: [Step],
  chains: [List<Text>],
  links: Links,
) {
  require links.matches(steps, chains),
    is_complete(numbers, links),
    precedes(numbers, earlier, later)
  claim can_run_before(steps, chains, steps[earlier].name, steps[later].name)

  complete_order_is_valid(numbers.map(number => steps[number]), numbers, steps, chains, links)
}

pub proof fn complete_order_is_valid(
  order: [Step],
  numbers: [Size],
  steps: [Step],
  chains: [List<Text>],
  links: Links,
) {
  require links.matches(steps, chains),
    is_numbered(order, numbers, steps),
    is_complete(numbers, links)
  claim is_permutation(order, steps) and keeps_chains(order, chains)

  pigeonhole(range_list(0, steps.size), step => step, numbers.map(number => Int(number)))
  has_every_step(order, numbers, steps)
  chains_are_kept(order, numbers, steps, chains, links)
}

pub proof fn branches_are_seen(steps: [Step], chains: [List<Text>], links: Links) {
  require links.matches(steps, chains), steps.all_distinct(step => step.name)
  claim joins.only_branch(links) == chains_only_branch(steps, chains)
}

pub proof fn branches_never_join(steps: [Step], chains: [List<Text>]) {
  require steps.all_distinct(step => step.name), chains_only_branch(steps, chains)
  claim not chains_join(steps, chains)
}

pub proof fn joins_are_seen(steps: [Step], chains: [List<Text>], links: Links) {
  require links.matches(steps, chains), steps.all_distinct(step => step.name)
  claim never_join(links) == not chains_join(steps, chains)

  if never_join(links) { chains_never_join(steps, chains, links) }
  if not chains_join(steps, chains) {
    prove every step in 0..steps.size {
      every a in links.before[step] {
        every b in links.before[step] { joins.are_in_line(a, b, links) }
      }
    } by {
      prove share_a_follower(steps, chains, steps[a].name, steps[b].name)

      // If neither always came first, each could, and that's a join.
      may_be_overtaken(a, b, steps, chains, links)
      may_be_overtaken(b, a, steps, chains, links)
    }
  }
}

proof fn may_be_overtaken(
  earlier: Size,
  later: Size,
  steps: [Step],
  chains: [List<Text>],
  links: Links,
) {
  require links.matches(steps, chains), earlier < steps.size, later < steps.size
  claim if earlier != later and not always_precedes(earlier, later, links) {
    can_run_before(steps, chains, steps[later].name, steps[earlier].name)
  }

  prove every order: List<Size> {
    if earlier != later and is_complete(order, links) and not precedes(order, earlier, later) {
      can_run_before(steps, chains, steps[later].name, steps[earlier].name)
    }
  } by {
    prove order.has(earlier) and order.has(later)
    schedule_is_an_order(order, later, earlier, steps, chains, links)
  }
}

proof fn chains_never_join(steps: [Step], chains: [List<Text>], links: Links) {
  require links.matches(steps, chains), steps.all_distinct(step => step.name), never_join(links)
  claim not chains_join(steps, chains)

  prove every a in 0..steps.size {
    every b in 0..steps.size {
      if share_a_follower(steps, chains, steps[a].name, steps[b].name) {
        not can_run_before(steps, chains, steps[a].name, steps[b].name)
          or not can_run_before(steps, chains, steps[b].name, steps[a].name)
      }
    }
  } by {
    prove joins.are_in_line(a, b, links)
    is_never_overtaken(a, b, steps, chains, links)
    is_never_overtaken(b, a, steps, chains, links)
  }
}

proof fn is_never_overtaken(
  earlier: Size,
  later: Size,
  steps: [Step],
  chains: [List<Text>],
  links: Links,
) {
  require links.matches(steps, chains), steps.all_distinct(step => step.name)
  require earlier < steps.size, later < steps.size
  claim if earlier == later or always_precedes(earlier, later, links) {
    not can_run_before(steps, chains, steps[later].name, steps[earlier].name)
  }

  prove every order: List<Step> {
    if (earlier == later or always_precedes(earlier, later, links))
        and is_permutation(order, steps)
        and keeps_chains(order, chains) {
      not runs_before(order, steps[later].name, steps[earlier].name)
    }
  } by {
    any_order_is_numbered(order, steps, chains, links)
  }
}

pub proof fn no_chains_make_no_links(steps: [Step], chains: [List<Text>], links: Links) {
  require links.matches(steps, chains), chains.is_empty()
  claim links.is_empty()
}

pub proof fn free_steps_go_by_rank(
  order: [Step],
  numbers: [Size],
  steps: [Step],
  links: Links,
  ranks: [Rank],
) {
  require is_numbered(order, numbers, steps), numbers.all_distinct(number => number)
  require links.is_empty(), is_best_first(numbers, links, ranks), ranks.size == steps.size
  require every at, step in steps { ranks[at] == Block.of(step).rank() }
  claim puts_helpful_first(order) and keeps_ties(order, steps)
}

// A schedule only leaves steps out if no order keeps the chains.
pub proof fn nothing_is_left_out(
  numbers: [Size],
  steps: [Step],
  chains: [List<Text>],
  links: Links,
  valid: [Step],
) {
  require links.matches(steps, chains), is_permutation(valid, steps), keeps_chains(valid, chains)
  require is_finished(numbers, links)
  claim numbers.size >= steps.size

  prove every step in 0..steps.size { numbers.has(step) } by {
    if valid.find(steps[step]) is some(at) {
      is_reached(numbers, steps, chains, links, valid, step, at)
    }
  }

  pigeonhole(range_list(0, steps.size), step => step, numbers.map(number => Int(number)))
}

// Whatever holds a step back is earlier in the valid order, so by induction it has run.
proof fn is_reached(
  numbers: [Size],
  steps: [Step],
  chains: [List<Text>],
  links: Links,
  valid: [Step],
  step: Int,
  at: Int,
) {
  require links.matches(steps, chains), is_permutation(valid, steps), keeps_chains(valid, chains)
  require is_finished(numbers, links)
  require 0 <= step < steps.size, 0 <= at < valid.size, valid[at] == steps[step]
  claim numbers.has(step)
  decreases at

  prove every earlier in links.before[step] { numbers.has(earlier) } by {
    if valid.find(steps[earlier]) is some(sooner) {
      is_reached(numbers, steps, chains, links, valid, earlier, sooner)
    }
  }
}
