// Checks that a step can run last, and sets it aside from the others.

part proofs/last_step

import ./leaving { Left, steps_left }
import ./links { any_links, ends_its_chains, has_an_order, has_link, names_are_valid }
import ./problem { Problem }
import ./stock { Step }

// The last step can only be done if all the others are.
pub fn refuse_done_early(last: Str, steps: [Step], finished: Set<Text>) fails Problem {
  claim if finished.has(last)
      and steps.filter(step => not finished.has(step.name)).first() is some(first) {
    fails :done_too_soon(name, waits_for) and name == last and waits_for == first.name
  } else {
    succeeds
  }

  if finished.has(last) and steps.first_where(step => not finished.has(step.name)) is some(step) {
    fail :done_too_soon(last, step.name)
  }
}

// No order could keep a chain that goes on after the last step.
pub fn refuse_follower(last: Str, chains: [List<Text>]) fails Problem {
  claim if succeeds { ends_its_chains(last, chains) }
  claim if fails {
    fails :cannot_be_last(name, next) and name == last and any_links(chains, name, next)
  }

  for chain in chains {
    for at in 1..chain.size {
      if chain[at - 1] == last { fail :cannot_be_last(last, chain[at]) }
    }
  }
}

// Takes this step out of the others, and off the end of its chains.
internal fn set_aside(name: Str, take left: Left) -> Left {
  spec given = old left

  proved require names_are_valid(left.steps, left.chains), ends_its_chains(name, left.chains)
  claim result.is_without([name], given.steps, given.chains)
  claim if has_an_order(given.steps, given.chains) { has_an_order(result.steps, result.chains) }
  claim never panics

  left.steps.retain(step => step.name != name)
  for edit chain in left.chains {
    if chain.last() == name { _ = chain.pop() }
  }

  proof ends_are_cut(name, given.chains, left.chains)
  proof leaving.still_has_an_order(left, [name], given.steps, given.chains)
  left
}

// Whether these are all of the steps but `last`, and it can follow any order of them.
pub spec fn comes_before(left: Left, last: Step, steps: [Step], chains: [List<Text>]) -> Bool {
  left.is_without([last.name], steps, chains)
    and steps.all_distinct(step => step.name)
    and is_permutation(left.steps + [last], steps)
    and ends_its_chains(last.name, chains)
}

// Whether no chain goes on after this step, and it's only done if all the steps are.
pub spec fn can_be_last(name: Str, steps: [Step], chains: [List<Text>], done: [Text]) -> Bool {
  ends_its_chains(name, chains) and if done.has(name) { steps_left(steps, done).is_empty() }
}
