// Takes the steps that are already done out of an upgrade, and sets aside the one that's to run
// last.

import ./block { Rank }
import ./cycle
import ./links {
  Links, any_links, chains_join, has_link, has_name, is_cycle, is_repeated, is_unknown,
  keeps_chains, names_are_valid,
}
import ./problem { Problem }
import ./proofs/naming
import ./schedule
import ./stock { Step }

// The steps that are still to run, and what's left of each chain that still holds one back.
// If one is to run last, it's in neither.
pub data Left { steps: List<Step>, chains: List<List<Text>>, last: Step? = none }

// Names and cycles are checked in the whole input, since a fault among the done steps is a fault.
pub fn left_after(steps: [Step], chains: [List<Text>], done: [Text], last: Str? = none) -> Left
    fails Problem {
  spec to_run = steps_left(steps, done)

  claim if succeeds {
    match result.last {
      some(step) =>
        step.name == last and is_split(to_run, chains, result.steps, result.chains, step)
      none => result.steps == to_run
        and are_links_left(result.chains, chains, done)
        and (last is none or to_run.is_empty())
    }
  }

  claim if succeeds and result.last is none and last is some(name) { done.has(name) }
  claim if succeeds { names_are_valid(result.steps, result.chains) }
  claim if succeeds { has_an_order(result.steps, result.chains) }
  claim if succeeds { is_real_progress(steps, chains, done) }
  claim if succeeds and last is some(name) { can_be_last(name, steps, chains, done) }

  claim (fails :duplicate_name(_) or fails :unknown_step(_))
    == not (names_are_valid(steps, chains) and are_known(done, steps) and is_known(last, steps))
  claim if fails :duplicate_name(name) { is_repeated(steps, name) }
  claim if fails :unknown_step(name) {
    is_unknown(steps, chains, name)
      or ((done.has(name) or name == last) and not has_name(steps, name))
  }

  claim if fails :cycle(names) { is_cycle(names, chains) and not has_an_order(steps, chains) }
  claim if fails :done_too_soon(name, waits_for) {
    if last is some(given) and done.has(given) and to_run.first() is some(first) {
      name == given and waits_for == first.name
    } else {
      is_too_soon(name, waits_for, chains, done)
    }
  }

  claim if fails :cannot_be_last(name, next) { name == last and any_links(chains, name, next) }
  claim if last is some(name) and done.has(name) and not to_run.is_empty() {
    fails and not fails :cannot_be_last(_, _)
  }

  claim never fails :too_large
  claim never panics
  claim terminates

  links = Links.of(steps, chains)
  finished = known_names(done, steps)
  if last is some(name) and not steps.any(step => step.name == name) { fail :unknown_step(name) }
  ties = List.filled(steps.size, Rank { drains: false, key: 0 })
  numbers = schedule.best_first(links, ties)
  cycle.refuse_any(steps, chains, links, numbers)
  spec whole = numbers.map(number => steps[number])
  proof naming.has_every_step(whole, numbers, steps)
  proof naming.chains_are_kept(whole, numbers, steps, chains, links)

  if last is some(name) { refuse_done_early(name, steps, finished) }

  var rests = List<List<Text>>()
  for at, chain in chains {
    invariant are_links_left(rests, chains[..at], done) and none_is_too_soon(chains[..at], done)

    rest = chain[count_done(chain, finished)..]
    if rest.size > 1 { rests.push(rest) }
  }

  proof rest_has_an_order(whole, rests, steps, chains, done)
  var left = Left { steps: steps.filter(step => not finished.has(step.name)), chains: rests }
  if last is some(name) {
    refuse_follower(name, chains)
    left.set_aside(name)
  }

  left
}

// The last step can only be done if all the others are.
fn refuse_done_early(last: Str, steps: [Step], finished: Set<Text>) fails Problem {
  claim if finished.has(last)
      and steps.filter(step => not finished.has(step.name)).first() is some(first) {
    fails :done_too_soon(name, waits_for) and name == last and waits_for == first.name
  } else {
    succeeds
  }

  if finished.has(last) and steps.first_where(step => not finished.has(step.name)) is some(step) {
    fail :done_too_soon(last, step.name)
  }
}

// No order could keep a chain that goes on after the last step.
fn refuse_follower(last: Str, chains: [List<Text>]) fails Problem {
  claim if succeeds { ends_its_chains(last, chains) }
  claim if fails {
    fails :cannot_be_last(name, next) and name == last and any_links(chains, name, next)
  }

  for chain in chains {
    for at in 1..chain.size {
      if chain[at - 1] == last { fail :cannot_be_last(last, chain[at]) }
    }
  }
}

// Takes this step out of the others, and off the end of its chains, unless it's done.
fn Left.set_aside(edit self, name: Str) {
  proved require @last is none, names_are_valid(@steps, @chains), ends_its_chains(name, @chains)
  proved require has_an_order(@steps, @chains)
  claim names_are_valid(@steps, @chains) and has_an_order(@steps, @chains)
  claim match @last {
    some(step) => step.name == name and is_split(old @steps, old @chains, @steps, @chains, step)
    none => identical(self, old self) and not has_name(@steps, name)
  }

  at = @steps.find_where(step => step.name == name) else return
  @last = @steps.remove(at)
  for index, edit chain in @chains {
    invariant @chains.size == (old @chains).size and every other, given in old @chains {
      @chains[other] == if other < index { cut_off(name, given) } else { given }
    }

    if chain.last() == name { _ = chain.pop() }
  }

  prove every chain in old @chains {
    every place in 0..chain.size - 1 { chain[place] != name }
  } by {
    prove has_link(chain, chain[place], chain[place + 1])
  }

  proof ends_are_cut(name, old @chains, @chains)
  prove @steps == steps_left(old @steps, [name])
  prove every whole: List<Step> {
    if is_permutation(whole, old @steps) and keeps_chains(whole, old @chains) {
      has_an_order(@steps, @chains)
    }
  } by {
    rest_has_an_order(whole, @chains, old @steps, old @chains, [name])
  }
}

// Returns the names as a set, if each is a step's.
fn known_names(names: [Text], steps: [Step]) -> Set<Text> fails Problem {
  claim succeeds == are_known(names, steps)
  claim if fails {
    fails :unknown_step(name) and names.has(name) and not has_name(steps, name)
  }

  claim if succeeds {
    every name: Text { result.has(name) == names.has(name) }
  }

  given = Set.of(names)
  var unknown = copy given
  for at, step in steps {
    invariant every name in names { unknown.has(name) == not has_name(steps[..at], name) }

    unknown.swap_remove(step.name)
  }

  if names.first_where(name => unknown.has(name)) is some(name) { fail :unknown_step(name) }
  given
}

// How many of a chain's steps are done. They all have to be at its start.
fn count_done(chain: [Text], finished: Set<Text>) -> Size fails Problem {
  claim if succeeds {
    result <= chain.size and every at, name in chain { finished.has(name) == (at < result) }
  }

  claim if fails {
    fails :done_too_soon(name, waits_for)
      and finished.has(name)
      and not finished.has(waits_for)
      and has_link(chain, waits_for, name)
  }

  start = chain.find_where(name => not finished.has(name)) else chain.size
  for at in start + 1..chain.size {
    if finished.has(chain[at]) { fail :done_too_soon(chain[at], chain[at - 1]) }
  }

  start
}

pub spec fn steps_left(steps: [Step], done: [Text]) -> [Step] {
  steps.filter(step => not done.has(step.name))
}

// Whether `rests` has just those of the chains' links that are between steps that aren't done.
pub spec fn are_links_left(rests: [List<Text>], chains: [List<Text>], done: [Text]) -> Bool {
  every earlier: Text {
    every later: Text {
      any_links(rests, earlier, later)
        == (any_links(chains, earlier, later) and not done.has(earlier) and not done.has(later))
    }
  }
}

// Whether `others` is all of the steps but `last`, which no chain has a step after, and `rests` has
// just the links that the chains have between those.
pub spec fn is_split(
  steps: [Step],
  chains: [List<Text>],
  others: [Step],
  rests: [List<Text>],
  last: Step,
) -> Bool {
  steps.all_distinct(step => step.name)
    and others == steps.filter(step => step.name != last.name)
    and is_permutation(others + [last], steps)
    and ends_its_chains(last.name, chains)
    and every a in others {
      every b in others {
        any_links(rests, a.name, b.name) == any_links(chains, a.name, b.name)
      }
    }
}

// Whether no chain goes on after this step, and it's only done if all the steps are.
pub spec fn can_be_last(name: Str, steps: [Step], chains: [List<Text>], done: [Text]) -> Bool {
  ends_its_chains(name, chains) and if done.has(name) { steps_left(steps, done).is_empty() }
}

spec fn cut_off(name: Str, chain: [Text]) -> [Text] {
  if chain.last() == name { chain[..chain.size - 1] } else { chain }
}

spec fn ends_its_chains(name: Str, chains: [List<Text>]) -> Bool {
  every next: Text { not any_links(chains, name, next) }
}

// Whether some order keeps the chains, and no done step still waits for another.
pub spec fn is_real_progress(steps: [Step], chains: [List<Text>], done: [Text]) -> Bool {
  has_an_order(steps, chains) and none_is_too_soon(chains, done)
}

pub spec fn has_an_order(steps: [Step], chains: [List<Text>]) -> Bool {
  any order: List<Step> { is_permutation(order, steps) and keeps_chains(order, chains) }
}

spec fn none_is_too_soon(chains: [List<Text>], done: [Text]) -> Bool {
  every chain in chains {
    every at in 1..chain.size {
      if done.has(chain[at]) { done.has(chain[at - 1]) }
    }
  }
}

// Whether this step is done, and a chain has it just after the other, which isn't.
pub spec fn is_too_soon(name: Text, waits_for: Text, chains: [List<Text>], done: [Text]) -> Bool {
  done.has(name) and not done.has(waits_for) and any_links(chains, waits_for, name)
}

pub spec fn are_known(names: [Text], steps: [Step]) -> Bool {
  every name in names { has_name(steps, name) }
}

pub spec fn is_known(last: Str?, steps: [Step]) -> Bool {
  if last is some(name) { has_name(steps, name) }
}

// The chains that are left ask just what the whole ones do of the steps that are left.
pub proof fn chains_are_kept_alike(
  rests: [List<Text>],
  steps: [Step],
  chains: [List<Text>],
  done: [Text],
) {
  require are_links_left(rests, chains, done)
  claim every order: List<Step> {
    if is_permutation(order, steps_left(steps, done)) {
      keeps_chains(order, rests) == keeps_chains(order, chains)
    }
  }
}

// Whether some steps join only depends on the links between them.
pub proof fn chains_join_alike(steps: [Step], rests: [List<Text>], chains: [List<Text>]) {
  require every a in steps {
    every b in steps {
      any_links(rests, a.name, b.name) == any_links(chains, a.name, b.name)
    }
  }

  claim chains_join(steps, rests) == chains_join(steps, chains)

  prove every order: List<Step> {
    if is_permutation(order, steps) { keeps_chains(order, rests) == keeps_chains(order, chains) }
  }
}

// An order of all the steps is still one with the done steps taken out.
proof fn rest_has_an_order(
  whole: [Step],
  rests: [List<Text>],
  steps: [Step],
  chains: [List<Text>],
  done: [Text],
) {
  require is_permutation(whole, steps),
    keeps_chains(whole, chains),
    are_links_left(rests, chains, done)
  claim is_permutation(steps_left(whole, done), steps_left(steps, done))
  claim keeps_chains(steps_left(whole, done), rests)

  permutation_filter(whole, steps, step => not done.has(step.name))
}

// If a step is only at the ends of chains, cutting it off there leaves it out.
proof fn ends_are_cut(name: Text, chains: [List<Text>], rests: [List<Text>]) {
  require rests.size == chains.size
  require every chain in chains {
    every at in 0..chain.size - 1 { chain[at] != name }
  }

  require every at, chain in chains { rests[at] == cut_off(name, chain) }
  claim every at, rest in rests {
    every other in rest { other != name and chains[at].has(other) }
  }

  claim are_links_left(rests, chains, [name])
}
