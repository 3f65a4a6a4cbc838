// Turns chains of names into links between steps, which are numbered by their place in the input.

import ./problem { Problem }
import ./stock { Step, runs_before }

// For each step, the steps that some chain has just before it, and just after it.
pub type Links { pub readonly before: List<List<Size>>, pub readonly after: List<List<Size>> }
  claim @before.size == @after.size
  claim every step in 0..@before.size {
    every earlier in @before[step] { earlier < @after.size and @after[earlier].has(step) }
  }
  claim every step in 0..@after.size {
    every later in @after[step] { later < @before.size and @before[later].has(step) }
  }

pub fn Links.of(steps: [Step], chains: [List<Text>]) -> Links fails Problem {
  claim succeeds == names_are_valid(steps, chains)
  claim if fails { fails :duplicate_name(_) or fails :unknown_step(_) }
  claim if fails :duplicate_name(name) { is_repeated(steps, name) }
  claim if fails :unknown_step(name) { is_unknown(steps, chains, name) }
  claim if succeeds { result.matches(steps, chains) }

  numbers = number_names(steps)
  var links = Links { before: List.filled(steps.size, []), after: List.filled(steps.size, []) }
  for done, chain in chains {
    invariant links.matches(steps, chains[..done]) and names_are_valid(steps, chains[..done])

    var previous: Size? = none
    for at, name in chain {
      invariant every seen in chain[..at] { has_name(steps, seen) }
      invariant match previous {
        some(earlier) => at > 0 and earlier < steps.size and steps[earlier].name == chain[at - 1]
        none => at == 0
      }

      invariant every b in 0..steps.size {
        every a in 0..steps.size {
          links.before[b].has(a)
            == (any_links(chains[..done], steps[a].name, steps[b].name)
              or has_link(chain[..at], steps[a].name, steps[b].name))
        }
      }

      step = numbers.get(name) else fail :unknown_step(name)
      if previous is some(earlier) { links.add(earlier, step) }
      previous = step
    }
  }

  links
}

// Whether the steps keep every link in the order that they were given.
pub fn Links.all_go_forward(self) -> Bool {
  claim result == every later in 0..@before.size {
    every earlier in 0..@before.size {
      if @before[later].has(earlier) { earlier < later }
    }
  }

  every step, before in @before { before.all(earlier => earlier < step) }
}

// Keeps only the first link into each step, which is from the first chain that gives it one.
pub fn Links.first_only(self) -> Links {
  claim result.before.size == @before.size
  claim every step, before in @before { result.before[step] == before[..min(before.size, 1)] }

  var kept = Links { before: List.filled(@before.size, []), after: List.filled(@before.size, []) }
  for step, before in @before {
    invariant kept.before.size == @before.size and every other, all in @before {
      kept.before[other] == all[..if other < step { min(all.size, 1) } else { 0 }]
    }

    if before.first() is some(earlier) { kept.add(earlier, step) }
  }

  kept
}

fn Links.add(edit self, earlier: Size, later: Size) {
  require earlier < @before.size, later < @before.size
  claim @before == (old @before).with_item_at(later, (old @before)[later] + [earlier])

  @before[later].push(earlier)
  @after[earlier].push(later)
}

fn number_names(steps: [Step]) -> Map<Text, Size> fails Problem {
  claim succeeds == steps.all_distinct(step => step.name)
  claim if fails { fails :duplicate_name(name) and is_repeated(steps, name) }
  claim if succeeds {
    every at, step in steps { result.get(step.name) == at }
  }

  claim if succeeds {
    every name, at in result { at < steps.size and steps[at].name == name }
  }

  var numbers = Map<Text, Size>()
  for at, step in steps {
    invariant every done in 0..at { numbers.get(steps[done].name) == done }
    invariant every name, done in numbers { done < at and steps[done].name == name }

    if numbers.put(step.name, at) is not none { fail :duplicate_name(step.name) }
  }

  numbers
}

// Returns the names as a set, if each is a step's.
pub fn known_names(names: [Text], steps: [Step]) -> Set<Text> fails Problem {
  claim succeeds == are_known(names, steps)
  claim if fails {
    fails :unknown_step(name) and names.has(name) and not has_name(steps, name)
  }

  claim if succeeds {
    every name: Text { result.has(name) == names.has(name) }
  }

  given = Set.of(names)
  var unknown = copy given
  for at, step in steps {
    invariant every name in names { unknown.has(name) == not has_name(steps[..at], name) }

    unknown.swap_remove(step.name)
  }

  if names.first_where(name => unknown.has(name)) is some(name) { fail :unknown_step(name) }
  given
}

pub fn step_named(name: Str, steps: [Step]) -> Step fails Problem {
  claim if has_name(steps, name) {
    succeeds and result.name == name and steps.has(result)
  } else {
    fails :unknown_step(unknown) and unknown == name
  }

  steps.first_where(step => step.name == name) else fail :unknown_step(name)
}

// Whether each step has a name of its own, and the chains have only those names.
pub spec fn names_are_valid(steps: [Step], chains: [List<Text>]) -> Bool {
  steps.all_distinct(step => step.name) and every chain in chains {
    every name in chain { has_name(steps, name) }
  }
}

// Whether two steps have this name.
pub spec fn is_repeated(steps: [Step], name: Text) -> Bool {
  any later in 0..steps.size { steps[later].name == name and has_name(steps[..later], name) }
}

// Whether a chain has this name, and no step does.
pub spec fn is_unknown(steps: [Step], chains: [List<Text>], name: Text) -> Bool {
  not has_name(steps, name) and any chain in chains { chain.has(name) }
}

pub spec fn has_name(steps: [Step], name: Text) -> Bool {
  any step in steps { step.name == name }
}

pub spec fn are_known(names: [Text], steps: [Step]) -> Bool {
  every name in names { has_name(steps, name) }
}

pub spec fn is_known(last: Str?, steps: [Step]) -> Bool {
  if last is some(name) { has_name(steps, name) }
}

// Whether each step comes after any that a chain has just before it.
pub spec fn keeps_chains(order: [Step], chains: [List<Text>]) -> Bool {
  every a in 0..order.size {
    every b in 0..order.size {
      if any_links(chains, order[a].name, order[b].name) { a < b }
    }
  }
}

pub spec fn has_an_order(steps: [Step], chains: [List<Text>]) -> Bool {
  any order: List<Step> { is_permutation(order, steps) and keeps_chains(order, chains) }
}

pub spec fn ends_its_chains(name: Str, chains: [List<Text>]) -> Bool {
  every next: Text { not any_links(chains, name, next) }
}

// Whether some step waits for two others that could run in either order.
pub spec fn chains_join(steps: [Step], chains: [List<Text>]) -> Bool {
  any a in steps {
    any b in steps {
      share_a_follower(steps, chains, a.name, b.name)
        and can_run_before(steps, chains, a.name, b.name)
        and can_run_before(steps, chains, b.name, a.name)
    }
  }
}

pub spec fn share_a_follower(steps: [Step], chains: [List<Text>], a: Text, b: Text) -> Bool {
  any step in steps {
    any_links(chains, a, step.name) and any_links(chains, b, step.name)
  }
}

pub spec fn can_run_before(
  steps: [Step],
  chains: [List<Text>],
  earlier: Text,
  later: Text,
) -> Bool {
  any order: List<Step> {
    is_permutation(order, steps)
      and keeps_chains(order, chains)
      and runs_before(order, earlier, later)
  }
}

// Whether no step has two different steps just before it, as when the chains are separate.
pub spec fn chains_only_branch(steps: [Step], chains: [List<Text>]) -> Bool {
  every a in steps {
    every b in steps {
      if share_a_follower(steps, chains, a.name, b.name) { a.name == b.name }
    }
  }
}

// Whether these are different names, and the chains have each just before the next, and the last
// just before the first.
pub spec fn is_cycle(names: [Text], chains: [List<Text>]) -> Bool {
  names.size > 0
    and names.all_distinct(name => name)
    and (every at in 1..names.size { any_links(chains, names[at - 1], names[at]) })
    and any_links(chains, names[names.size - 1], names[0])
}

// Whether some chain has one name just before the other.
pub spec fn any_links(chains: [List<Text>], earlier: Text, later: Text) -> Bool {
  any chain in chains { has_link(chain, earlier, later) }
}

pub spec fn has_link(chain: [Text], earlier: Text, later: Text) -> Bool {
  any at in 1..chain.size { chain[at - 1] == earlier and chain[at] == later }
}

// Whether these are all of the chains' links, and no others.
pub spec fn Links.matches(self, steps: [Step], chains: [List<Text>]) -> Bool {
  @before.size == steps.size and every later in 0..steps.size {
    every earlier in 0..steps.size {
      @before[later].has(earlier) == any_links(chains, steps[earlier].name, steps[later].name)
    }
  }
}

pub spec fn Links.is_empty(self) -> Bool {
  every step in 0..@before.size { @before[step].is_empty() and @after[step].is_empty() }
}
