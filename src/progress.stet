// Takes the steps that are already done out of an upgrade.

import ./leaving { Left }
import ./links { any_links, has_an_order, has_link, names_are_valid }
import ./problem { Problem }
import ./stock { Step }

// Fails if a step is done before one that it waits for. `finished` is `done` as a set.
internal fn drop_done(
  finished: Set<Text>,
  done: ProofOnly<List<Text>>,
  steps: [Step],
  chains: [List<Text>],
) -> Left fails Problem {
  proved require every name: Text { finished.has(name) == done.has(name) }
  proved require names_are_valid(steps, chains), has_an_order(steps, chains)
  claim if succeeds {
    result.is_without(done, steps, chains) and none_is_too_soon(chains, done)
  }

  claim if succeeds { has_an_order(result.steps, result.chains) }
  claim if fails {
    fails :done_too_soon(name, waits_for) and is_too_soon(name, waits_for, chains, done)
  }

  claim never panics

  var rests = List<List<Text>>()
  for at, chain in chains {
    invariant none_is_too_soon(chains[..at], done) and every earlier: Text {
      every later: Text {
        any_links(rests, earlier, later)
          == (any_links(chains[..at], earlier, later)
            and not done.has(earlier)
            and not done.has(later))
      }
    }

    rest = chain[count_done(chain, finished)..]
    if rest.size > 1 { rests.push(rest) }
  }

  left = Left { steps: steps.filter(step => not finished.has(step.name)), chains: rests }
  proof leaving.still_has_an_order(left, done, steps, chains)
  left
}

// How many of a chain's steps are done. They all have to be at its start.
fn count_done(chain: [Text], finished: Set<Text>) -> Size fails Problem {
  claim if succeeds {
    result <= chain.size and every at, name in chain { finished.has(name) == (at < result) }
  }

  claim if fails {
    fails :done_too_soon(name, waits_for)
      and finished.has(name)
      and not finished.has(waits_for)
      and has_link(chain, waits_for, name)
  }

  start = chain.find_where(name => not finished.has(name)) else chain.size
  for at in start + 1..chain.size {
    if finished.has(chain[at]) { fail :done_too_soon(chain[at], chain[at - 1]) }
  }

  start
}

// Whether some order keeps the chains, and no done step still waits for another.
pub spec fn is_real_progress(steps: [Step], chains: [List<Text>], done: [Text]) -> Bool {
  has_an_order(steps, chains) and none_is_too_soon(chains, done)
}

spec fn none_is_too_soon(chains: [List<Text>], done: [Text]) -> Bool {
  every chain in chains {
    every at in 1..chain.size {
      if done.has(chain[at]) { done.has(chain[at - 1]) }
    }
  }
}

// Whether this step is done, and a chain has it just after the other, which isn't.
pub spec fn is_too_soon(name: Text, waits_for: Text, chains: [List<Text>], done: [Text]) -> Bool {
  done.has(name) and not done.has(waits_for) and any_links(chains, waits_for, name)
}
