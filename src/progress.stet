// Takes the steps that are already done out of an upgrade.

import ./block { Rank }
import ./cycle
import ./links { Links }
import ./problem { Problem }
import ./schedule
import ./stock { Step }

// The steps that are still to run, and what's left of each chain that still holds one back.
pub data Left { steps: List<Step>, chains: List<List<Text>> }

// Names and cycles are checked in the whole input, since a fault among the done steps is a fault.
pub fn left_after(steps: [Step], chains: [List<Text>], done: [Text]) -> Left fails Problem {
  links = Links.of(steps, chains)
  finished = known_names(done, steps)
  ties = List.filled(steps.size, Rank { drains: false, key: 0 })
  cycle.refuse_any(steps, chains, links, schedule.best_first(links, ties))

  var rests = List<List<Text>>()
  for chain in chains {
    rest = chain[count_done(chain, finished)..]
    if rest.size > 1 { rests.push(rest) }
  }

  Left { steps: steps.filter(step => not finished.has(step.name)), chains: rests }
}

// Returns the names as a set, if each is a step's.
fn known_names(names: [Text], steps: [Step]) -> Set<Text> fails Problem {
  given = Set.of(names)
  var unknown = copy given
  for step in steps { unknown.swap_remove(step.name) }
  if names.first_where(name => unknown.has(name)) is some(name) { fail :unknown_step(name) }
  given
}

// How many of a chain's steps are done. They all have to be at its start.
fn count_done(chain: [Text], finished: Set<Text>) -> Size fails Problem {
  start = chain.find_where(name => not finished.has(name)) else chain.size
  for at in start + 1..chain.size {
    if finished.has(chain[at]) { fail :done_too_soon(chain[at], chain[at - 1]) }
  }

  start
}
