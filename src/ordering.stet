// Chooses the order of the steps, before any level is worked out.

import ./cycle
import ./forest
import ./fuse
import ./least
import ./links { Links, is_cycle, is_repeated, is_unknown, keeps_chains, names_are_valid }
import ./naming
import ./problem { Problem }
import ./schedule
import ./stock { Step, is_enough, keeps_ties }

// `plan` in headroom.stet says what these claims mean.
pub fn choose(steps: [Step], chains: [List<Text>]) -> List<Step> fails Problem {
  claim if succeeds {
    is_permutation(result, steps) and keeps_chains(result, chains)
  }

  claim every other: List<Step> {
    every reserve: Int {
      if succeeds
          and chains.is_empty()
          and is_permutation(other, steps)
          and is_enough(other, reserve) {
        is_enough(result, reserve)
      }
    }
  }

  claim if succeeds and chains.is_empty() { keeps_ties(result, steps) }
  claim (fails :duplicate_name(_) or fails :unknown_step(_)) == not names_are_valid(steps, chains)
  claim if fails :duplicate_name(name) { is_repeated(steps, name) }
  claim if fails :unknown_step(name) { is_unknown(steps, chains, name) }
  claim if fails :cycle(names) { is_cycle(names, chains) }
  claim every other: List<Step> {
    if fails :cycle(_) and is_permutation(other, steps) { not keeps_chains(other, chains) }
  }

  claim never fails :too_large
  claim never panics
  claim terminates

  links = Links.of(steps, chains)
  ranks = fuse.ranks(steps, links)
  numbers = schedule.best_first(links, ranks)
  if numbers.size < steps.size {
    prove every other: List<Step> {
      if is_permutation(other, steps) and keeps_chains(other, chains) { numbers.size >= steps.size }
    } by {
      naming.nothing_is_left_out(numbers, steps, chains, links, other)
    }

    ring = cycle.find(links, numbers)
    prove every number in ring { number < steps.size }
    names = ring.map(number => steps[number].name)
    proof naming.cycle_is_named(names, ring, steps, chains, links)
    fail :cycle(names)
  }

  prove every number in numbers { number < steps.size }
  order = numbers.map(number => steps[number])
  proof naming.has_every_step(order, numbers, steps)
  proof naming.chains_are_kept(order, numbers, steps, chains, links)
  prove if chains.is_empty() { links.is_empty() }
  proof if chains.is_empty() { naming.ties_are_kept(order, numbers, steps, links, ranks) }

  prove every other: List<Step> {
    every reserve: Int {
      if chains.is_empty() and is_permutation(other, steps) and is_enough(other, reserve) {
        is_enough(order, reserve)
      }
    }
  } by {
    naming.any_order_is_numbered(other, steps, chains, links)
    forest.unfused_is_whole(ranks, steps, links)
    least.best_first_needs_least(
      order,
      numbers,
      other,
      naming.numbers_of(other, steps),
      reserve,
      forest.unfused(steps),
      ranks,
      steps,
      links,
    )
  }

  order
}
