// Orders steps that take from one stock and give back to it, so that they need as small a starting
// reserve as possible.

pub module

import ./src/cycle
import ./src/exchange
import ./src/fuse
import ./src/links { Links, is_cycle, is_repeated, is_unknown, keeps_chains, names_are_valid }
import ./src/naming
import ./src/problem
import ./src/report
import ./src/schedule
import ./src/stock { is_enough }

pub type Need = stock.Need
pub type Step = stock.Step
pub type Plan = report.Plan
pub type Problem = problem.Problem

// Orders the steps so that they need a small reserve, and reports on that order. Each chain is the
// names of some steps that have to run in that order, though other steps may run between them.
pub fn plan(steps: [Step], chains: [List<Text>] = []) -> Plan fails Problem {
  // Each step runs once, and each chain keeps its order.
  claim if succeeds {
    is_permutation(result.order, steps) and keeps_chains(result.order, chains)
  }

  // The reserve is just enough for the order, and the levels and the tightest step are right.
  claim if succeeds { result.is_accurate() }

  // With no chains, no other order needs a smaller reserve.
  claim every other: List<Step> {
    every reserve: Int {
      if succeeds
          and chains.is_empty()
          and is_permutation(other, steps)
          and is_enough(other, reserve) {
        result.reserve <= reserve
      }
    }
  }

  // Names are refused exactly when one is repeated or unknown, and the problem has that name.
  claim (fails :duplicate_name(_) or fails :unknown_step(_)) == not names_are_valid(steps, chains)
  claim if fails :duplicate_name(name) { is_repeated(steps, name) }
  claim if fails :unknown_step(name) { is_unknown(steps, chains, name) }

  // A cycle is only reported if no order keeps the chains, and its names do form one.
  claim if fails :cycle(names) { is_cycle(names, chains) }
  claim every other: List<Step> {
    if fails :cycle(_) and is_permutation(other, steps) { not keeps_chains(other, chains) }
  }

  // Amounts are only refused if they add up to more than an Int.
  claim if fails :too_large { stock.total_size(steps) > Int.max_value() }

  claim terminates

  links = Links.of(steps, chains)
  numbers = schedule.best_first(links, fuse.ranks(steps, links))
  if numbers.size < steps.size {
    prove every other: List<Step> {
      if is_permutation(other, steps) and keeps_chains(other, chains) { numbers.size >= steps.size }
    } by {
      naming.nothing_is_left_out(numbers, steps, chains, links, other)
    }

    ring = cycle.find(links, numbers)
    names = ring.map(number => steps[number].name)
    proof naming.cycle_is_named(names, ring, steps, chains, links)
    fail :cycle(names)
  }

  order = numbers.map(number => steps[number])
  proof naming.has_every_step(order, numbers, steps)
  proof naming.chains_are_kept(order, numbers, steps, chains, links)
  prove if chains.is_empty() { links.is_empty() }
  prove every other: List<Step> {
    every reserve: Int {
      if chains.is_empty() and is_permutation(other, steps) and is_enough(other, reserve) {
        is_enough(order, reserve)
      }
    }
  } by {
    exchange.by_rank_is_best(order, other, reserve)
  }

  report.measure(order)
}

// Reports on the steps in the order that they're given, without moving any.
pub fn measure(order: [Step]) -> Plan fails Problem {
  claim if succeeds { result.order == order and result.is_accurate() }
  claim if fails {
    fails :too_large and stock.total_size(order) > Int.max_value()
  }

  report.measure(order)
}
