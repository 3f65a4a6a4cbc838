// Orders steps that take from one stock and give back to it, so that they need as small a starting
// reserve as possible.

pub module

import ./src/report
import ./src/block { Block }
import ./src/exchange
import ./src/problem
import ./src/stock

pub type Need = stock.Need
pub type Step = stock.Step
pub type Plan = report.Plan
pub type Problem = problem.Problem

// Finds the order of the steps that needs the smallest reserve, and reports on it.
pub fn plan(steps: [Step]) -> Plan fails Problem {
  claim if succeeds { is_permutation(result.order, steps) and result.is_accurate() }

  // No other order needs a smaller reserve.
  claim every other: List<Step> {
    every reserve: Int {
      if succeeds and is_permutation(other, steps) and stock.is_enough(other, reserve) {
        result.reserve <= reserve
      }
    }
  }

  var order = copy steps
  order.sort_with((a, b) => Block.of(a).rank().is_before(Block.of(b).rank()))
  prove exchange.is_by_rank(order)
  prove every other: List<Step> {
    every reserve: Int {
      if is_permutation(other, steps) and stock.is_enough(other, reserve) {
        stock.is_enough(order, reserve)
      }
    }
  } by {
    exchange.by_rank_is_best(order, other, reserve)
  }

  report.measure(order)
}

// Reports on the steps in the order that they're given, without moving any.
pub fn measure(order: [Step]) -> Plan fails Problem {
  claim if succeeds { result.order == order and result.is_accurate() }

  report.measure(order)
}
