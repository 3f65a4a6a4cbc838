// Orders steps that take from one stock and give back to it, so that they need as small a starting
// reserve as possible.

pub module

import ./src/report
import ./src/problem
import ./src/stock

pub type Need = stock.Need
pub type Step = stock.Step
pub type Plan = report.Plan
pub type Problem = problem.Problem

// Reports on the steps in the order that they're given, without moving any.
pub fn measure(order: [Step]) -> Plan fails Problem {
  claim if succeeds { result.order == order and result.is_accurate() }

  report.measure(order)
}
