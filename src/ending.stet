// Ends an order with a step that has to run last. The other steps are ordered as if it weren't
// there, since what they leave for it is the same in any order.

import ./ordering
import ./outlook { Outlook }
import ./problem { Problem }
import ./report { Plan }
import ./stock { Step, demand_of }

// Plans the other steps and their chains, and then runs the last.
pub fn plan(others: [Step], chains: [List<Text>], last: Step) -> Plan fails Problem {
  choice = ordering.choose(others, chains)
  others_need = report.reserve_of(choice.order)
  var whole = measure_whole(choice.order, others, chains, last)
  whole.is_known_smallest = whole.reserve == reserve_for(last, others)
    or (choice.is_known_smallest and whole.reserve == others_need)
  whole
}

// The outlook for the other steps and their chains, once the last has run after them.
pub fn outlook(others: [Step], chains: [List<Text>], last: Step) -> Outlook fails Problem {
  before = Outlook.of(others, chains)
  var whole = measure_whole(before.plan.order, others, chains, last)
  least = Int(max(i128(before.floor), reserve_for(last, others)))
  whole.is_known_smallest = whole.reserve == least
  Outlook { plan: whole, floor: least }
}

// Reports on this order of the others, followed by the last step. That step can raise the reserve
// until a searched order has a level too large for an Int. Searching mustn't get a plan refused, so
// the quick order is then tried in its place.
fn measure_whole(order: [Step], others: [Step], chains: [List<Text>], last: Step) -> Plan
    fails Problem {
  report.measure(order + [last]) catch _ {
    report.measure(ordering.quick(others, chains).order + [last])
  }
}

// What there has to be at the start for the last step to run after all the others' changes.
fn reserve_for(last: Step, others: [Step]) -> i128 {
  demand_of(last) - others.sum(step => i128(step.change))
}
