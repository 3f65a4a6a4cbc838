// Finds the best order of a few steps, however their chains join. What the steps that are left need
// doesn't depend on the order of those that have run, so each set of them is worked out just once.

import ./block { Block }
import ./links { Links }
import ./step_set { StepSet, no_steps }
import ./stock { Step }

// Each step more doubles the time and the memory.
pub const max_steps = 20

data Task { block: Block, waits_for: StepSet }

// A step to run next, and the least level that it and the others that are left can start at.
data Start { step: Size, demand: i128 }

// Returns the steps' numbers in an order that needs the least reserve of all that keep the links,
// which mustn't form a cycle.
pub fn best_order(steps: [Step], links: Links) -> List<Size> {
  require steps.size <= max_steps, links.before.size == steps.size

  tasks = List.filled_by(steps.size, step => Task {
    block: Block.of(steps[step]),
    waits_for: StepSet.of(links.before[step]),
  })

  demands = least_demands(tasks)
  var order = List<Size>(), left = StepSet.below(steps.size)
  while left != no_steps {
    next = best_start(left, tasks, demands)
    order.push(next.step)
    left = left.minus(next.step)
  }

  order
}

// For each set of steps, by its bits, the least level that it can start at once the rest have run.
fn least_demands(tasks: [Task]) -> List<i128> {
  count = StepSet.below(tasks.size).bits + 1
  var demands = List<i128>.filled(count, 0)
  for bits in 1..count {
    demands[bits] = best_start(StepSet { bits }, tasks, demands).demand
  }

  demands
}

// Tries each of these steps that waits for none of the others. It only reads the demands of
// smaller sets.
fn best_start(left: StepSet, tasks: [Task], demands: [i128]) -> Start {
  var best: Start? = none
  for step, task in tasks {
    if not left.has(step) or left.overlaps(task.waits_for) { continue }
    demand = max(task.block.demand, demands[left.minus(step).bits] - task.block.change)
    if best is some(found) and found.demand <= demand { continue }
    best = Start { step, demand }
  }

  best else panic("with no cycle, some step is free")
}
