// Finds the best order of a few steps, however their chains join. What the steps that are left need
// doesn't depend on the order of those that have run, so each set of them is worked out just once.

part proofs/search

import ./block { Block }
import ./links { Links }
import ./schedule { is_complete, keeps_links }
import ./step_set { StepSet, capacity, no_steps }
import ./stock { Step, is_enough, is_numbered }

// Each step more doubles the time and the memory.
pub const max_steps = 20

data Task { block: Block, waits_for: StepSet }

// A step to run next, and the least level that it and the others that are left can start at.
data Start { step: Size, demand: i128 }

// Returns the steps' numbers in an order that needs the least reserve of all that keep the links.
internal fn best_order(steps: [Step], links: Links) -> List<Size> {
  proved require steps.size <= max_steps, links.before.size == steps.size
  proved require any valid: List<Size> { is_complete(valid, links) }
  claim is_complete(result, links)
  claim any least: i128 {
    runs_from(least, result, steps) and is_lower_bound(least, steps, links)
  }

  claim never panics
  claim terminates

  tasks = List.filled_by(steps.size, step => Task {
    block: Block.of(steps[step]),
    waits_for: StepSet.of(links.before[step]),
  })

  prove every valid: List<Size> {
    if is_complete(valid, links) { is_never_stuck(tasks) }
  } by {
    one_can_start(valid, tasks, steps, links)
  }

  demands = least_demands(tasks)
  var order = List<Size>(), left = StepSet.below(steps.size)
  spec least = demands[left.bits]
  proof table_is_a_lower_bound(demands, tasks, steps, links)
  while left != no_steps {
    invariant left.bits < demands.size and is_left_after(left, order, steps.size)
    invariant keeps_links(order, links) and runs_from(least, order, steps)
    invariant demands[left.bits] <= least + gained_by(order, steps)
    decreases left.bits

    next = best_start(left, tasks, demands)

    // The table was filled by the same choice, so following it never needs more than it says.
    prove next.demand == demands[left.bits]
    proof one_more_runs(least, order, next.step, steps)
    order.push(next.step)
    left = left.minus(next.step)
  }

  order
}

// For each set of steps, by its bits, the least level that it can start at once the rest have run.
fn least_demands(tasks: [Task]) -> List<i128> {
  proved require tasks.size <= max_steps, are_light(tasks), is_never_stuck(tasks)
  claim result.size == StepSet.below(tasks.size).bits + 1
  claim is_filled(result, result.size, tasks) and are_bounded(result)
  claim never panics

  count = StepSet.below(tasks.size).bits + 1
  var demands = List<i128>.filled(count, 0)
  for bits in 1..count {
    invariant demands.size == count and is_filled(demands, bits, tasks) and are_bounded(demands)

    demands[bits] = best_start(StepSet { bits }, tasks, demands).demand
  }

  demands
}

// Tries each of these steps that waits for none of the others. It only reads the demands of
// smaller sets.
fn best_start(left: StepSet, tasks: [Task], demands: [i128]) -> Start {
  proved require tasks.size <= max_steps, left.bits < demands.size
  proved require are_light(tasks), are_bounded(demands)
  proved require any step in 0..tasks.size { can_start(step, left, tasks) }
  claim can_start(result.step, left, tasks)
  claim result.demand == demand_from(result.step, left, tasks, demands)
  claim none_needs_less(result.demand, left, tasks, demands)
  claim 0 <= result.demand <= left.bits * (1 << 63)
  claim never panics

  var best: Start? = none
  for step, task in tasks {
    invariant every tried in 0..step {
      if can_start(tried, left, tasks) {
        best is some(found) and found.demand <= demand_from(tried, left, tasks, demands)
      }
    }

    if not left.has(step) or left.overlaps(task.waits_for) { continue }
    demand = max(task.block.demand, demands[left.minus(step).bits] - task.block.change)
    if best is some(found) and found.demand <= demand { continue }
    best = Start { step, demand }
  }

  best else panic("with no cycle, some step is free")
}

// Whether the steps that have these numbers can run in this order, starting from the level.
pub spec fn runs_from(level: Int, numbers: [Size], steps: [Step]) -> Bool {
  level >= 0 and every at, number in numbers {
    number < steps.size and steps[number].fits(level + gained_by(numbers[..at], steps))
  }
}

spec fn gained_by(numbers: [Size], steps: [Step]) -> Int {
  numbers.sum(number => if number < steps.size { steps[number].change } else { 0 })
}

// Whether no order that keeps the links can start below this level.
pub spec fn is_lower_bound(least: Int, steps: [Step], links: Links) -> Bool {
  every other: List<Size> {
    every level: i128 {
      if is_complete(other, links) and runs_from(level, other, steps) { least <= level }
    }
  }
}
