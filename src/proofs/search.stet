// The proof that the search's table has the least level that each set of steps can start at.

part of search

spec fn are_tasks(tasks: [Task], steps: [Step], links: Links) -> Bool {
  steps.size <= max_steps
    and tasks.size == steps.size
    and links.before.size == steps.size
    and every step, task in tasks {
      task.block == Block.of(steps[step]) and every earlier in 0..capacity {
        task.waits_for.has(earlier) == links.before[step].has(earlier)
      }
    }
}

spec fn is_left_after(left: StepSet, done: [Size], count: Int) -> Bool {
  every step in 0..capacity { left.has(step) == (step < count and not done.has(step)) }
}

spec fn can_start(step: Size, left: StepSet, tasks: [Task]) -> Bool {
  step < tasks.size and left.has(step) and not left.overlaps(tasks[step].waits_for)
}

spec fn is_never_stuck(tasks: [Task]) -> Bool {
  tasks.size <= max_steps and every left: StepSet {
    if 0 < left.bits <= StepSet.below(tasks.size).bits {
      any step in 0..tasks.size { can_start(step, left, tasks) }
    }
  }
}

// The least level that a set can start at, if this step goes first.
spec fn demand_from(step: Size, left: StepSet, tasks: [Task], demands: [i128]) -> Int {
  require can_start(step, left, tasks), left.bits < demands.size

  max(tasks[step].block.demand, demands[left.minus(step).bits] - tasks[step].block.change)
}

spec fn none_needs_less(demand: Int, left: StepSet, tasks: [Task], demands: [i128]) -> Bool {
  left.bits < demands.size and every step in 0..tasks.size {
    if can_start(step, left, tasks) { demand <= demand_from(step, left, tasks, demands) }
  }
}

// Whether the first `count` demands are each that of the set's best start.
spec fn is_filled(demands: [i128], count: Int, tasks: [Task]) -> Bool {
  1 <= count <= demands.size and demands[0] == 0 and every left: StepSet {
    if 0 < left.bits < count {
      none_needs_less(demands[left.bits], left, tasks, demands) and any step in 0..tasks.size {
        can_start(step, left, tasks)
          and demands[left.bits] == demand_from(step, left, tasks, demands)
      }
    }
  }
}

// These two limits show that no demand overflows.
spec fn are_light(tasks: [Task]) -> Bool {
  every task in tasks { task.block.weight() <= 1 << 63 }
}

spec fn are_bounded(demands: [i128]) -> Bool {
  every bits, demand in demands { 0 <= demand <= bits * (1 << 63) }
}

proof fn only_one_is_empty(set: StepSet) {
  claim (set == no_steps) == every step in 0..capacity { not set.has(step) }
}

// The table for some steps has a place for each set of them, and for no other.
proof fn subsets_come_first(set: StepSet, count: Size) {
  require count < capacity
  claim (set.bits <= StepSet.below(count).bits)
    == every step in count..capacity { not set.has(step) }
}

// The step of a set that comes first in any valid order waits for none of the others.
proof fn one_can_start(valid: [Size], tasks: [Task], steps: [Step], links: Links) {
  require are_tasks(tasks, steps, links), is_complete(valid, links)
  claim is_never_stuck(tasks)

  prove every left: StepSet {
    if 0 < left.bits <= StepSet.below(tasks.size).bits {
      any step in 0..tasks.size { can_start(step, left, tasks) }
    }
  } by {
    only_one_is_empty(left)
    subsets_come_first(left, tasks.size)
    if valid.find_where(step => left.has(step)) is some(at) {
      prove can_start(valid[at], left, tasks)
    }
  }
}

proof fn one_more_runs(level: Int, numbers: [Size], next: Size, steps: [Step]) {
  require runs_from(level, numbers, steps), next < steps.size
  require steps[next].fits(level + gained_by(numbers, steps))
  claim runs_from(level, numbers + [next], steps)
  claim gained_by(numbers + [next], steps) == gained_by(numbers, steps) + steps[next].change
}

proof fn table_is_a_lower_bound(demands: [i128], tasks: [Task], steps: [Step], links: Links) {
  require are_tasks(tasks, steps, links), is_filled(demands, demands.size, tasks)
  require demands.size == StepSet.below(steps.size).bits + 1
  claim is_lower_bound(demands[StepSet.below(steps.size).bits], steps, links)

  spec all = StepSet.below(steps.size)
  prove every other: List<Size> {
    every level: i128 {
      if is_complete(other, links) and runs_from(level, other, steps) { demands[all.bits] <= level }
    }
  } by {
    rest_needs_its_demand(other, 0, all, level, demands, tasks, steps, links)
  }
}

// Partway through any order that doesn't run short, the level covers the demand of what's left.
proof fn rest_needs_its_demand(
  order: [Size],
  at: Int,
  left: StepSet,
  level: Int,
  demands: [i128],
  tasks: [Task],
  steps: [Step],
  links: Links,
) {
  require are_tasks(tasks, steps, links), is_filled(demands, demands.size, tasks)
  require is_complete(order, links), runs_from(level, order, steps), 0 <= at <= order.size
  require left.bits < demands.size, is_left_after(left, order[..at], steps.size)
  claim demands[left.bits] <= level + gained_by(order[..at], steps)
  decreases order.size - at

  if at == order.size {
    if at > 0 {
      prove steps[order[at - 1]].fits(level + gained_by(order[..at - 1], steps))
    }
  } else {
    prove can_start(order[at], left, tasks)
    rest_needs_its_demand(order, at + 1, left.minus(order[at]), level, demands, tasks, steps, links)
  }
}

pub proof fn numbers_run_alike(level: Int, order: [Step], numbers: [Size], steps: [Step]) {
  require is_numbered(order, numbers, steps)
  claim runs_from(level, numbers, steps) == is_enough(order, level)
}
