// Plans many steps, with chains in the shapes that could take quadratic time or overflow the stack.
// It checks all of each plan, and its time. An argument changes the number of steps.

import headroom { Plan, Step }
import random
import ./support/reference
import ./support/shapes { Shape, chains_for }

fn ensure(holds: Bool, rule: Str) {
  if holds { return }

  // A built program doesn't fill in a panic's message.
  Log.line("expected that {rule}")
  panic("a check failed")
}

// Returns how long the planning took.
fn check(shape: Shape, steps: [Step], chains: [List<Text>]) -> Duration {
  start = Clock.monotonic()
  plan = headroom.plan(steps, chains) catch :cycle(names) {
    time_to_refuse = Clock.monotonic() - start
    ensure(shape == :ring and names == ring_from(steps[0], chains[0]), "the cycle is the ring")
    return time_to_refuse
  }

  time_to_plan = Clock.monotonic() - start
  ensure(shape != :ring, "a ring is refused")
  check_order(plan.order, steps, chains)
  check_report(plan)
  if shape is not :fan_in | :tangle | :shortcuts | :late_join {
    ensure(plan.is_known_smallest, "the plan says that its reserve is the least")
    ensure(plan.reserve == reference.least_reserve(steps, chains), "the reserve is the least")
  }

  time_to_plan
}

// Goes once round a chain that ends where it began, starting at this step.
fn ring_from(first: Step, chain: [Text]) -> List<Text> {
  start = chain.find(first.name) else panic("every step is in the ring")
  chain[start..chain.size - 1] + chain[..start]
}

fn check_order(order: [Step], steps: [Step], chains: [List<Text>]) {
  places = reference.places_of(order)
  ensure(order.size == steps.size, "no step is added")
  ensure(steps.all(step => order[places[step.name]] == step), "each step is in the order")
  for chain in chains {
    ensure(chain.map(name => places[name]).is_sorted(), "each chain is kept")
  }
}

fn check_report(plan: Plan) {
  var level = plan.reserve, levels = List<Int>(), tightest: Size? = none
  for at, step in plan.order {
    spare = min(level - step.need, level + step.change)
    ensure(spare >= 0, "the reserve is enough")
    if spare == 0 and tightest is none { tightest = at }
    level += step.change
    levels.push(level)
  }

  ensure(tightest is not none, "no smaller reserve is enough")
  ensure(plan.tightest == tightest and plan.levels == levels, "the report is right")
}

// Steps that each need all that there is, if they run in this order from a million. Nearly any
// that's put in a bad place shows in the reserve, which for other amounts depends on only a few
// steps.
fn tight_steps(count: Size, edit rng: random.Rng) -> List<Step> {
  var steps = List<Step>(), level = 1_000_000
  for at in 0..count {
    next = 1_000_000 + 100 * min(at, count - at) + rng.below(100_000)
    steps.push(Step { name: "step {at}", need: level, change: next - level })
    level = next
  }

  steps
}

// The limit comes from how long the reference takes, so that it suits the machine. It's only meant
// to catch time that grows much faster than the input.
fn time_limit(steps: [Step]) -> Duration {
  start = Clock.monotonic()
  ensure(reference.least_reserve(steps, []) >= 0, "the reference finds a reserve")
  1s + (Clock.monotonic() - start) * 60
}

fn main() {
  count = match Env.args() {
    [] => 200_000
    [given] if given.to_int() is some(number) and number > 0 => number
    else => panic("the only argument is a number of steps")
  }

  var rng = random.new(1)
  mixed = List.filled_by(count, at => Step {
    name: "step {at}",
    need: rng.below(1_000_000),
    change: rng.below(1_000_000) - 500_000,
  })

  // In this order nothing fuses, so the heaps of blocks are as large as they can be.
  rising = List.filled_by(count, at => Step { name: "step {at}", need: at, change: 1 })
  tight = tight_steps(count, edit rng)

  // They're given backward too, or `plan` could fall back on the order given and hide a mistake.
  backward = tight.reversed()
  inputs = [
    ("mixed", mixed[..]),
    ("rising", rising[..]),
    ("tight", tight[..]),
    ("backward", backward[..]),
  ]
  names = mixed.map(step => step.name)
  limit = time_limit(mixed)
  for shape in Shape.all {
    chains = chains_for(shape, names, edit rng)
    for (amounts, steps) in inputs {
      taken = check(shape, steps, chains)
      Console.print("{shape.name}, {amounts}: {taken.ms()} ms")
      ensure(taken <= limit, "the plan takes at most {limit.ms()} ms")
    }
  }
}
