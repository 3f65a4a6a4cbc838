// Times `assess` on 1,000 steps, and on the most that it searches. An argument gives another number
// of steps, as slow/assessing.sh does. Each input is also tried with a last step.

import headroom { Step }
import random
import ./support/shapes { Shape, chains_for }

type Amounts = mixed | level | falling

fn step_for(amounts: Amounts, at: Size, count: Size, edit rng: random.Rng) -> Step {
  (need, change) = match amounts {
    :mixed => (rng.below(1_000_000), rng.below(1_000_000) - 500_000)

    // A step that changes nothing is helpful in both directions of time, so every sweep moves it.
    :level => (rng.below(1_000_000), if at % 2 == 0 { 0 } else { -rng.below(1000) })

    // Each is better than all before it, so they fuse into the largest groups.
    :falling => (count - at, 1)
  }

  Step { name: "step {at}", need, change }
}

// Returns whether it was in time.
fn is_in_time(title: Str, steps: [Step], chains: [List<Text>], done: [Text], last: Str?) -> Bool {
  start = Clock.monotonic()
  planned = headroom.plan(steps, chains, last)
  time_to_plan = Clock.monotonic() - start
  found = headroom.assess(steps, chains, 1 << 50, done, last)
  taken = Clock.monotonic() - start - time_to_plan

  if found.plan.order.size != steps.size - done.size { panic("a step was lost or added") }
  if done.is_empty() and found.plan.reserve > planned.reserve { panic("the plan got worse") }
  if last is some(name) and found.plan.order.last()?.name != name { panic("the last step moved") }
  ending = if last is none { "" } else { ", one last" }
  Console.print(
    "{title}, {done.size} done{ending}: {taken.ms()} ms, and {time_to_plan.ms()} ms to plan"
  )
  if steps.size <= 1000 { taken < 2s } else { taken <= 2s + time_to_plan * 3 }
}

fn main() -> u8 {
  counts: List<Size> = match Env.args() {
    [] => [1000, 10_000]
    [given] if given.to_int() is some(number) and 0 < number <= 1 << 48 => [number]
    else => panic("the only argument is a number of steps")
  }

  var rng = random.new(1), code: u8 = 0
  for count in counts {
    for amounts in Amounts.all {
      steps = List.filled_by(count, at => step_for(amounts, at, count, edit rng))
      names = steps.map(step => step.name)
      for shape in Shape.all.filter(each => each != :ring) {
        chains = chains_for(shape, names, edit rng)
        order = headroom.plan(steps, chains).order.map(step => step.name)
        cases: List<(Size, Text?)> = [(0, none), (count / 2, none), (0, order[count - 1])]
        for (done, last) in cases {
          if not is_in_time(
            "{count} {amounts.name}, {shape.name}",
            steps,
            chains,
            order[..done],
            last,
          ) {
            Log.line("that took too long")
            code = 1
          }
        }
      }
    }
  }

  code
}
