// Plans many steps, with chains in the shapes that could take quadratic time or overflow the stack.
// An argument changes the number of steps.

import headroom { Step }
import random

type Shape = free | short_chains | one_chain | fan_out | fan_in | comb | tangle | ring

fn chains_for(shape: Shape, names: [Text], edit rng: random.Rng) -> List<List<Text>> {
  links = names.size - 1
  match shape {
    :free => []
    :short_chains => names.chunks(10).map(chunk => copy chunk)
    :one_chain => [names]
    :fan_out => names[1..].map(name => pair(names[0], name))
    :fan_in => names[1..].map(name => pair(name, names[0]))
    :comb => List.filled_by(links, at => pair(names[at - at % 2], names[at + 1]))
    :tangle =>
      List.filled_by(3 * links, at => pair(names[rng.below(at / 3 + 1)], names[at / 3 + 1]))
    :ring => [names + names[..1]]
  }
}

fn pair(earlier: Str, later: Str) -> List<Text> { [earlier, later] }

fn check(shape: Shape, steps: [Step], chains: [List<Text>]) {
  plan = headroom.plan(steps, chains) catch :cycle(names) {
    if shape == :ring and names.size == steps.size { return }
    panic("the wrong cycle was reported")
  }

  if shape == :ring or plan.order.size != steps.size { panic("the plan is wrong") }
}

fn main() {
  count = match Env.args() {
    [] => 200_000
    [given] if given.to_int() is some(number) and number > 0 => number
    else => panic("the only argument is a number of steps")
  }

  var rng = random.new(1)
  mixed = List.filled_by(count, at => Step {
    name: "step {at}",
    need: rng.below(1_000_000),
    change: rng.below(1_000_000) - 500_000,
  })

  // In this order nothing fuses, so the heaps of blocks are as large as they can be.
  rising = List.filled_by(count, at => Step { name: "step {at}", need: at, change: 1 })
  names = mixed.map(step => step.name)
  for shape in Shape.all {
    chains = chains_for(shape, names, edit rng)
    for (amounts, steps) in [("mixed", mixed[..]), ("rising", rising[..])] {
      start = Clock.monotonic()
      check(shape, steps, chains)
      Console.print("{shape.name}, {amounts}: {(Clock.monotonic() - start).ms()} ms")
    }
  }
}
