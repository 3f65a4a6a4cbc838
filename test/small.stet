// Times plans of 20 steps, which is the most that are searched.

import headroom { Step }
import random

// Returns how long it takes to make the same plan this many times.
fn time_to_plan(steps: [Step], chains: [List<Text>], repeats: Int) -> Duration {
  start = Clock.monotonic()
  for _ in 0..repeats {
    if not headroom.plan(steps, chains).is_known_smallest { panic("the reserve may not be least") }
  }

  Clock.monotonic() - start
}

fn main() -> u8 {
  var rng = random.new(1)
  steps = List.filled_by(20, at => Step {
    name: "{at}",
    need: rng.below(1_000_000),
    change: rng.below(1_000_000) - 500_000,
  })

  // The fewer steps are held back, the longer a search takes. Those that don't join are repeated so
  // often that searching them would be far over the limit.
  cases: List<(Str, List<List<Text>>, Int)> = [
    ("one join", [["0", "2"], ["1", "2"]], 1),
    ("all before one", steps[1..].map(step => [step.name, "0"]), 1),
    ("one join, given many times", List.filled_by(200_000, at => ["{at % 2}", "2"]), 1),
    ("no chains", [], 500),
    ("a branch", [["0", "1"], ["0", "2"]], 500),
    ("a link that others imply", [["0", "1", "2"], ["0", "2"]], 500),
  ]

  var code: u8 = 0
  for (name, chains, repeats) in cases {
    taken = time_to_plan(steps, chains, repeats)
    Console.print("{name}: {repeats.with_noun("plan", "plans")} in {taken.ms()} ms")
    if taken >= 1s {
      Log.line("expected that to take under a second")
      code = 1
    }
  }

  code
}
