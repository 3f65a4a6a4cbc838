// Plans an upgrade on a disk that's nearly full. The amounts are in megabytes.

import headroom { Step }

fn main() {
  steps = [
    Step { name: "download", need: 400, change: -400 },
    Step { name: "install", need: 500, change: -300 },
    Step { name: "rebuild index", need: 900, change: -50 },
    Step { name: "remove old version", need: 0, change: 1000 },
    Step { name: "compress logs", need: 100, change: 250 },
  ]

  plan = headroom.plan(steps, [["download", "install", "remove old version"]])
  Console.print("As listed, the upgrade needs {headroom.measure(steps).reserve} MB free.")
  Console.print("In this order, it needs {plan.reserve} MB:")
  for at, step in plan.order {
    left = "{plan.levels[at]}".pad_start(5)
    mark = if plan.tightest == at { "  (tightest)" } else { "" }
    Console.print("  {step.name.pad_end(18)} {left} MB left{mark}")
  }
}
