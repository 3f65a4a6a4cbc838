#!/bin/sh
# Releases a program whose own claims rest on the package's, so that it has to prove ours again.
# It takes about two minutes. Run it from the package's folder, after any change to a proof.

. test/support/new_caller.sh

cat > src/main.stet << 'END'
import local/headroom { Assessment, Plan, Problem, Step }

fn planned(steps: [Step]) -> Plan fails Problem {
  claim if succeeds { result.order.size == steps.size }

  headroom.plan(steps)
}

fn assessed(steps: [Step]) -> Assessment fails Problem {
  claim if succeeds { result.floor <= result.plan.reserve }

  headroom.assess(steps, space: 480)
}

fn measured(steps: [Step]) -> Plan fails Problem {
  claim if succeeds { result.order == steps }

  headroom.measure(steps)
}

fn main() {
  steps = [Step { name: "install", need: 500, change: -300 }]
  Console.print("{planned(steps).reserve} {assessed(steps).floor} {measured(steps).reserve}")
}
END
stet release
test "$(out/main)" = '500 500 500'
