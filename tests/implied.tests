// Links that the others already imply, which mustn't hide that an upgrade can't fit.

import headroom { Step, assess, plan }
import random
import ./draws { random_steps }
import ./model { names, padded, step }

fn steps_with(idle: Size) -> List<Step> {
  busy = [step("a", 10, -10), step("b", 500, -500), step("c", 0, 1000), step("index", 900, -50)]
  padded(busy, 4 + idle)
}

test "a link that adds nothing leaves the floor at the reserve, wherever it's listed" {
  steps = steps_with(each(17, 20_000))
  var chains: List<List<Text>> = [["a", "c"], ["a", "b", "c"]]
  if each(false, true) { chains.reverse() }

  found = assess(steps, chains, 100)
  expect found.plan.reserve == 510 and found.floor == 510 and found.plan.is_known_smallest
  expect found.verdict == :cannot_fit(410)
  expect assess(steps, chains, 509).verdict == :cannot_fit(1)
  expect assess(steps, chains, 510).verdict is :fits(0, _)
}

test "so it does with a step done and another last" {
  steps = steps_with(17) + [step("p", 5, -5), step("restart", 900, 0)]
  found = assess(steps, [["p", "c"], ["a", "c"], ["p", "a", "b", "c"]], 500, ["p"], "restart")
  expect found.plan.reserve == 510 and found.floor == 510 and found.verdict == :cannot_fit(10)
}

test "with such a link, `plan` only says that its reserve is the smallest for up to 20 steps" {
  for (idle, is_known) in [(16, true), (17, false)] {
    found = plan(steps_with(idle), [["a", "c"], ["a", "b", "c"]])
    expect found.reserve == 510 and found.is_known_smallest == is_known
  }
}

test "deep trees with many such links have the floor that they'd have without, however it's all listed" {
  var rng = random.new(1)
  for round in 0..200 {
    var steps = random_steps(30 + rng.below(200), round, edit rng)
    all = names(steps)

    // Each step hangs from one of the few before it, and is linked again to one further up.
    var lines: List<List<Text>> = [[all[0]]]
    var tree = List<List<Text>>(), implied = List<List<Text>>()
    for name in all[1..] {
      above = lines[lines.size - 1 - rng.below(min(lines.size, 3))]
      tree.push([above[above.size - 1], name])
      implied.push([above[rng.below(above.size)], name])
      lines.push(above + [name])
    }

    // The last step joins branches, and so do steps that are done.
    var chains =
      tree + implied + all.map(name => [name, "restart"]) + [["p", all[0]], ["q", all[0]]]
    steps.push(step("restart", 0, 0))
    smallest = plan(steps, tree, "restart")
    expect smallest.is_known_smallest

    steps.extend([step("p", 1, 1), step("q", 1, 1)])
    rng.shuffle(edit steps)
    rng.shuffle(edit chains)
    found = assess(steps, chains, 0, ["p", "q"], "restart")
    expect found.floor == smallest.reserve and found.plan.is_known_smallest
  }
}
