// Links that the others already imply, which mustn't hide that an upgrade can't fit.

import headroom { Step, assess }
import ./model { padded, step }

fn upgrade(idle: Size) -> List<Step> {
  busy = [step("a", 10, -10), step("b", 500, -500), step("c", 0, 1000), step("index", 900, -50)]
  padded(busy, 4 + idle)
}

test "a link that adds nothing leaves the floor at the reserve, wherever it's listed" {
  steps = upgrade(each(17, 20_000))
  var chains: List<List<Text>> = [["a", "c"], ["a", "b", "c"]]
  if each(false, true) { chains.reverse() }

  found = assess(steps, chains, 100)
  expect found.plan.reserve == 510 and found.floor == 510 and found.plan.is_known_smallest
  expect found.verdict == :cannot_fit(410)
  expect assess(steps, chains, 509).verdict == :cannot_fit(1)
  expect assess(steps, chains, 510).verdict is :fits(0, _)
}

test "so it does with a step done and another last" {
  steps = upgrade(17) + [step("p", 5, -5), step("restart", 900, 0)]
  found = assess(steps, [["p", "c"], ["a", "c"], ["p", "a", "b", "c"]], 500, ["p"], "restart")
  expect found.plan.reserve == 510 and found.floor == 510 and found.verdict == :cannot_fit(10)
}
