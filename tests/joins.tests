// Chains that join, for which `plan` searches the orders of up to 20 steps.

import headroom { Step, measure, plan }
import random
import ./draws { for_random_steps, random_steps }
import ./model { expect_smallest, expect_valid, names, smallest_reserve, step }
import ./samples { cleanup_waits, downloads }

test "two downloads and their cleanup go before an index, however they're listed" {
  var left = downloads(4), steps = List<Step>()
  while not left.is_empty() { steps.push(left.remove(each(0..left.size))) }

  found = plan(steps, cleanup_waits)
  expect found.reserve == 20 and found.levels == [10, 0, 1000, 950] and found.tightest == 1
  expect names(found.order[..2]).sorted() == ["a", "b"]
  expect names(found.order[2..]) == ["cleanup", "index"] and found.is_known_smallest
}

test "of two steps before a join, the one that gives back more goes first" {
  found = plan([step("c", 0, 2), step("a", 1, -2), step("b", 4, -1)], [["a", "c"], ["b", "c"]])
  expect names(found.order) == ["b", "a", "c"] and found.is_known_smallest
  expect found.reserve == 4 and found.levels == [3, 1, 3] and found.tightest == 0
}

test "an upgrade of three packages needs 1600" {
  steps = [
    step("download A", 325, -325),
    step("install A", 600, -500),
    step("drop archive A", 0, 325),
    step("remove old A", 0, 480),
    step("download B", 480, -480),
    step("install B", 1250, -1040),
    step("drop archive B", 0, 480),
    step("remove old B", 0, 790),
    step("download C", 370, -370),
    step("install C", 1160, -970),
    step("drop archive C", 0, 370),
    step("remove old C", 0, 1120),
  ]

  var chains = List<List<Text>>()
  for name in ["A", "B", "C"] {
    chains.push(["download {name}", "install {name}", "drop archive {name}"])
    chains.push(["install {name}", "remove old {name}"])
  }

  chains.push(["install A", "install C"])
  found = plan(steps, chains)
  expect_valid(found, steps, chains)
  expect found.reserve == 1600
    and smallest_reserve(steps, chains) == 1600
    and found.is_known_smallest
}

test "20 steps get the smallest reserve" {
  steps = downloads(20)
  found = plan(steps, cleanup_waits)
  expect_valid(found, steps, cleanup_waits)
  expect found.reserve == 20 and found.is_known_smallest
}

test "21 steps aren't searched, and the plan doesn't say that it's the smallest" {
  found = plan(downloads(21), cleanup_waits)
  expect found.reserve == 900 and not found.is_known_smallest
}

test "21 steps are known to need the smallest if no step has two different ones just before it" {
  steps = downloads(21)
  chained = plan(steps, [["a", "b", "cleanup"], ["a", "b", "cleanup"]])
  expect chained.reserve == 20 and chained.is_known_smallest
  free = plan(steps)
  expect free.reserve == 0 and free.is_known_smallest
}

test "measuring never says that an order needs the smallest, even if it does" {
  found = measure(downloads(4)[1..] + downloads(4)[..1])
  expect found.reserve == 20 and not found.is_known_smallest
}

test "an order that already needs the smallest reserve is kept" {
  // The search would run these as they're listed, which needs as much.
  steps = [step("a", 0, -1), step("b", 0, -1), step("cleanup", 0, 0), step("tidy", 0, 0)]
  found = plan(steps, cleanup_waits)
  expect names(found.order) == ["tidy", "a", "b", "cleanup"] and found.reserve == 2
  expect found.is_known_smallest
}

test "a better order isn't used if it has a level too large for an Int" {
  steps = [
    step("index", 901, -900),
    step("check", 300, 0),
    step("a", 10, -10),
    step("b", 10, -10),
    step("cleanup", 0, Int.max_value()),
  ]

  // With the index last, 300 is enough, but the cleanup then starts at 280.
  found = plan(steps, cleanup_waits + [["check", "a"]])
  expect names(found.order) == ["b", "check", "index", "a", "cleanup"] and found.reserve == 920
  expect not found.is_known_smallest
}

test "chains that join are all kept, and no order needs less" {
  for_random_steps((steps, shuffled, edit rng) => {
    chains = List.filled_by(3, _ => shuffled.filter(_ => rng.below(2) == 0))
    expect_smallest(plan(steps, chains), steps, chains)
  })
}

test "with up to 20 steps in chains that join, no order needs less" {
  var rng = random.new(3)
  for round in 0..48 {
    steps = random_steps(9 + round / 4, round, edit rng)
    var shuffled = names(steps)
    rng.shuffle(edit shuffled)
    chains = List.filled_by(8, _ => shuffled.filter(_ => rng.below(5) == 0))
    expect_smallest(plan(steps, chains), steps, chains)
  }
}
