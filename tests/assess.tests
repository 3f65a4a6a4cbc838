import headroom { Plan, Space, assess, plan }
import ./model { names, padded, step }
import ./samples { cleanup_waits, in_turn, upgrade }

test "an upgrade fits with some to spare, and its levels start from the space" {
  found = assess(upgrade(), in_turn, 700)
  expect names(found.plan.order) == ["logs", "download", "install", "remove", "index"]
  expect found.plan == plan(upgrade(), in_turn) and found.plan.tightest == 2
  expect found.plan.reserve == 650 and found.floor == 650 and found.plan.is_known_smallest
  expect found.verdict == :fits(50, [950, 550, 250, 1250, 1200])
}

test "it fits in just the reserve, and can't fit in one less" {
  expect assess(upgrade(), in_turn, 650).verdict == :fits(0, [900, 500, 200, 1200, 1150])
  expect assess(upgrade(), in_turn, 649).verdict == :cannot_fit(1)
}

test "chains may be left out, and a space from outside can be checked" {
  expect assess(upgrade(), space: 0).verdict is :fits(0, _)
  expect Space.of(-1) is none
}

test "done steps are left out, and their amounts are ignored" {
  done: List<Text> = ["logs", "download", "logs"]
  found = assess(upgrade(), in_turn, 480, done)
  expect names(found.plan.order) == ["install", "remove", "index"]
  expect found.plan.reserve == 500 and found.floor == 500 and found.verdict == :cannot_fit(20)
  expect assess(upgrade(), in_turn, 550, done).verdict == :fits(50, [250, 1250, 1200])
}

test "with every step done, it fits in no space" {
  found = assess(upgrade(), in_turn, 0, names(upgrade()))
  expect found.verdict == :fits(0, []) and found.floor == 0
  expect found.plan
    == Plan { order: [], levels: [], reserve: 0, tightest: none, is_known_smallest: true }
}

test "a step that's done too soon, an unknown one and a cycle among done ones are refused" {
  expect assess(upgrade(), in_turn, 0, ["install"]) fails :done_too_soon("install", "download")
  expect assess(upgrade(), in_turn, 0, ["reboot"]) fails :unknown_step("reboot")
  expect assess(upgrade(), in_turn + [["install", "download"]], 0, [
    "download", "install",
  ]) fails :cycle(["download", "install"])
}

test "a repeated name is reported first, then an unknown one in a chain, and then a done one" {
  steps = ["a", "b", "b", "a"].map(name => step(name, 1, 0))
  expect assess(steps, [["a", "x"]], 0, ["y"], "z") fails :duplicate_name("b")
  expect assess(steps[..2], [["a", "x"]], 0, ["y"], "z") fails :unknown_step("x")
  expect assess(steps[..2], [], 0, ["y"], "z") fails :unknown_step("y")
}

test "a level from the space may be the largest Int, but no more" {
  most = Int.max_value()
  done: List<Text> = ["download", "install", "index", "logs"]
  expect assess(upgrade(), in_turn, most, done) fails :too_large
  expect assess(upgrade(), in_turn, most - 999, done) fails :too_large
  expect assess(upgrade(), in_turn, most - 1000, done).verdict == :fits(most - 1000, [most])
}

test "amounts that are too large only matter in the steps that are left" {
  steps = [step("fill", 0, Int.min_value()), step("check", 5, 0)]
  expect assess(steps, [], 0) fails :too_large
  expect assess(steps, [], 0, ["fill"]).verdict == :cannot_fit(5)
}

test "between the floor and the reserve, it isn't known" {
  steps = padded([step("a", 10, -10), step("b", 10, -10), step("cleanup", 0, 1000)], 21)
  found = assess(steps, cleanup_waits, 9)
  expect found.floor == 10 and found.verdict == :cannot_fit(11) and not found.plan.is_known_smallest
  expect assess(steps, cleanup_waits, 10).verdict == :not_known(10)
  expect assess(steps, cleanup_waits, 19).verdict == :not_known(1)
}

test "a plan that reaches the floor says that it's the smallest, even where `plan` can't" {
  steps = padded([step("a", 10, 0), step("b", 30, 0), step("cleanup", 0, 1000)], 21)
  chains: List<List<Text>> = [["b", "cleanup"], ["a", "cleanup"]]
  found = assess(steps, chains, 29)
  expect found.floor == 30 and found.verdict == :cannot_fit(1)
  expect found.plan.is_known_smallest and not plan(steps, chains).is_known_smallest
}
