// Worked cases of a step that's named to run last.

import headroom { assess, plan }
import ./model { names, padded, step }
import ./samples { cleanup_waits, downloads, in_turn, upgrade }

test "a helpful step runs last if it's named, though the reserve is then larger" {
  found = plan(upgrade(), in_turn, "logs")
  expect names(found.order) == ["download", "install", "remove", "index", "logs"]
  expect found.reserve == 900 and found.tightest == 1 and found.is_known_smallest
  expect found.levels == [500, 200, 1200, 1150, 1400]
}

test "the last step may end a chain" {
  found = plan(upgrade(), in_turn, "remove")
  expect names(found.order) == ["logs", "index", "download", "install", "remove"]
  expect found.reserve == 700 and found.tightest == 3 and found.is_known_smallest
}

test "the last step may be the tightest" {
  found = plan(upgrade() + [step("restart", 2000, 0)], in_turn, "restart")
  expect names(found.order) == ["logs", "download", "install", "remove", "index", "restart"]
  expect found.reserve == 1500 and found.tightest == 5 and found.is_known_smallest
}

test "the last step may be the only one, and have any name" {
  found = plan([step("", 3, -5)], last: "")
  expect found.reserve == 5 and found.levels == [0] and found.is_known_smallest
}

test "a last step that no step is named for, or that a chain goes on after, is refused" {
  expect plan(upgrade(), in_turn, "reboot") fails :unknown_step("reboot")
  expect plan([], last: "reboot") fails :unknown_step("reboot")
  expect plan(upgrade(), in_turn, "install") fails :cannot_be_last("install", "remove")
}

test "20 steps before the last are searched" {
  found = plan(downloads(21), cleanup_waits, "idle 3")
  expect found.reserve == 20 and found.is_known_smallest and found.order[20].name == "idle 3"
}

test "after 21 steps whose chains join, it's the smallest if the last step has nothing to spare" {
  for (need, reserve, tightest, is_known) in [
    (2000, 1070, "restart", true),
    (1830, 900, "index", true),
    (1829, 900, "index", false),
    (945, 900, "index", false),
  ] {
    found = plan(downloads(21) + [step("restart", need, 0)], cleanup_waits, "restart")
    expect found.reserve == reserve and found.is_known_smallest == is_known
    expect found.tightest is some(at) and found.order[at].name == tightest
  }
}

test "chains that only join at the last step don't hide that the reserve is the smallest" {
  others = padded(upgrade(), 30)
  chains = others.map(each => List<Text>.filled(1, each.name) + ["restart"])
  steps = others + [step("restart", 0, 0)]
  expect not plan(steps, chains).is_known_smallest
  expect plan(steps, chains, "restart").is_known_smallest
  expect plan(steps, chains, "restart") == plan(steps, last: "restart")
}

test "the whole order's amounts have to fit in an Int" {
  most = Int.max_value()
  expect plan([step("z", most, 0), step("a", 0, 0)], last: "z").reserve == most
  expect plan([step("z", most, 0), step("a", 0, -1)], last: "z") fails :too_large
  expect plan([step("z", 0, 1), step("a", 0, most)], last: "z") fails :too_large
}

test "only orders that end with the last step count toward whether it fits" {
  found = assess(upgrade(), in_turn, 899, last: "logs")
  expect found.plan == plan(upgrade(), in_turn, "logs") and found.floor == 900
  expect found.verdict == :cannot_fit(1)
}

test "the levels from the space include the last step's" {
  found = assess(upgrade(), in_turn, 750, last: "remove")
  expect found.plan == plan(upgrade(), in_turn, "remove") and found.floor == 700
  expect found.verdict == :fits(50, [1000, 950, 550, 250, 1250])
}

test "the last step may set the floor" {
  steps = upgrade() + [step("restart", 2000, 0)]
  found = assess(steps, in_turn, 1499, last: "restart")
  expect found.plan == plan(steps, in_turn, "restart") and found.floor == 1500
  expect found.verdict == :cannot_fit(1)
}

test "the last step follows the steps that are left" {
  found = assess(upgrade(), in_turn, 0, ["download"], "logs")
  expect names(found.plan.order) == ["install", "remove", "index", "logs"]
  expect found.plan.reserve == 500
}

test "the last step can only be done once all the others are" {
  expect assess(upgrade(), in_turn, 0, ["logs"], "logs") fails :done_too_soon("logs", "download")
  found = assess(upgrade(), in_turn, 0, names(upgrade()), "logs")
  expect found.verdict == :fits(0, []) and found.plan.order.is_empty()
}

test "an unknown name has one message, wherever it was given" {
  message = `no step is named "reboot"`
  expect plan(upgrade(), in_turn, "reboot") fails problem and "{problem}" == message
  expect assess(upgrade(), in_turn, 0, last: "reboot") fails problem and "{problem}" == message
  expect plan(upgrade(), [["logs", "reboot"]]) fails problem and "{problem}" == message
  expect assess(upgrade(), in_turn, 0, ["reboot"]) fails problem and "{problem}" == message
}

test "21 steps before the last are searched by `assess`, and the last raises their floor" {
  steps = downloads(21) + [step("restart", 945, 0)]
  found = assess(steps, cleanup_waits, 14, last: "restart")
  expect found.plan.reserve == 20 and found.floor == 15 and not found.plan.is_known_smallest
  expect found.verdict == :cannot_fit(6)
  expect assess(steps, cleanup_waits, 15, last: "restart").verdict == :not_known(5)
  expect assess(steps, cleanup_waits, 20, last: "restart").verdict is :fits(0, _)
}

test "the others keep the order that `assess` found, even if the last step needs more" {
  found = assess(downloads(21) + [step("restart", 2000, 0)], cleanup_waits, 0, last: "restart")
  expect found.plan.order[..21] == assess(downloads(21), cleanup_waits, 0).plan.order
  expect found.plan.reserve == 1070 and found.floor == 1070 and found.plan.is_known_smallest
}

test "a search doesn't get a plan refused, if the last step makes one of its levels too large" {
  most = Int.max_value()
  steps = downloads(4)[..3] + [step("cleanup", 0, most - 850)]
  others = padded(steps, each(4, 21))
  expect assess(others, cleanup_waits, 0).plan.reserve == 20

  // The restart needs a reserve of `least`. The order that needs 20 can start with at most 870.
  for (least, reserve, top) in [(870, 870, most), (871, 900, most - 20), (900, 900, most - 20)] {
    given = others + [step("restart", most - 920 + least, 0)]
    found = assess(given, cleanup_waits, 0, last: "restart")
    expect found.plan.reserve == reserve and found.plan.levels.max() == top
    expect found.floor == least and found.plan.is_known_smallest == (reserve == least)
    if others.size == 4 { expect plan(given, cleanup_waits, "restart") == found.plan }
  }
}
