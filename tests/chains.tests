import headroom { Problem, plan }
import ./model { expect_valid, names, step }

test "a chain holds back a helpful step" {
  found = plan([step("tidy", 0, 30), step("download", 30, -30)], [["download", "tidy"]])
  expect names(found.order) == ["download", "tidy"] and found.reserve == 30
}

test "other steps may run inside a chain" {
  found = plan([step("a", 1, 4), step("b", 20, 0), step("free", 5, 15)], [["a", "b"]])
  expect names(found.order) == ["a", "free", "b"] and found.reserve == 1
}

test "chains may be empty, have one step, be repeated or share steps" {
  steps = [step("a", 1, 1), step("b", 2, 1), step("c", 3, 1)]
  chains: List<List<Text>> = [[], ["a"], ["b", "a"], ["b", "a"], ["c", "b"]]
  expect_valid(plan(steps, chains), steps, chains)
}

test "repeated and unknown names are refused" {
  expect plan([step("a", 1, 1), step("a", 1, 1)]) fails :duplicate_name("a")
  expect plan([], [["a"]]) fails :unknown_step("a")
}

test "the name at fault is picked out from among good ones" {
  steps = ["a", "b", "c"].map(name => step(name, 1, 1))
  expect plan(steps + [step("b", 2, 2), step("d", 1, 1)]) fails :duplicate_name("b")
  expect plan(steps, [["a", "b"], ["b", "x", "c"], ["c"]]) fails :unknown_step("x")
}

test "names that only look alike are different steps" {
  steps = [step("caf\u{e9}", 5, -5), step("cafe\u{301}", 0, 9)]
  free = plan(steps)
  expect free.order == steps.reversed() and free.reserve == 0 and free.levels == [9, 4]
  chained = plan(steps, [names(steps)])
  expect chained.reserve == 5 and chained.levels == [0, 9]
}

test "problems are worded for people" {
  expect "{Problem.duplicate_name("a")}" == `two steps are named "a"`
  expect "{Problem.unknown_step("a")}" == `no step is named "a"`
  expect "{Problem.cycle(["a", "b"])}" == "the chains form a cycle: a -> b -> a"
  expect "{Problem.done_too_soon("b", "a")}" == `"b" is done, but waits for "a", which isn't`
  expect "{Problem.cannot_be_last("a", "b")}" == `"a" is to run last, but a chain has "b" after it`
  expect "{Problem.too_large}" == "the reserve or a level is too large for an Int"
}
