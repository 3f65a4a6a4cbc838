import ./samples { named }

test "done steps are cut from the steps and from every chain, and may be given twice" {
  chains: List<List<Text>> = [["a", "b", "c"], ["a"], [], ["b", "d", "c"]]
  expect left_after(named(["d", "c", "b", "a"]), chains, ["b", "a", "b"])
    == (Left { steps: named(["d", "c"]), chains: [["d", "c"]] }, none)
}

test "a done step is refused with the step just before it, in whichever chain that is" {
  steps = named(["a", "b", "c", "d"])
  expect left_after(steps, [["a", "b", "c", "d"]], ["a", "d"]) fails :done_too_soon("d", "c")
  expect left_after(steps, [["a", "c"], ["b", "c"]], ["a", "c"]) fails :done_too_soon("c", "b")
}

test "names and cycles are refused even among done steps" {
  expect left_after(named(["a", "a"]), [], ["a"]) fails :duplicate_name("a")
  expect left_after(named(["a"]), [["x", "a"]], ["x", "a"]) fails :unknown_step("x")
  expect left_after(named(["a"]), [], ["a", "y", "x"]) fails :unknown_step("y")
  expect left_after(named(["a", "b"]), [["a", "b", "a"]], ["a", "b"]) fails :cycle(["a", "b"])
}

test "a bad name is reported before a cycle, and a cycle before a step that's done too soon" {
  steps = named(["a", "b"])
  expect left_after(steps, [["a", "b", "a"]], ["b", "x"]) fails :unknown_step("x")
  expect left_after(steps, [["a", "b", "a"]], ["b"]) fails :cycle(_)
}

test "the last step is taken out of the steps, and off the end of each chain" {
  chains: List<List<Text>> = [["a", "b", "d", "c"], ["c"], ["b", "c"], ["b", "d"]]
  expect left_after(named(["d", "c", "b", "a"]), chains, ["a"], "c")
    == (Left { steps: named(["d", "b"]), chains: [["b", "d"], ["b"], ["b", "d"]] }, named(["c"])[0])
}

test "`split` sets the last step aside, and reports a bad name, a cycle and a follower in turn" {
  steps = named(["a", "b", "c"])
  expect split(steps, [["a", "b", "c"], ["c"]], "c")
    == (Left { steps: steps[..2], chains: [["a", "b"]] }, steps[2])
  expect split(steps, [["a", "b", "a"]], "x") fails :unknown_step("x")
  expect split(steps, [["a", "b", "a"]], "a") fails :cycle(["a", "b"])
  expect split(steps, [["a", "b"]], "a") fails :cannot_be_last("a", "b")
}

test "a last step that's done waits for the first step in the list that isn't" {
  steps = named(["a", "b", "c", "d"])
  expect left_after(steps, [["c", "d"]], ["d", "a"], "d") fails :done_too_soon("d", "b")
  expect left_after(steps, [], ["d", "c", "b", "a"], "d") == (Left { steps: [], chains: [] }, none)
}

test "a chain that goes on after the last step is refused, even among done steps" {
  steps = named(["a", "b", "c"])
  expect left_after(steps, [["a", "b"], ["b", "c"]], [], "b") fails :cannot_be_last("b", "c")
  expect left_after(steps, [["a", "b", "c"]], ["a", "b", "c"], "a") fails :cannot_be_last("a", "b")
}

test "with a last step, a chain that goes on after it is the last fault to be reported" {
  steps = named(["a", "b"])
  expect left_after(steps + named(["a"]), [["a", "b"]], [], "a") fails :duplicate_name("a")
  expect left_after(steps, [["a", "b", "a"]], [], "x") fails :unknown_step("x")
  expect left_after(steps, [["a", "b", "a"]], ["a"], "a") fails :cycle(["a", "b"])
  expect left_after(steps, [["a", "b"]], ["a"], "a") fails :done_too_soon("a", "b")
  expect left_after(steps, [["a", "b"]], ["b"], "a") fails :done_too_soon("b", "a")
}
