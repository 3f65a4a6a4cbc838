fn named(names: [Text]) -> List<Step> { names.map(name => Step { name, need: 0, change: 0 }) }

test "done steps are cut from the steps and from every chain, and may be given twice" {
  chains: List<List<Text>> = [["a", "b", "c"], ["a"], [], ["b", "d", "c"]]
  expect left_after(named(["d", "c", "b", "a"]), chains, ["b", "a", "b"])
    == Left { steps: named(["d", "c"]), chains: [["d", "c"]] }
}

test "a done step is refused with the step just before it, in whichever chain that is" {
  steps = named(["a", "b", "c", "d"])
  expect left_after(steps, [["a", "b", "c", "d"]], ["a", "d"]) fails :done_too_soon("d", "c")
  expect left_after(steps, [["a", "c"], ["b", "c"]], ["a", "c"]) fails :done_too_soon("c", "b")
}

test "names and cycles are refused even among done steps" {
  expect left_after(named(["a", "a"]), [], ["a"]) fails :duplicate_name("a")
  expect left_after(named(["a"]), [["x", "a"]], ["x", "a"]) fails :unknown_step("x")
  expect left_after(named(["a"]), [], ["a", "y", "x"]) fails :unknown_step("y")
  expect left_after(named(["a", "b"]), [["a", "b", "a"]], ["a", "b"]) fails :cycle(["a", "b"])
}

test "a bad name is reported before a cycle, and a cycle before a step that's done too soon" {
  steps = named(["a", "b"])
  expect left_after(steps, [["a", "b", "a"]], ["b", "x"]) fails :unknown_step("x")
  expect left_after(steps, [["a", "b", "a"]], ["b"]) fails :cycle(_)
}
