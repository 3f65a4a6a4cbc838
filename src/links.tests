import ./samples { named }

test "neighbors in a chain are linked both ways" {
  links = Links.of(named(["a", "b", "c", "d"]), [["c", "a", "b"], ["d", "b"], ["a"], []])
  expect links.before == [[2], [0, 3], [], []]
  expect links.after == [[1], [], [0], [1]]
}

test "two steps can't have one name" {
  expect Links.of(named(["a", "b", "a"]), []) fails :duplicate_name("a")
}

test "a name that isn't a step's is refused, even in a chain of one" {
  expect Links.of(named(["a"]), [["a", "b"]]) fails :unknown_step("b")
  expect Links.of(named(["a"]), [["A"]]) fails :unknown_step("A")
}

test "a step's first link is from the first chain that has a step before it" {
  links = Links.of(named(["a", "b", "c", "d"]), [["c", "d"], ["b", "c"], ["a", "c"], ["a", "d"]])
  expect links.first_only().before == [[], [], [1], [2]]
  expect links.first_only().after == [[], [2], [3], []]
}
