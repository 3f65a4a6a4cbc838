fn floor_for(steps: [Step], chains: [List<Text>]) -> i128 { of(steps, Links.of(steps, chains)) }

test "a step that waits for two is counted as waiting for the one in the first chain" {
  steps = [
    Step { name: "index", need: 900, change: -50 },
    Step { name: "a", need: 10, change: -10 },
    Step { name: "b", need: 30, change: -30 },
    Step { name: "cleanup", need: 0, change: 1000 },
  ]

  expect floor_for(steps, [["a", "cleanup"], ["b", "cleanup"]]) == 10
  expect floor_for(steps, [["b", "cleanup"], ["a", "cleanup"]]) == 30
}

test "there's a floor even if the order behind it has a level too large for an Int" {
  most = Int.max_value()
  steps = ["a", "b", "c"].map(name => Step { name, need: 7, change: most })
  expect floor_for(steps, [["a", "c"], ["b", "c"]]) == 7
}
