import ./samples { linked }

// Schedules helpful steps that have these keys, and are named by their numbers.
fn scheduled(keys: [Int], chains: [List<Text>]) -> List<Size> {
  best_first(linked(keys.size, chains), keys.map(key => Rank { drains: false, key }))
}

test "free steps go by rank, and then by number" {
  expect scheduled([5, 1, 5, 0], []) == [3, 1, 0, 2]
}

test "a step that's held back runs as soon as it's free and the best" {
  expect scheduled([0, 5, 9, 3], [["1", "0"]]) == [3, 1, 0, 2]
}

test "a step waits for all the chains that it's in, and runs once" {
  expect scheduled([0, 5, 9], [["1", "0"], ["2", "0"], ["2", "0"]]) == [1, 2, 0]
}

test "steps on a cycle or behind it are left out" {
  expect scheduled([0, 1, 2, 3], [["3", "0", "1", "2"], ["1", "0"]]) == [3]
}
