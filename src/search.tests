import ./samples { numbered }
import ./stock { Need }

// Orders steps that have these needs and changes, and are named by their numbers.
fn searched(amounts: [(Need, Int)], chains: [List<Text>]) -> List<Size> {
  steps = numbered(amounts)
  best_order(steps, Links.of(steps, chains))
}

test "no steps have an empty order" { expect searched([], []) == [] }

test "steps that drain the stock go first if together they release a helpful one" {
  amounts: List<(Need, Int)> = [(900, -50), (10, -10), (10, -10), (0, 1000)]
  expect searched(amounts, [["1", "3"], ["2", "3"]]) == [1, 2, 3, 0]
}

test "a link is kept whatever it costs, and may be repeated" {
  expect searched([(0, 50), (50, -50)], [["1", "0"], ["1", "0"]]) == [1, 0]
}

test "the most steps, with the largest amounts, are ordered without overflow" {
  most = Int.max_value()
  amounts = List<(Need, Int)>.filled(19, (most, -most)) + [(most, -1)]
  order = searched(amounts, [])
  expect order.sorted() == List.filled_by(20, step => step)
  expect order.last() != 19  // What it needs for a while would come on top of all the rest.
}
