// The order that the steps are given in, which `plan` takes if it's better than its own.

import headroom { measure, plan }
import ./draws { for_random_steps }
import ./model { expect_valid, first_short, names, padded, smallest_reserve, step }

test "however chains join, an order that's given and keeps them never needs less than the plan" {
  for_random_steps((steps, _, edit rng) => {
    chains = List.filled_by(4, _ => names(steps).filter(_ => rng.below(3) == 0))

    // With 21 steps there's no search.
    for given in [steps, padded(steps, 21)] {
      found = plan(given, chains)
      expect_valid(found, given, chains)
      expect first_short(given, found.reserve - 1) is not none
      if found.is_known_smallest { expect found.reserve == smallest_reserve(steps, chains) }
    }
  })
}

test "two downloads before one cleanup need no more than they do as given" {
  steps = [
    step("get app", 10, -10),
    step("get data", 10, -10),
    step("remove old", 0, 1000),
    step("index", 900, -50),
  ]

  given = padded(steps, each(4, 21))
  found = plan(given, [["get app", "remove old"], ["get data", "remove old"]])
  expect found.reserve == 20 and found.order == given
}

test "an order that's given and needs less isn't used if it has a level too large for an Int" {
  most = Int.max_value()
  steps = [
    step("a", 10, -10),
    step("b", 10, -10),
    step("check", 300, 0),
    step("free", 0, most),
    step("fill", 901, -900),
  ]

  chains: List<List<Text>> = [["a", "free"], ["b", "free"]]
  given = padded(steps, each(5, 21))
  expect measure(given) fails :too_large
  expect_valid(plan(given, chains), given, chains)
}

test "an order that's given is used in place of one whose reserve is too large for an Int" {
  most = Int.max_value()
  steps = [step("a", 10, -10), step("b", 10, -10), step("free", 0, most), step("fill", most, -1)]
  expect plan(padded(steps, each(4, 21)), [["a", "free"], ["b", "free"]]).reserve == 20
}
