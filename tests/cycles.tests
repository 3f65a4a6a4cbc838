// Chains that no order can keep.

import headroom { plan }
import ./draws { for_random_steps }
import ./model { expect_valid, smallest_reserve, step }

test "chains that contradict each other are refused, with the steps at fault" {
  steps = ["a", "b", "c", "d"].map(name => step(name, 1, 1))
  expect plan(steps, [["a", "b", "c", "d"], ["d", "b"]]) fails :cycle(["b", "c", "d"])
  expect plan(steps, [["a", "b", "a"]]) fails :cycle(["a", "b"])
  expect plan(steps, [["c", "c"]]) fails :cycle(["c"])
}

test "a cycle leaves out the steps that only lead to it or wait for it" {
  steps = ["last", "next", "a", "b", "first"].map(name => step(name, 1, 1))
  chains: List<List<Text>> = [["first", "a", "next", "last"], ["a", "b", "a"]]
  expect plan(steps, chains) fails :cycle(["a", "b"])
}

test "any chains give a plan if there's an order, and otherwise a real cycle" {
  for_random_steps((steps, shuffled, edit rng) => {
    chains =
      List.filled_by(4, _ => List.filled_by(rng.below(4), _ => shuffled[rng.below(steps.size)]))
    found = plan(steps, chains) catch :cycle(cycle) {
      expect smallest_reserve(steps, chains) is none and not cycle.is_empty()
      for at, name in cycle {
        expect chains.any(chain => has_neighbors(chain, name, cycle[(at + 1) % cycle.size]))
      }

      return
    }

    expect_valid(found, steps, chains)
  })
}

fn has_neighbors(chain: [Text], earlier: Str, later: Str) -> Bool {
  any at in 1..chain.size { chain[at - 1] == earlier and chain[at] == later }
}
