// Chains that don't join, for which ranking and fusing find the smallest reserve.

import headroom { plan }
import random
import ./draws { for_random_steps, random_steps }
import ./model { expect_smallest, names, step }

test "a draining step runs early if the one after it frees more" {
  steps = [step("index", 50, 0), step("download", 10, -10), step("replace", 0, 70)]
  found = plan(steps, [["download", "replace"]])
  expect names(found.order) == ["download", "replace", "index"] and found.reserve == 10
}

test "a draining step runs early if the one after it needs a lot for a while" {
  steps = [step("cache", 30, -20), step("prepare", 1, -1), step("convert", 100, -1)]
  found = plan(steps, [["prepare", "convert"]])
  expect names(found.order) == ["prepare", "convert", "cache"] and found.reserve == 101
}

test "a chain that adds up to more than an Int is refused without overflow" {
  steps = ["a", "b", "c"].map(name => step(name, Int.max_value(), Int.min_value()))
  expect plan(steps, [["a", "b", "c"]]) fails :too_large
}

test "with separate chains, no order needs less" {
  for_random_steps((steps, shuffled, edit rng) => {
    var chains = List<List<Text>>.filled(1 + rng.below(4), [])
    for name in shuffled { chains[rng.below(chains.size)].push(name) }
    expect_smallest(plan(steps, chains), steps, chains)
  })
}

test "with chains that branch but never join, no order needs less" {
  for_random_steps((steps, shuffled, edit rng) => {
    var chains = List<List<Text>>()
    for at in 1..shuffled.size {
      if rng.below(4) > 0 { chains.push([shuffled[rng.below(at)], shuffled[at]]) }
    }

    expect_smallest(plan(steps, chains), steps, chains)

    // A chain that the others already imply isn't a join.
    implied = chains.flat_map(
      first => chains
        .filter(second => second[0] == first[1])
        .map(second => first[..1] + second[1..])
    )
    expect_smallest(plan(steps, implied + chains), steps, implied + chains)
  })
}

test "with long chains, separate or branching, no order needs less" {
  var rng = random.new(2)
  for round in 0..300 {
    steps = random_steps(20 + rng.below(41), round, edit rng)
    var shuffled = names(steps)
    rng.shuffle(edit shuffled)
    var chains = List<List<Text>>.filled(2 + rng.below(2), [])
    for name in shuffled { chains[rng.below(chains.size)].push(name) }
    for at in 1..chains.size {
      if rng.below(2) == 0 and rng.choice(chains[at - 1]) is some(fork) {
        chains[at].insert(0, fork)
      }
    }

    expect_smallest(plan(steps, chains), steps, chains)
  }
}
