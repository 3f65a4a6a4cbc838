import headroom { Step, measure, plan }
import random
import ./draws { for_random_steps, random_steps }
import ./model { expect_valid, first_short, names, padded, smallest_reserve, step }

test "a draining step runs early if the one after it frees more" {
  steps = [step("index", 50, 0), step("download", 10, -10), step("replace", 0, 70)]
  found = plan(steps, [["download", "replace"]])
  expect names(found.order) == ["download", "replace", "index"] and found.reserve == 10
}

test "a draining step runs early if the one after it needs a lot for a while" {
  steps = [step("cache", 30, -20), step("prepare", 1, -1), step("convert", 100, -1)]
  found = plan(steps, [["prepare", "convert"]])
  expect names(found.order) == ["prepare", "convert", "cache"] and found.reserve == 101
}

test "a chain that adds up to more than an Int is refused without overflow" {
  steps = ["a", "b", "c"].map(name => step(name, Int.max_value(), Int.min_value()))
  expect plan(steps, [["a", "b", "c"]]) fails :too_large
}

fn expect_smallest(steps: [Step], chains: [List<Text>]) {
  found = plan(steps, chains)
  expect_valid(found, steps, chains)
  expect found.reserve == smallest_reserve(steps, chains) and found.is_known_smallest
}

test "with separate chains, no order needs less" {
  for_random_steps((steps, shuffled, edit rng) => {
    var chains = List<List<Text>>.filled(1 + rng.below(4), [])
    for name in shuffled { chains[rng.below(chains.size)].push(name) }
    expect_smallest(steps, chains)
  })
}

test "with chains that branch but never join, no order needs less" {
  for_random_steps((steps, shuffled, edit rng) => {
    var chains = List<List<Text>>()
    for at in 1..shuffled.size {
      if rng.below(4) > 0 { chains.push([shuffled[rng.below(at)], shuffled[at]]) }
    }

    expect_smallest(steps, chains)

    // A chain that the others already imply isn't a join.
    implied = chains.flat_map(
      first => chains
        .filter(second => second[0] == first[1])
        .map(second => first[..1] + second[1..])
    )
    expect_smallest(steps, implied + chains)
  })
}

test "with long chains, separate or branching, no order needs less" {
  var rng = random.new(2)
  for round in 0..300 {
    steps = random_steps(20 + rng.below(41), round, edit rng)
    var shuffled = names(steps)
    rng.shuffle(edit shuffled)
    var chains = List<List<Text>>.filled(2 + rng.below(2), [])
    for name in shuffled { chains[rng.below(chains.size)].push(name) }
    for at in 1..chains.size {
      if rng.below(2) == 0 and rng.choice(chains[at - 1]) is some(fork) {
        chains[at].insert(0, fork)
      }
    }

    expect_smallest(steps, chains)
  }
}

test "chains that join are all kept, and no order needs less" {
  for_random_steps((steps, shuffled, edit rng) => {
    expect_smallest(steps, List.filled_by(3, _ => shuffled.filter(_ => rng.below(2) == 0)))
  })
}

test "with up to 20 steps in chains that join, no order needs less" {
  var rng = random.new(3)
  for round in 0..48 {
    steps = random_steps(9 + round / 4, round, edit rng)
    var shuffled = names(steps)
    rng.shuffle(edit shuffled)
    expect_smallest(steps, List.filled_by(8, _ => shuffled.filter(_ => rng.below(5) == 0)))
  }
}

test "however chains join, an order that's given and keeps them never needs less than the plan" {
  for_random_steps((steps, _, edit rng) => {
    chains = List.filled_by(4, _ => names(steps).filter(_ => rng.below(3) == 0))

    // With 21 steps there's no search.
    for given in [steps, padded(steps, 21)] {
      found = plan(given, chains)
      expect_valid(found, given, chains)
      expect first_short(given, found.reserve - 1) is not none
      if found.is_known_smallest { expect found.reserve == smallest_reserve(steps, chains) }
    }
  })
}

test "two downloads before one cleanup need no more than they do as given" {
  steps = [
    step("get app", 10, -10),
    step("get data", 10, -10),
    step("remove old", 0, 1000),
    step("index", 900, -50),
  ]

  given = padded(steps, each(4, 21))
  found = plan(given, [["get app", "remove old"], ["get data", "remove old"]])
  expect found.reserve == 20 and found.order == given
}

test "an order that's given and needs less isn't used if it has a level too large for an Int" {
  most = Int.max_value()
  steps = [
    step("a", 10, -10),
    step("b", 10, -10),
    step("check", 300, 0),
    step("free", 0, most),
    step("fill", 901, -900),
  ]

  chains: List<List<Text>> = [["a", "free"], ["b", "free"]]
  given = padded(steps, each(5, 21))
  expect measure(given) fails :too_large
  expect_valid(plan(given, chains), given, chains)
}

test "an order that's given is used in place of one whose reserve is too large for an Int" {
  most = Int.max_value()
  steps = [step("a", 10, -10), step("b", 10, -10), step("free", 0, most), step("fill", most, -1)]
  expect plan(padded(steps, each(4, 21)), [["a", "free"], ["b", "free"]]).reserve == 20
}

test "any chains give a plan if there's an order, and otherwise a real cycle" {
  for_random_steps((steps, shuffled, edit rng) => {
    chains =
      List.filled_by(4, _ => List.filled_by(rng.below(4), _ => shuffled[rng.below(steps.size)]))
    found = plan(steps, chains) catch :cycle(cycle) {
      expect smallest_reserve(steps, chains) is none and not cycle.is_empty()
      for at, name in cycle {
        expect chains.any(chain => has_neighbors(chain, name, cycle[(at + 1) % cycle.size]))
      }

      return
    }

    expect_valid(found, steps, chains)
  })
}

fn has_neighbors(chain: [Text], earlier: Str, later: Str) -> Bool {
  any at in 1..chain.size { chain[at - 1] == earlier and chain[at] == later }
}
