// How well `assess` orders more than 20 steps whose chains join.

import headroom { Step, assess, plan }
import random
import ./draws { random_steps }
import ./model { expect_valid, names, padded, smallest_reserve, step, without }
import ./samples { cleanup_waits, downloads }

test "two downloads and their cleanup go before an index, among 21 steps" {
  expect plan(downloads(21), cleanup_waits).reserve == 900
  expect assess(downloads(21), cleanup_waits, 20).verdict is :fits(0, _)

  found = assess(downloads(21), cleanup_waits, 9)
  expect found.plan.reserve == 20 and found.floor == 10 and found.verdict == :cannot_fit(11)
}

test "with 20 steps left, the floor is the smallest reserve" {
  found = assess(downloads(21), cleanup_waits, 19, ["idle 0"])
  expect found.verdict == :cannot_fit(1) and found.floor == 20
}

test "any number of downloads and their cleanup go before an index, however they're listed" {
  count = each(2, 30, 900)
  var rng = random.new(count)
  fetches = List.filled_by(count, at => step("download {at}", 1 + at, -1 - at))
  total = fetches.sum(fetch => fetch.need)
  var steps =
    padded(fetches + [step("index", 50 * total, -5), step("cleanup", 0, 60 * total)], 1000)
  rng.shuffle(edit steps)
  expect assess(steps, fetches.map(fetch => [fetch.name, "cleanup"]), 0).plan.reserve == total
}

data Upgrade { steps: List<Step>, chains: List<List<Text>> }

// Each package has the size of its archive, and how much removing its old version frees.
fn upgrade_of(packages: [(Size, Int)]) -> Upgrade {
  var steps = List<Step>(), chains = List<List<Text>>()
  for at, (size, freed) in packages {
    p = at + 1
    steps.push(step("download {p}", size, -size))
    steps.push(step("install {p}", 2 * size + 100, -2 * size))
    steps.push(step("drop archive {p}", 0, size))
    steps.push(step("remove old {p}", 0, freed))
    chains.push(["download {p}", "install {p}", "drop archive {p}"])
    chains.push(["install {p}", "remove old {p}"])
  }

  for p in 2..=packages.size { chains.push(["install {p / 2}", "install {p}"]) }
  Upgrade { steps, chains }
}

fn usual_upgrade(count: Size) -> Upgrade {
  upgrade_of(List.filled_by(count, at => {
    size = 100 + 137 * (at + 1) % 500
    (size, 2 * size - 180 + 211 * (at + 1) % 300)
  }))
}

// A download gives nothing back, so it may as well run just before its install. Then it can wait in
// the install's place, and nothing joins, so `plan` finds the smallest reserve.
fn Upgrade.least_reserve(self, done: [Text] = []) -> Int {
  count = @steps.size / 4
  var chains = copy @chains[..2 * count]
  for p in 2..=count { chains.push(["install {p / 2}", "download {p}"]) }
  best = plan(@steps.filter(each => not done.has(each.name)), without(done, chains))
  expect best.is_known_smallest
  best.reserve
}

test "an upgrade of 30 packages fits in far less than `plan` asks for" {
  Upgrade { steps, chains } = usual_upgrade(30)
  expect plan(steps, chains).reserve == 2493
  found = assess(steps, chains, 2050)
  expect_valid(found.plan, steps, chains)
  expect found.verdict is :fits(_, _) and found.floor >= 1339
  expect found.plan.reserve == 1756 and usual_upgrade(30).least_reserve() == 1756
  expect assess(steps, chains, 1338).verdict == :cannot_fit(418)
  expect assess(steps, chains, 1917).verdict is :fits(161, _)
}

test "so does an upgrade of 100 packages" {
  Upgrade { steps, chains } = usual_upgrade(100)
  expect plan(steps, chains).reserve == 4755
  found = assess(steps, chains, 4250)
  expect_valid(found.plan, steps, chains)
  expect found.verdict is :fits(_, _) and found.floor == 3318
  expect found.plan.reserve == 3318 and found.plan.is_known_smallest
}

test "any such upgrade gets the smallest reserve, however it's listed and wherever it stopped" {
  var rng = random.new(1)
  for _ in 0..40 {
    count = 10 + rng.below(90)
    (scale, loss) = (1 + rng.below(2000), rng.below(300))
    upgrade = upgrade_of(List.filled_by(count, _ => {
      size = 1 + rng.below(scale)
      (size, max(2 * size - loss + rng.below(300), 0))
    }))

    done = names(upgrade.steps[..4 * rng.below(4)])
    var steps = copy upgrade.steps, chains = copy upgrade.chains
    rng.shuffle(edit steps)
    rng.shuffle(edit chains)
    expect assess(steps, chains, 0, done).plan.reserve == upgrade.least_reserve(done)
  }
}

test "a few steps in tangled chains get the smallest reserve, among enough idle ones to pass 20" {
  var rng = random.new(2)
  for round in 0..200 {
    steps = random_steps(9 + round % 6, round, edit rng)
    var shuffled = names(steps)
    rng.shuffle(edit shuffled)
    chains = List.filled_by(10, _ => shuffled.filter(_ => rng.below(5) == 0))
    expect assess(padded(steps, 21), chains, 0).plan.reserve == smallest_reserve(steps, chains)
  }
}

test "a better order isn't used if it has a level too large for an Int" {
  steps = [
    step("index", 901, -900),
    step("check", 300, 0),
    step("a", 10, -10),
    step("b", 10, -10),
    step("cleanup", 0, Int.max_value()),
  ]

  given = padded(steps, each(5, 21))
  chains = cleanup_waits + [["check", "a"]]
  found = assess(given, chains, 300)
  expect found.plan == plan(given, chains) and found.verdict == :not_known(620)
}

test "10,000 steps are searched, and 10,001 aren't" {
  searched = assess(downloads(10_000), cleanup_waits, 20)
  expect searched.plan.reserve == 20 and searched.floor == 10 and searched.verdict is :fits(0, _)

  found = assess(downloads(10_001), cleanup_waits, 20)
  expect found.plan.reserve == 900 and found.floor == 10 and found.verdict == :not_known(880)
}

test "a step that's done or last doesn't count toward the 10,000" {
  steps = downloads(10_001)
  for found in [
    assess(steps, cleanup_waits, 20, ["idle 0"]),
    assess(steps, cleanup_waits, 20, last: "idle 0"),
  ] {
    expect found.plan.reserve == 20 and found.floor == 10 and found.verdict is :fits(0, _)
  }
}
