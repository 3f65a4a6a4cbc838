// Asks again partway through an upgrade, with the rest listed in the last order that was given.

import headroom { Space, Step, assess }
import random
import ./draws { random_steps }
import ./model { names, step }

// Twelve downloads, each of which three cleanups wait for.
fn ring() -> (List<Step>, List<List<Text>>) {
  var steps = List<Step>(), chains = List<List<Text>>()
  for at in 0..12 {
    size = 1 + 12 * at % 100
    steps.push(step("d{at}", size, -size))
    steps.push(step("c{at}", 0, 1 + 16 * at % 100))
    for ahead in 0..3 { chains.push(["d{(at + ahead) % 12}", "c{at}"]) }
  }

  (steps, chains)
}

// Runs `stride` steps at a time until none is left, and expects to be told that it fits each time.
fn expect_to_finish(steps: [Step], chains: [List<Text>], space: Space, last: Str?, stride: Size) {
  var done = List<Step>(), rest = copy steps, level = space
  loop {
    found = assess(done + rest, chains, level, names(done), last)
    expect found.verdict is :fits(_, _)
    if rest.is_empty() { return }

    count = min(stride, rest.size)
    done.extend(found.plan.order[..count])
    rest = copy found.plan.order[count..]
    if found.verdict is :fits(_, levels) { level = levels[count - 1] }
  }
}

test "an upgrade that fits still does after its first step, if it's listed in its plan's order" {
  (steps, chains) = ring()
  first = assess(steps, chains, 75)
  expect first.verdict is :fits(_, levels) and levels[0] == 54 and first.plan.order[0].name == "d10"
  expect assess(first.plan.order, chains, 54, ["d10"]).verdict is :fits(0, _)
  expect_to_finish(steps, chains, 75, none, 1)
}

test "listed as it was at first, it may no longer be known to fit" {
  (steps, chains) = ring()
  expect assess(steps, chains, 54, ["d10"]).verdict == :not_known(32)
}

test "asking again is refused if the new order has a level too large for an Int" {
  most = Int.max_value()
  steps = [step("a", 3, 1), step("b", 1, -2), step("c", 0, -1), step("d", 1, 2)]
  chains: List<List<Text>> = [["a", "d"], ["c", "d"]]
  first = assess(steps, chains, most - 1)
  expect first.plan.order == steps and first.verdict is :fits(_, levels) and levels[0] == most
  expect assess(steps, chains, most, ["a"]) fails :too_large

  again = assess(steps, chains, 10, ["a"])
  expect names(again.plan.order) == ["c", "d", "b"] and again.verdict == :fits(8, [9, 11, 9])
}

test "any tangle that just fits goes on fitting, with a last step or without" {
  var rng = random.new(1)
  for round in 0..40 {
    var steps = random_steps(26 + rng.below(10), round, edit rng)
    all = names(steps)
    chains = List.filled_by(16, _ => all.filter(_ => rng.below(10) == 0))
    last: Str? = if round % 3 == 0 { all[all.size - 1] } else { none }
    rng.shuffle(edit steps)
    space = assess(steps, chains, 0, last: last).plan.reserve
    expect_to_finish(steps, chains, space, last, 3 + rng.below(4))
  }
}
