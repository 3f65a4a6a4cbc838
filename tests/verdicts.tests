// Compares `assess` with the model and with `plan`, on random inputs.

import headroom { Step, assess, plan }
import ./draws { for_random_steps }
import ./model {
  expect_right_verdict, expect_valid, first_links, has_join, is_done_too_soon, names, padded,
  smallest_reserve, without,
}

// Checks all that's said about these steps, and as many idle ones as it takes to have `count`.
fn expect_sound(steps: [Step], count: Size, chains: [List<Text>], done: [Text]) {
  given = padded(steps, count)
  left = given.filter(each => not done.has(each.name))
  rests = without(done, chains)
  busy = left.filter(each => steps.has(each))
  smallest = smallest_reserve(busy, rests) else panic("the chains have no cycle")
  loosest = smallest_reserve(busy, first_links(rests)) else panic("the chains have no cycle")

  found = assess(given, chains, 0, done)
  reserve = found.plan.reserve
  expect_valid(found.plan, left, rests)
  expect loosest <= found.floor <= smallest
  if not has_join(rests) { expect found.floor == smallest and reserve == smallest }
  expect found.plan.is_known_smallest == (found.floor == reserve)

  planned = plan(left, rests)
  expect found.plan.order == planned.order or reserve < planned.reserve
  if planned.is_known_smallest { expect found.plan == planned }

  for space in [max(found.floor - 1, 0), found.floor, reserve, reserve + 3] {
    again = assess(given, chains, space, done)
    expect again.plan == found.plan and again.floor == found.floor
    expect_right_verdict(again, space)
  }
}

test "the plan, the floor and the verdict are right, wherever an upgrade stopped" {
  set_time_limit(120s)
  for_random_steps((steps, shuffled, edit rng) => {
    chains = List.filled_by(4, _ => shuffled.filter(_ => rng.below(2) == 0))
    done = shuffled.first_items(rng.below(4))
    expect_sound(steps, steps.size, chains, done)
    expect_sound(steps, 24, chains, done)
  })
}

test "a done step is refused exactly when one just before it isn't done" {
  for_random_steps((steps, shuffled, edit rng) => {
    chains = List.filled_by(2, _ => shuffled.filter(_ => rng.below(2) == 0))
    done = shuffled.filter(_ => rng.below(2) == 0)
    _ = assess(steps, chains, 0, done) catch :done_too_soon(name, waits_for) {
      expect is_done_too_soon(name, waits_for, chains, done)
      return
    }

    expect not done.any(name => shuffled.any(other => is_done_too_soon(name, other, chains, done)))
  })
}

test "a cycle is refused just as by `plan`, whichever steps are done" {
  for_random_steps((steps, shuffled, edit rng) => {
    chains =
      List.filled_by(4, _ => List.filled_by(rng.below(4), _ => shuffled[rng.below(steps.size)]))
    _ = plan(steps, chains) catch :cycle(cycle) {
      done = names(steps).filter(_ => rng.below(2) == 0)
      expect assess(steps, chains, 0, done) fails :cycle(same) and same == cycle
      return
    }
  })
}
