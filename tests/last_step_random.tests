// Random calls that name a last step, compared with the model and with calls that leave it out.

import headroom { Plan, Step, assess, plan }
import ./draws { for_random_steps }
import ./model {
  expect_right_verdict, expect_valid, padded, smallest_reserve, with_chains_to, without,
}

// What the last step needs at the start, to run after all the others' changes.
fn reserve_for(last: Step, others: [Step]) -> Int {
  max(last.need, -last.change) - others.sum(each => each.change)
}

fn expect_ends(whole: Plan, before: Plan, last: Step) {
  expect whole.order == before.order + [last]
  expect whole.is_known_smallest
    == (before.is_known_smallest or whole.reserve == reserve_for(last, before.order))
}

// Checks all that's said about these steps, and as many idle ones as it takes to have `count`.
fn expect_sound(steps: [Step], count: Size, chains: [List<Text>], done: [Text], name: Text) {
  given = padded(steps, count)
  last = steps.first_where(each => each.name == name) else panic("the last step is one of them")
  others = given.filter(each => each != last)
  expect_ends(plan(given, chains, name), plan(others, without([name], chains)), last)

  found = assess(given, chains, 10, done, name)
  before = assess(others, without([name], chains), 10, done)
  expect_ends(found.plan, before.plan, last)
  expect_valid(found.plan, given.filter(each => not done.has(each.name)), without(done, chains))
  expect found.floor == max(before.floor, reserve_for(last, before.plan.order))

  busy = steps.filter(each => not done.has(each.name))
  smallest = smallest_reserve(busy, with_chains_to(name, busy, without(done, chains)))
    else panic("the chains have no cycle")
  expect found.floor <= smallest
  if count <= 21 { expect found.plan.is_known_smallest }
  if found.plan.is_known_smallest { expect found.plan.reserve == smallest }
  expect_right_verdict(found, 10)
}

test "the last step follows the order that the others get alone, wherever an upgrade stopped" {
  set_time_limit(120s)
  for_random_steps((steps, shuffled, edit rng) => {
    chains = List.filled_by(4, _ => shuffled.filter(_ => rng.below(2) == 0))
    done = shuffled.first_items(rng.below(min(steps.size, 4)))
    last = shuffled[steps.size - 1]
    expect_sound(steps, steps.size, chains, done, last)
    expect_sound(steps, 25, chains, done, last)
  })
}

test "a last step is refused exactly when no order that keeps the chains ends with it" {
  for_random_steps((steps, shuffled, edit rng) => {
    chains = List.filled_by(2, _ => shuffled.filter(_ => rng.below(2) == 0))
    last = shuffled[rng.below(steps.size)]
    smallest = smallest_reserve(steps, with_chains_to(last, steps, chains))
    found = plan(steps, chains, last) catch :cannot_be_last(name, next) {
      expect smallest is none and name == last
      expect chains.any(chain => chain.find(name) is some(at) and chain.get(at + 1) == next)
      return
    }

    expect found.reserve == smallest
  })
}
