// Looks for a better order of too many steps to try them all. Each round shakes the best order so
// far, sweeps it in both directions of time, and keeps the result unless it needs more.

import random
import ./block { Rank }
import ./links { Links }
import ./schedule { is_complete }
import ./stock { Step }
import ./sweep { Budget, View, are_below }

// With many more steps than this, the budget would run out in the first round.
pub const max_steps = 10_000

const max_rounds = 1000

// This takes a few tenths of a second.
const max_work = 100_000_000

// Returns the steps' numbers in an order that keeps the links, as `start` has to. It stops early if
// it gets down to the floor.
internal fn better_order(steps: [Step], links: Links, start: [Size], floor: Int) -> List<Size> {
  proved require 0 < steps.size == links.before.size, is_complete(start, links)
  claim is_complete(result, links)
  claim never panics
  claim terminates

  forward = View.forward(steps, links)
  backward = View.backward(steps, links)
  var best = copy start, least = forward.demand_of(start)
  var budget = Budget { left: max_work }, rng = random.new(1)
  for round in 0..max_rounds {
    if least <= floor or budget.is_spent() { break }

    // Sweeps alone often find the best order, so each direction has a turn with no shaking.
    pulls = if round < 2 { 0 } else { 1 + rng.below(4) }
    order = if round % 2 == 0 {
      there_and_back(shaken(best, pulls, forward, edit rng), forward, backward, edit budget)
    } else {
      shook = shaken(best.reversed(), pulls, backward, edit rng)
      there_and_back(shook, backward, forward, edit budget).reversed()
    }

    // A tie is taken too, since it may lead on to something better.
    demand = forward.demand_of(order)
    if demand <= least { (best, least) = (order, demand) }
  }

  found = scheduled_like(best, links)
  proof schedule.reaches_as_far(found, start, start.size, links)
  found
}

fn there_and_back(order: [Size], there: View, back: View, edit budget: Budget) -> List<Size> {
  proved require are_below(order, there.blocks.size), back.blocks.size == there.blocks.size
  claim result.size == order.size and are_below(result, there.blocks.size)

  swept = there.sweep(order, edit budget)
  back.sweep(swept.reversed(), edit budget).reversed()
}

// Pulls some steps to earlier places, all at random.
fn shaken(take order: List<Size>, pulls: Int, view: View, edit rng: random.Rng) -> List<Size> {
  proved require order.size > 0, are_below(order, view.blocks.size)
  claim result.size == (old order).size and are_below(result, view.blocks.size)

  for _ in 0..pulls {
    from = rng.below(order.size)
    pull_last(edit order[rng.below(from + 1)..from + 1], view)
  }

  order
}

// Moves the last of these steps to the front, behind only those that it has to wait for.
fn pull_last(edit stretch: [Size], view: View) {
  proved require stretch.size > 0, are_below(stretch, view.blocks.size)
  claim is_permutation(stretch, old stretch)
  claim never panics

  var is_pulled = List.filled(view.blocks.size, false)
  is_pulled[stretch[stretch.size - 1]] = true
  for step in reverse stretch {
    if not is_pulled[step] { continue }
    for earlier in view.waits_for[step] { is_pulled[earlier] = true }
  }

  // `sort_by` would do, but its claims are only assumed, and those of `assess` would rest on them.
  var moved = List<Size>()
  moved.reserve(stretch.size)
  for step in stretch {
    if is_pulled[step] { moved.push(step) }
  }

  for step in stretch {
    if not is_pulled[step] { moved.push(step) }
  }

  prove moved
    == stretch.filter(step => is_pulled[step]) + stretch.filter(step => not is_pulled[step])
  prove is_permutation(moved, stretch)
  stretch.copy_from(moved)
}

// An order that keeps the links comes back as it is. The schedule keeps them whatever it's given,
// so no mistake in the search could break a chain or lose a step.
fn scheduled_like(order: [Size], links: Links) -> List<Size> {
  proved require are_below(order, links.before.size)

  var ranks = List.filled(links.before.size, Rank { drains: false, key: 0 })
  for at, step in order { ranks[step].key = at }
  schedule.best_first(links, ranks)
}
