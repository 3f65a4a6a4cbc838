// The proof that running the best step first needs the least reserve, once the steps are fused.
//
// Partway through any order, take the pool of all the piles of the steps that are ready. If the
// rest of that order doesn't run short, the pool can run too. And if the pool can run, the best
// step can, and so can the pool that's ready after it. Every order starts from the same pool.

import ../block { Block, Rank }
import ../fuse { are_fused }
import ../joins { never_join }
import ../links { Links }
import ../schedule {
  agree_at_joins, is_best_first, is_best_next, is_complete, is_finished, is_held_back, keeps_links,
  precedes,
}
import ../search { is_lower_bound, runs_from }
import ../stock { Step, is_enough, is_numbered, level_after }
import ./forest { Forest, gathered, held_by }
import ./pool { can_run, none_is_before }

// Unless the links join, no order that keeps them can start with less than the best-first one.
pub proof fn ranking_needs_least(
  order: [Step],
  numbers: [Size],
  reserve: Int,
  ranks: [Rank],
  steps: [Step],
  links: Links,
) {
  require links.before.size == steps.size, never_join(links)
  require are_fused(ranks, steps, links), is_best_first(numbers, links, ranks)
  require keeps_links(numbers, links), is_finished(numbers, links)
  require is_numbered(order, numbers, steps), not is_enough(order, reserve - 1)
  claim is_lower_bound(reserve, steps, links)

  prove every theirs: List<Size> {
    every level: i128 {
      if is_complete(theirs, links) and runs_from(level, theirs, steps) { is_enough(order, level) }
    }
  } by {
    spec other = theirs.map(number => steps[number])
    schedule.reaches_as_far(numbers, theirs, theirs.size, links)
    if links.is_empty() {
      spec bare = forest.unfused(steps)
      forest.unfused_is_whole(ranks, steps, links)
      best_first_wins(order, numbers, other, theirs, level, bare, ranks, steps, links)
    } else {
      prove every grown: Forest {
        if grown.explains(ranks, steps, links) { is_enough(order, level) }
      } by {
        forest_suits(numbers, grown, ranks, steps, links)
        joins.schedules_agree(numbers, grown.draft, links)
        best_first_wins(order, numbers, other, theirs, level, grown, ranks, steps, links)
      }
    }
  }
}

// A reserve that's enough for any order that keeps the links is enough for the best-first one.
proof fn best_first_wins(
  order: [Step],
  numbers: [Size],
  other: [Step],
  other_numbers: [Size],
  reserve: Int,
  grown: Forest,
  ranks: [Rank],
  steps: [Step],
  links: Links,
) {
  require grown.is_whole(ranks, steps, links), is_best_first(numbers, links, ranks)
  require is_numbered(order, numbers, steps), is_complete(numbers, links)
  require is_numbered(other, other_numbers, steps), is_complete(other_numbers, links)
  require owners_go_last(numbers, grown.owners, links), is_enough(other, reserve)
  claim is_enough(order, reserve)

  pool_can_run(other, other_numbers, 0, reserve, grown, ranks, steps, links)
  best_steps_fit(order, numbers, order.size, reserve, grown, ranks, steps, links)
}

// Whether nothing holds a step back once its owner has run. That's so unless chains join.
spec fn owners_go_last(order: [Size], owners: [Size?], links: Links) -> Bool {
  every at in 0..order.size {
    every step, owner in owners {
      if is_released(owner, order[..at]) { not is_held_back(step, links, order[..at]) }
    }
  }
}

// A step's owner is the last before it in the draft, and so in any order that agrees with that.
proof fn forest_suits(order: [Size], grown: Forest, ranks: [Rank], steps: [Step], links: Links) {
  require grown.explains(ranks, steps, links), is_complete(order, links)
  require links.before.size == steps.size, steps.size > 0
  claim grown.is_whole(ranks, steps, links) and is_complete(grown.draft, links)
  claim if agree_at_joins(order, grown.draft, links) { owners_go_last(order, grown.owners, links) }

  schedule.reaches_as_far(grown.draft, order, order.size, links)
  prove is_complete(grown.draft, links)
  prove every step, owner in grown.owners {
    every earlier in links.before[step] {
      owner is some(taker) and (earlier == taker or precedes(grown.draft, earlier, taker))
    }
  }

  if agree_at_joins(order, grown.draft, links) {
    prove every at in 0..order.size {
      every step, owner in grown.owners {
        every earlier in links.before[step] {
          if is_released(owner, order[..at]) { order[..at].has(earlier) }
        }
      }
    } by {
      if owner is some(taker) {
        prove links.before[step].has(taker)
        if earlier != taker { schedule.has_run_too(order, at, taker, earlier) }
      }
    }
  }
}

spec fn is_released(owner: Size?, done: [Size]) -> Bool {
  if owner is some(step) { done.has(step) } else { true }
}

// Marks the steps that haven't run, and whose owners have.
spec fn ready(done: [Size], owners: [Size?]) -> [Bool] {
  claim result.size == owners.size
  claim every step, owner in owners {
    result[step] == (is_released(owner, done) and not any each in done { each == step })
  }

  range_list(0, owners.size)
    .map(step => is_released(owners[step], done) and not done.any(each => each == step))
}

spec fn ready_pool(done: [Size], grown: Forest) -> [Block] {
  gathered(grown.piles, ready(done, grown.owners))
}

proof fn pool_can_run(
  order: [Step],
  numbers: [Size],
  at: Int,
  reserve: Int,
  grown: Forest,
  ranks: [Rank],
  steps: [Step],
  links: Links,
) {
  require grown.is_whole(ranks, steps, links), 0 <= at <= order.size
  require is_numbered(order, numbers, steps), is_complete(numbers, links), is_enough(order, reserve)
  claim can_run(ready_pool(numbers[..at], grown), level_after(order[..at], reserve))
  decreases order.size - at

  if at == order.size {
    forest.gathers_nothing(grown.piles, ready(numbers[..at], grown.owners))
  } else {
    pool_can_run(order, numbers, at + 1, reserve, grown, ranks, steps, links)
    take_a_step(numbers, at, level_after(order[..at], reserve), grown, ranks, steps, links)
  }
}

proof fn best_steps_fit(
  order: [Step],
  numbers: [Size],
  count: Int,
  reserve: Int,
  grown: Forest,
  ranks: [Rank],
  steps: [Step],
  links: Links,
) {
  require grown.is_whole(ranks, steps, links), 0 <= count <= order.size
  require is_numbered(order, numbers, steps), is_complete(numbers, links)
  require is_best_first(numbers, links, ranks), owners_go_last(numbers, grown.owners, links)
  require can_run(ready_pool(numbers[..0], grown), reserve)
  claim every at in 0..count { order[at].fits(level_after(order[..at], reserve)) }
  claim can_run(ready_pool(numbers[..count], grown), level_after(order[..count], reserve))
  decreases count

  if count > 0 {
    spec at = count - 1
    spec marks = ready(numbers[..at], grown.owners)
    best_steps_fit(order, numbers, at, reserve, grown, ranks, steps, links)

    // No ready step has a better rank, and no block is better than its pile's rank.
    prove is_best_next(numbers[at], numbers[..at], links, ranks)
    forest.gathers_none_before(grown.piles, marks, ranks[numbers[at]])
    take_a_step(numbers, at, level_after(order[..at], reserve), grown, ranks, steps, links)
  }
}

// Running a step takes its pile out of the pool, and puts in the piles that it held.
proof fn take_a_step(
  numbers: [Size],
  at: Int,
  level: Int,
  grown: Forest,
  ranks: [Rank],
  steps: [Step],
  links: Links,
) {
  spec step = numbers[at]
  spec now = ready_pool(numbers[..at], grown)
  spec next = ready_pool(numbers[..at + 1], grown)
  spec goes_on = steps[step].fits(level) and can_run(next, level + steps[step].change)

  require grown.is_whole(ranks, steps, links), is_complete(numbers, links), 0 <= at < numbers.size

  claim if goes_on { can_run(now, level) }
  claim if can_run(now, level) and none_is_before(now, ranks[step]) { goes_on }

  Forest { owners, piles, .. } = grown
  spec marks = ready(numbers[..at], owners)
  spec next_marks = ready(numbers[..at + 1], owners)
  spec other_marks = marks.with_item_at(step, false)
  spec held_marks = owners.map(owner => owner == step)

  forest.gathers_one_more(piles, other_marks, marks, step)
  forest.gathers_both(piles, other_marks, held_marks, next_marks)
  pool.pile_is_traded(
    now,
    next,
    gathered(piles, other_marks),
    level,
    piles[step],
    ranks[step],
    Block.of(steps[step]),
    held_by(step, owners, piles),
  )
}
