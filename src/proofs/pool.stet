// Proofs about a pool, which is some blocks that may run in any order. They show that fusing a
// block with the best one that it holds back neither costs nor saves any reserve.

import ../block { Block, Rank, outranks }

// Whether the pool can run from this level, in some order, without running short.
pub spec fn can_run(pool: [Block], level: Int) -> Bool {
  decreases pool.size

  pool.is_empty() or any at in 0..pool.size {
    pool[at].demand <= level and can_run(pool.without(at), level + pool[at].change)
  }
}

// Whether one block can run from this level, and then the rest.
pub spec fn can_start(first: Block, rest: [Block], level: Int) -> Bool {
  first.demand <= level and can_run(rest, level + first.change)
}

// The same, but only the `held` blocks have to wait for it, and the `others` may go ahead.
pub spec fn can_lead(first: Block, held: [Block], others: [Block], level: Int) -> Bool {
  decreases others.size

  can_start(first, others + held, level) or any at in 0..others.size {
    others[at].demand <= level
      and can_lead(first, held, others.without(at), level + others[at].change)
  }
}

pub spec fn is_best(best: Block, pool: [Block]) -> Bool {
  every other in pool { not outranks(other, best) }
}

// A level to start from, and whatever else has to run.
pub spec data Setting { others: List<Block>, level: Int }

// Whether `fused`, holding back `left`, can take the place of `first`, holding back `held`.
pub spec fn stands_for(fused: Block, left: [Block], first: Block, held: [Block]) -> Bool {
  every setting: Setting { stands_for_in(setting, fused, left, first, held) }
}

spec fn stands_for_in(
  setting: Setting,
  fused: Block,
  left: [Block],
  first: Block,
  held: [Block],
) -> Bool {
  Setting { others, level } = setting
  (if can_lead(first, held, others, level) { can_lead(fused, left, others, level) })
    and if can_start(fused, others + left, level) { can_start(first, others + held, level) }
}

// Whether a pool can take the place of `first` and the blocks that it holds back. It never needs
// more than they do, and it needs no less if nothing else has a better rank than this, its best.
pub spec fn sums_up(pool: [Block], rank: Rank, first: Block, held: [Block]) -> Bool {
  none_is_before(pool, rank)
    and every setting: Setting { sums_up_in(setting, pool, rank, first, held) }
}

pub spec fn sums_up_in(
  setting: Setting,
  pool: [Block],
  rank: Rank,
  first: Block,
  held: [Block],
) -> Bool {
  Setting { others, level } = setting
  if can_start(first, others + held, level) {
    can_run(others + pool, level)
  } else {
    not (none_is_before(others, rank) and can_run(others + pool, level))
  }
}

pub spec fn none_is_before(pool: [Block], rank: Rank) -> Bool {
  every each in pool { not each.rank().is_before(rank) }
}

// The same, of a whole pool before and after `first` runs, however its blocks are listed.
pub proof fn pile_is_traded(
  now: [Block],
  next: [Block],
  others: [Block],
  level: Int,
  pile: [Block],
  rank: Rank,
  first: Block,
  held: [Block],
) {
  require sums_up(pile, rank, first, held)
  require is_permutation(now, others + pile), is_permutation(next, others + held)
  claim if can_start(first, next, level) { can_run(now, level) }
  claim if can_run(now, level) and none_is_before(now, rank) { can_start(first, next, level) }

  prove sums_up_in(Setting { others, level }, pile, rank, first, held)

  run_alike(now, others + pile, level)
}

// Once a block outranks all that it holds back, they needn't be held, since it would go first
// anyway.
pub proof fn release_is_safe(
  pool: [Block],
  fused: Block,
  left: [Block],
  first: Block,
  held: [Block],
) {
  require stands_for(fused, left, first, held), is_best(fused, left)
  require is_permutation(pool, left + [fused])
  claim sums_up(pool, fused.rank(), first, held)

  prove every setting: Setting { sums_up_in(setting, pool, fused.rank(), first, held) } by {
    Setting { others, level } = setting
    if can_start(first, others + held, level) { lead_is_a_run(fused, left, others, pool, level) }
    if none_is_before(others, fused.rank()) and can_run(others + pool, level) {
      best_can_start(fused, others + left, others + pool, level)
    }
  }
}

proof fn lead_is_a_run(first: Block, held: [Block], others: [Block], pool: [Block], level: Int) {
  require is_permutation(pool, held + [first]), can_lead(first, held, others, level)
  claim can_run(others + pool, level)
  decreases others.size

  if can_start(first, others + held, level) {
    start_is_a_run(first, others + held, others + pool, level)
  }

  prove every at in 0..others.size {
    if others[at].demand <= level
        and can_lead(first, held, others.without(at), level + others[at].change) {
      can_run(others + pool, level)
    }
  } by {
    lead_is_a_run(first, held, others.without(at), pool, level + others[at].change)
  }
}

// Whether `fused` is `first` and then `next`, which is at least as good as it and all that's left.
spec fn is_fusion(fused: Block, first: Block, next: Block, left: [Block]) -> Bool {
  fused.demand == max(first.demand, next.demand - first.change)
    and fused.change == first.change + next.change
    and not outranks(first, next)
    and is_best(next, left)
}

pub proof fn fusing_is_safe(fused: Block, left: [Block], first: Block, next: Block, held: [Block]) {
  require is_fusion(fused, first, next, left), is_permutation(held, left + [next])
  claim stands_for(fused, left, first, held)

  prove every setting: Setting { stands_for_in(setting, fused, left, first, held) } by {
    Setting { others, level } = setting
    if can_lead(first, held, others, level) {
      fused_can_lead(fused, left, first, next, held, others, level)
    }

    if can_start(fused, others + left, level) {
      start_is_a_run(next, others + left, others + held, level + first.change)
    }
  }
}

// Whatever would run between the two blocks can go either ahead of both, or behind both.
proof fn fused_can_lead(
  fused: Block,
  left: [Block],
  first: Block,
  next: Block,
  held: [Block],
  others: [Block],
  level: Int,
) {
  require is_fusion(fused, first, next, left), is_permutation(held, left + [next])
  require can_lead(first, held, others, level)
  claim can_lead(fused, left, others, level)
  decreases others.size

  prove every at in 0..others.size {
    if others[at].demand <= level
        and can_lead(first, held, others.without(at), level + others[at].change) {
      can_lead(fused, left, others, level)
    }
  } by {
    fused_can_lead(fused, left, first, next, held, others.without(at), level + others[at].change)
  }

  if can_start(first, others + held, level) {
    if not is_best(next, others) {
      spec place = place_of_best(others)
      spec better = others[place]
      spec rest = others.without(place)
      best_can_start(better, rest + held, others + held, level + first.change)

      // It outranks `next`, and so `first` too, and can go ahead of both.
      swap_is_safe(first, better, level)
    } else {
      best_can_start(next, others + left, others + held, level + first.change)
    }
  }
}

// If a pool can run at all, it can with its best block first.
pub proof fn best_can_start(best: Block, rest: [Block], pool: [Block], level: Int) {
  require is_permutation(pool, rest + [best]), is_best(best, rest), can_run(pool, level)
  claim can_start(best, rest, level)
  decreases pool.size

  prove every at in 0..pool.size {
    if can_start(pool[at], pool.without(at), level) { can_start(best, rest, level) }
  } by {
    spec first = pool[at]
    if first == best {
      order_is_ignored(pool.without(at), rest, level + first.change)
    } else {
      if rest.find(first) is some(place) {
        best_can_start(best, rest.without(place), pool.without(at), level + first.change)

        // It's now second, so one more swap brings it to the front.
        swap_is_safe(first, best, level)
      }
    }
  }
}

proof fn swap_is_safe(first: Block, second: Block, level: Int) {
  require not outranks(first, second), first.demand <= level, second.demand <= level + first.change
  claim second.demand <= level and first.demand <= level + second.change
}

pub proof fn start_is_a_run(first: Block, rest: [Block], pool: [Block], level: Int) {
  require is_permutation(pool, rest + [first]), can_start(first, rest, level)
  claim can_run(pool, level)

  order_is_ignored(rest + [first], pool, level)
}

proof fn run_alike(pool: [Block], shuffled: [Block], level: Int) {
  require is_permutation(pool, shuffled)
  claim can_run(pool, level) == can_run(shuffled, level)

  if can_run(shuffled, level) { order_is_ignored(shuffled, pool, level) }
}

proof fn order_is_ignored(pool: [Block], shuffled: [Block], level: Int) {
  require is_permutation(pool, shuffled), can_run(pool, level)
  claim can_run(shuffled, level)
  decreases pool.size

  prove every at in 0..pool.size {
    if can_start(pool[at], pool.without(at), level) { can_run(shuffled, level) }
  } by {
    if shuffled.find(pool[at]) is some(place) {
      order_is_ignored(pool.without(at), shuffled.without(place), level + pool[at].change)
    }
  }
}

pub proof fn held_order_is_ignored(
  pool: [Block],
  rank: Rank,
  first: Block,
  held: [Block],
  shuffled: [Block],
) {
  require sums_up(pool, rank, first, held), is_permutation(held, shuffled)
  claim sums_up(pool, rank, first, shuffled)

  prove every setting: Setting { sums_up_in(setting, pool, rank, first, shuffled) } by {
    Setting { others, level } = setting
    run_alike(others + held, others + shuffled, level + first.change)
  }
}

spec fn place_of_best(pool: [Block]) -> Int {
  require pool.size > 0
  claim 0 <= result < pool.size and is_best(pool[result], pool)

  last = pool.size - 1
  if last == 0 { return 0 }
  earlier = place_of_best(pool[..last])
  if outranks(pool[last], pool[earlier]) { last } else { earlier }
}
