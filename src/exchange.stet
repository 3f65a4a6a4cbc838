// The proof that, with no chains, no order needs less reserve than the one that goes by rank. Any
// other order can be turned into that one by swapping neighbors, and no such swap does harm.

import ./block { Block }
import ./stock { Step, is_enough, level_after }

pub spec fn is_by_rank(order: [Step]) -> Bool {
  every later in 0..order.size {
    every earlier in 0..later { not outranks(order[later], order[earlier]) }
  }
}

spec fn outranks(a: Step, b: Step) -> Bool { Block.of(a).rank().is_before(Block.of(b).rank()) }

// A reserve that's enough for any order of some steps is enough for them in order of rank.
pub proof fn by_rank_is_best(ranked: [Step], other: [Step], reserve: Int) {
  require is_by_rank(ranked), is_permutation(other, ranked), is_enough(other, reserve)
  claim is_enough(ranked, reserve)
  decreases ranked.size

  if ranked.first() is some(best) {
    if other.find(best) is some(at) {
      moves_to_front(other, at, reserve)
      by_rank_is_best(ranked[1..], other.without(at), reserve + best.change)
    }
  }
}

// A step that no other outranks can be moved to the front without running short.
proof fn moves_to_front(order: [Step], at: Int, reserve: Int) {
  require 0 <= at < order.size, is_enough(order, reserve)
  require every step in order { not outranks(step, order[at]) }
  claim order[at].fits(reserve) and is_enough(order.without(at), reserve + order[at].change)
  decreases at

  first_then_rest(order, reserve)
  if at > 0 {
    moves_to_front(order[1..], at - 1, reserve + order[0].change)

    // It's now second, so one more swap brings it to the front.
    swap_is_safe(order[0], order[at], reserve)
  }
}

proof fn swap_is_safe(first: Step, second: Step, level: Int) {
  require not outranks(first, second), first.fits(level), second.fits(level + first.change)
  claim second.fits(level) and first.fits(level + second.change)
}

proof fn first_then_rest(order: [Step], reserve: Int) {
  require order.size > 0
  claim is_enough(order, reserve)
    == (order[0].fits(reserve) and is_enough(order[1..], reserve + order[0].change))
}
