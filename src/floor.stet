// Finds an amount below which no order can run, however the chains join.

import ./block { Rank }
import ./fuse { are_fused }
import ./joins { only_branch }
import ./links { Links }
import ./proofs/forest { Forest }
import ./proofs/least
import ./report
import ./schedule { agree_at_joins, is_best_first, is_complete, is_finished, keeps_links }
import ./search { is_lower_bound, runs_from }
import ./stock { Step, is_enough, is_numbered }

// The least reserve if each step waited only for its first link. Those links never join, so ranking
// finds their best order, and any order that keeps all the links keeps those.
internal fn of(steps: [Step], links: Links) -> i128 {
  proved require links.before.size == steps.size
  claim result >= 0 and is_lower_bound(result, steps, links)
  claim never panics
  claim terminates

  loose = links.first_only()
  ranks = fuse.ranks(steps, loose)
  numbers = schedule.best_first(loose, ranks)
  order = numbers.map(number => steps[number])
  prove every other: List<Size> {
    every level: i128 {
      if is_complete(other, links) and runs_from(level, other, steps) { is_enough(order, level) }
    }
  } by {
    no_order_needs_less(order, numbers, other, level, ranks, steps, loose)
  }

  report.reserve_of(order)
}

proof fn no_order_needs_less(
  order: [Step],
  numbers: [Size],
  theirs: [Size],
  level: Int,
  ranks: [Rank],
  steps: [Step],
  links: Links,
) {
  require links.before.size == steps.size, every before in links.before { before.size <= 1 }
  require are_fused(ranks, steps, links), is_best_first(numbers, links, ranks)
  require is_numbered(order, numbers, steps),
    keeps_links(numbers, links),
    is_finished(numbers, links)
  require is_complete(theirs, links), runs_from(level, theirs, steps)
  claim is_enough(order, level)

  spec other = theirs.map(number => steps[number])
  schedule.reaches_as_far(numbers, theirs, theirs.size, links)
  if links.is_empty() {
    forest.unfused_is_whole(ranks, steps, links)
    least.best_first_wins(
      order,
      numbers,
      other,
      theirs,
      level,
      forest.unfused(steps),
      ranks,
      steps,
      links,
    )
  } else {
    prove every grown: Forest {
      if grown.explains(ranks, steps, links) { is_enough(order, level) }
    } by {
      least.forest_suits(numbers, grown, ranks, steps, links)
      least.best_first_wins(order, numbers, other, theirs, level, grown, ranks, steps, links)
    }
  }
}
