// Finds an amount below which no order can run, however the chains join.

import ./fuse
import ./links { Links, keeps_chains }
import ./proofs/least
import ./report
import ./schedule
import ./search { is_lower_bound }
import ./stock { Step, is_enough, runs_last }

// The least reserve if each step waited only for its first link. Those links never join, so ranking
// finds their best order, and any order that keeps all the links keeps those.
internal fn of(steps: [Step], links: Links) -> i128 {
  proved require links.before.size == steps.size
  claim result >= 0 and is_lower_bound(result, steps, links)
  claim never panics
  claim terminates

  loose = links.first_only()
  ranks = fuse.ranks(steps, loose)
  numbers = schedule.best_first(loose, ranks)
  order = numbers.map(number => steps[number])
  reserve = report.reserve_of(order)
  proof least.ranking_needs_least(order, numbers, reserve, ranks, steps, loose)
  reserve
}

// Whether no order that keeps the chains, and ends with any last step, can run with less than this.
pub spec fn is_floor(amount: Int, steps: [Step], chains: [List<Text>], last: Str?) -> Bool {
  every other: List<Step> {
    every reserve: Int {
      if is_permutation(other, steps)
          and keeps_chains(other, chains)
          and runs_last(other, last)
          and is_enough(other, reserve) {
        amount <= reserve
      }
    }
  }
}
