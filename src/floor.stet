// Finds an amount below which no order can run, however the chains join.

import ./fuse
import ./links { Links }
import ./report
import ./schedule
import ./stock { Step }

// The least reserve if each step waited only for its first link. Those links never join, so ranking
// finds their best order, and any order that keeps all the links keeps those.
pub fn of(steps: [Step], links: Links) -> i128 {
  loose = links.first_only()
  numbers = schedule.best_first(loose, fuse.ranks(steps, loose))
  report.reserve_of(numbers.map(number => steps[number]))
}
