// Tells whether chains join, which is the only case in which ranking can miss the best order.

part proofs/joins

import ./links { Links }
import ./schedule { agree_at_joins, is_complete, keeps_links, precedes }
import ./trees { Trees }

// Whether no step has two different steps just before it. Such chains never join.
pub fn only_branch(links: Links) -> Bool {
  claim result == every before in links.before {
    every a in before {
      every b in before { a == b }
    }
  }

  links.before.all(before => before.all(earlier => earlier == before[0]))
}

// Whether some step waits for two others that could run in either order. `order` is any that keeps
// the links.
internal fn exist(links: Links, order: [Size]) -> Bool {
  proved require is_complete(order, links)
  claim result == not never_join(links)
  claim never panics
  claim terminates

  // Until something joins, all that have to run before a step are in one line above it.
  var trees = Trees.new(links.before.size)
  for at, step in order {
    invariant trees.lines.size == links.before.size
    invariant every other, line in trees.lines {
      if order[..at].has(other) {
        is_line(line, links) and every above in line { order[..at].has(above) }
      } else {
        line == [other]
      }
    }

    invariant every done in order[..at] { take_turns(links.before[done], links) }

    before = links.before[step]
    nearest = before.max_by(earlier => trees.depth_of(earlier)) else continue
    if before.first_where(earlier => not trees.is_on_line(earlier, nearest)) is some(other) {
      prove not trees.lines[other].has(nearest)
      proof can_go_first(nearest, other, trees.lines[nearest], order, links)
      proof can_go_first(other, nearest, trees.lines[other], order, links)
      prove not take_turns(before, links)
      return true
    }

    proof line_goes_on(trees.lines[nearest], step, links)
    trees.hang(step, nearest)
  }

  false
}

// Whether the steps just before any one have the same turns in every order that keeps the links.
pub spec fn never_join(links: Links) -> Bool {
  every before in links.before { take_turns(before, links) }
}

spec fn take_turns(steps: [Size], links: Links) -> Bool {
  every a in steps {
    every b in steps { are_in_line(a, b, links) }
  }
}

pub spec fn are_in_line(a: Size, b: Size, links: Links) -> Bool {
  a == b or always_precedes(a, b, links) or always_precedes(b, a, links)
}

pub spec fn always_precedes(earlier: Size, later: Size, links: Links) -> Bool {
  every order: List<Size> {
    if is_complete(order, links) { precedes(order, earlier, later) }
  }
}
