// Tells whether chains join, which is the only case in which ranking can miss the best order.

import ./links { Links }
import ./schedule { is_complete, precedes }
import ./step_set { StepSet, capacity, no_steps }

// Whether no step has two different steps just before it. Such chains never join.
pub fn only_branch(links: Links) -> Bool {
  claim result == every before in links.before {
    every a in before {
      every b in before { a == b }
    }
  }

  links.before.all(before => before.all(earlier => earlier == before[0]))
}

// Whether some step waits for two others that could run in either order. `order` is any that keeps
// the links.
internal fn any_among_few(links: Links, order: [Size]) -> Bool {
  proved require links.before.size <= capacity, is_complete(order, links)
  claim if not result { never_join(links) }
  claim never panics

  // For each step, itself and all that have to run before it.
  var up_to = List.filled(links.before.size, no_steps)
  for at, step in order {
    invariant every done in order[..at] { is_line_to(done, up_to[done], links) }
    invariant every done in order[..at] { take_turns(links.before[done], links) }

    before = links.before[step]
    var earlier = no_steps
    for count, other in before {
      invariant every member in 0..capacity {
        earlier.has(member) == any seen in before[..count] { up_to[seen].has(member) }
      }

      earlier = earlier.union(up_to[other])
    }

    // Nothing joins here if one of the steps just before this one already waits for all the others.
    if not before.is_empty() and not before.any(last => up_to[last] == earlier) { return true }
    prove every other in before {
      is_line_to(other, up_to[other], links) and earlier.has(other)
    }

    proof if before.find_where(last => up_to[last] == earlier) is some(found) {
      line_goes_on(before[found], step, earlier, links)
    }

    prove is_line_to(step, earlier.plus(step), links) and take_turns(before, links)
    up_to[step] = earlier.plus(step)
  }

  false
}

// Whether the steps just before any one have the same turns in every order that keeps the links.
pub spec fn never_join(links: Links) -> Bool {
  every before in links.before { take_turns(before, links) }
}

spec fn take_turns(steps: [Size], links: Links) -> Bool {
  every a in steps {
    every b in steps { are_in_line(a, b, links) }
  }
}

pub spec fn are_in_line(a: Size, b: Size, links: Links) -> Bool {
  a == b or always_precedes(a, b, links) or always_precedes(b, a, links)
}

pub spec fn always_precedes(earlier: Size, later: Size, links: Links) -> Bool {
  every order: List<Size> {
    if is_complete(order, links) { precedes(order, earlier, later) }
  }
}

// Whether these steps can only run in one order, which ends with `last`.
spec fn is_line_to(last: Size, line: StepSet, links: Links) -> Bool {
  line.has(last) and every a in 0..capacity {
    if line.has(a) {
      (a == last or always_precedes(a, last, links)) and every b in 0..capacity {
        if line.has(b) { are_in_line(a, b, links) }
      }
    }
  }
}

proof fn line_goes_on(last: Size, next: Size, line: StepSet, links: Links) {
  require is_line_to(last, line, links)
  require next < links.before.size <= capacity, links.before[next].has(last)
  claim is_line_to(next, line.plus(next), links)

  prove every a in 0..capacity {
    if line.has(a) { always_precedes(a, next, links) }
  }
}
