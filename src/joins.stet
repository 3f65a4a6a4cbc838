// Tells whether chains join, which is the only case in which ranking can miss the best order.

import ./links { Links }
import ./step_set { StepSet, no_steps }

// Whether no step has two different steps just before it. Such chains never join.
pub fn only_branch(links: Links) -> Bool {
  links.before.all(before => before.all(earlier => earlier == before[0]))
}

// Whether some step waits for two others that could run in either order. `order` is any that keeps
// the links.
pub fn any_among_few(links: Links, order: [Size]) -> Bool {
  require links.before.size <= step_set.capacity

  // For each step, itself and all that have to run before it.
  var up_to = List.filled(links.before.size, no_steps)
  for step in order {
    before = links.before[step]
    var earlier = no_steps
    for other in before { earlier = earlier.union(up_to[other]) }

    // Nothing joins here if one of the steps just before this one already waits for all the others.
    if not before.is_empty() and not before.any(last => up_to[last] == earlier) { return true }
    up_to[step] = earlier.plus(step)
  }

  false
}
