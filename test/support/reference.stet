// A second way to find the least reserve, for inputs that are too large to search. It calls none of
// the package's code, and doesn't rank or schedule steps. It joins the best group of all onto the
// end of the group that it waits for, until only one is left.

import headroom { Step }

// Steps that run back to back. `size` tells a group from what it was before it grew.
data Group { first: Size, size: Int, demand: Int, change: Int }

fn priority(group: Group) -> (Int, Int) {
  if group.change >= 0 { (0, group.demand) } else { (1, -group.change - group.demand) }
}

fn is_better(a: Group, b: Group) -> Bool { priority(a) < priority(b) }

// No step may have two different ones just before it.
pub fn least_reserve(steps: [Step], chains: [List<Text>]) -> Int {
  // A step that waits for no other waits for the start, which is an extra, empty group.
  start = steps.size
  places = places_of(steps)
  var waits_for = List.filled(steps.size, start)
  for chain in chains {
    for at in 1..chain.size { waits_for[places[chain[at]]] = places[chain[at - 1]] }
  }

  var groups = List<Group>()
  for first, step in steps {
    groups.push(Group { first, size: 1, demand: max(step.need, -step.change), change: step.change })
  }

  var queue = Heap.of(groups, is_better)
  groups.push(Group { first: start, size: 0, demand: 0, change: 0 })
  var joined_to = List.filled_by(groups.size, at => at)
  while queue.pop(is_better) is some(best) {
    if best != groups[best.first] { continue }
    first = first_of_group(waits_for[best.first], edit joined_to)
    joined_to[best.first] = first
    edit group = groups[first]
    group.demand = max(group.demand, best.demand - group.change)
    group.change += best.change
    group.size += best.size
    if first != start { queue.push(group, is_better) }
  }

  groups[start].demand
}

// It shortens the path as it goes, or a long chain would take quadratic time.
fn first_of_group(step: Int, edit joined_to: List<Int>) -> Int {
  var at = step
  while joined_to[at] != at {
    joined_to[at] = joined_to[joined_to[at]]
    at = joined_to[at]
  }

  at
}

pub fn places_of(steps: [Step]) -> Map<Text, Int> {
  var places = Map<Text, Int>()
  for at, step in steps { places[step.name] = at }
  places
}
