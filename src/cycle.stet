// Refuses chains that no order can keep, and names a cycle of steps to show why.

part proofs/cycle

import ./links { Links, has_an_order, is_cycle, keeps_chains }
import ./problem { Problem }
import ./proofs/naming
import ./schedule { is_finished, keeps_links }
import ./stock { Step }

// Fails if no order keeps the chains, for a caller that has no use for a schedule.
internal fn refuse(steps: [Step], chains: [List<Text>], links: Links) fails Problem {
  proved require links.matches(steps, chains), steps.all_distinct(step => step.name)
  claim succeeds == has_an_order(steps, chains)
  claim if fails { fails :cycle(names) and is_cycle(names, chains) }
  claim never panics
  claim terminates

  numbers = schedule.any_order(links)
  refuse_if_short(steps, chains, links, numbers)
  spec order = numbers.map(number => steps[number])
  proof naming.has_every_step(order, numbers, steps)
  proof naming.chains_are_kept(order, numbers, steps, chains, links)
}

// Fails if the schedule left steps out. The cycle that it names doesn't depend on the ranks.
internal fn refuse_if_short(steps: [Step], chains: [List<Text>], links: Links, scheduled: [Size])
    fails Problem {
  proved require links.matches(steps, chains), steps.all_distinct(step => step.name)
  proved require keeps_links(scheduled, links), is_finished(scheduled, links)
  claim succeeds == (scheduled.size >= steps.size)
  claim if fails { fails :cycle(names) and is_cycle(names, chains) }
  claim every other: List<Step> {
    if fails and is_permutation(other, steps) { not keeps_chains(other, chains) }
  }

  claim never panics

  if scheduled.size >= steps.size { return }
  prove every other: List<Step> {
    if is_permutation(other, steps) and keeps_chains(other, chains) { scheduled.size >= steps.size }
  } by {
    naming.nothing_is_left_out(scheduled, steps, chains, links, other)
  }

  fail :cycle(find(links, scheduled).map(number => steps[number].name))
}

// Finds steps of which each is linked before the next, and the last before the first. A step that
// was left out waits for another that was, so going back from one has to come round in a circle.
fn find(links: Links, scheduled: [Size]) -> List<Size> {
  proved require scheduled.size < links.before.size
  proved require every step in scheduled { step < links.before.size }
  proved require is_finished(scheduled, links)
  claim goes_round(result, links)
  claim never panics

  var has_run = List.filled(links.before.size, false)
  for at, step in scheduled {
    invariant every other in 0..has_run.size { has_run[other] == scheduled[..at].has(other) }

    has_run[step] = true
  }

  proof one_is_missing(scheduled, has_run.size)
  var step = has_run.find(false) else panic("a step was left out")
  var path = List<Size>(), is_on_path = List.filled(has_run.size, false)
  while not is_on_path[step] {
    invariant step < has_run.size and not has_run[step]
    invariant every other in 0..has_run.size { is_on_path[other] == path.has(other) }
    invariant path.all_distinct(each => each) and goes_back(path + [step], links)
    decreases is_on_path.count(is_on => not is_on)

    is_on_path[step] = true
    path.push(step)
    step = links.before[step].first_where(earlier => not has_run[earlier])
      else panic("a step is only left out if it's held back")
  }

  start = path.find(step) else panic("the step is on the path")
  path.push(step)
  path[start + 1..].reversed()
}

// Whether these are different steps, each linked before the next, and the last before the first.
pub spec fn goes_round(ring: [Size], links: Links) -> Bool {
  ring.size > 0
    and ring.all_distinct(step => step)
    and (every step in ring { step < links.before.size })
    and (every at in 1..ring.size { links.before[ring[at]].has(ring[at - 1]) })
    and links.before[ring[0]].has(ring[ring.size - 1])
}

// Whether each of these steps is linked after the next.
spec fn goes_back(path: [Size], links: Links) -> Bool {
  (every step in path { step < links.before.size })
    and every at in 1..path.size { links.before[path[at - 1]].has(path[at]) }
}
