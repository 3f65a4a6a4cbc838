// Orders steps by always running the best one that no chain holds back.

part proofs/schedule

import ./block { Rank }
import ./links { Links }

data Candidate { rank: Rank, step: Size }

fn goes_first(a: Candidate, b: Candidate) -> Bool {
  if a.rank == b.rank { a.step < b.step } else { a.rank.is_before(b.rank) }
}

// Returns the steps' numbers in an order that keeps the links, whatever the ranks are. It leaves
// out any step that's on a cycle or behind one.
pub fn best_first(links: Links, ranks: [Rank]) -> List<Size> {
  require ranks.size == links.before.size
  claim keeps_links(result, links)
  claim is_finished(result, links)
  claim is_best_first(result, links, ranks)

  var order = List<Size>(), has_run = List.filled(ranks.size, false)
  var candidates =
    Heap.of(List.filled_by(ranks.size, step => Candidate { rank: ranks[step], step }), goes_first)

  // For each step, how many of those before it are known to have run, so that none is looked at
  // twice.
  var cleared = List<Size>.filled(ranks.size, 0)
  while not candidates.is_empty() {
    invariant every step in 0..ranks.size { has_run[step] == order.has(step) }
    invariant every step in 0..ranks.size {
      cleared[step] <= links.before[step].size
        and every at in 0..cleared[step] { has_run[links.before[step][at]] }
    }

    invariant is_heap(candidates.items(), goes_first)
    invariant every next in candidates.items() {
      next.step < ranks.size and next.rank == ranks[next.step]
    }

    invariant every step in 0..ranks.size {
      has_run[step]
        or candidates.items().has(Candidate { rank: ranks[step], step })
        or is_held_back(step, links, order)
    }

    invariant keeps_links(order, links) and is_best_first(order, links, ranks)
    decreases (has_run.count(done => not done), candidates.size)

    best = candidates.pop(goes_first) else break
    if has_run[best.step] { continue }
    before = links.before[best.step]
    if before[cleared[best.step]..].find_where(earlier => not has_run[earlier]) is some(skipped) {
      cleared[best.step] += skipped
      continue  // It's a candidate again once that step has run.
    }

    prove every step in 0..ranks.size {
      if is_held_back(step, links, order) {
        is_held_back(step, links, order + [best.step]) or links.after[best.step].has(step)
      }
    }

    prove is_best_next(best.step, order, links, ranks)
    proof one_more_is_best(order, best.step, links, ranks)
    order.push(best.step)
    has_run[best.step] = true
    offer(edit candidates, links.after[best.step], ranks)
    prove every step in links.after[best.step] {
      candidates.items().has(Candidate { rank: ranks[step], step })
    }
  }

  order
}

// Some order that keeps the links. Which steps are left out doesn't depend on the ranks, so this
// gives them all the same one.
pub fn any_order(links: Links) -> List<Size> {
  claim keeps_links(result, links) and is_finished(result, links)

  best_first(links, List.filled(links.before.size, Rank { drains: false, key: 0 }))
}

fn offer(edit candidates: Heap<Candidate>, steps: [Size], ranks: [Rank]) {
  proved require every step in steps { step < ranks.size }
  proved require is_heap(candidates.items(), goes_first)
  claim is_heap(candidates.items(), goes_first)
  claim is_permutation(
    candidates.items(),
    (old candidates).items() + steps.map(step => Candidate { rank: ranks[step], step }),
  )

  for at, step in steps {
    invariant is_heap(candidates.items(), goes_first)
    invariant is_permutation(
      candidates.items(),
      (old candidates).items()
        + steps[..at].map(done => Candidate { rank: ranks[done], step: done }),
    )

    candidates.push(Candidate { rank: ranks[step], step }, goes_first)
  }
}

// Whether no step is here twice, and each comes after all the steps that are linked before it.
pub spec fn keeps_links(order: [Size], links: Links) -> Bool {
  order.all_distinct(step => step) and every at, step in order {
    step < links.before.size and every earlier in links.before[step] { order[..at].has(earlier) }
  }
}

// Whether every step is here once, and after all the steps that are linked before it.
pub spec fn is_complete(order: [Size], links: Links) -> Bool {
  keeps_links(order, links) and every step in 0..links.before.size { order.has(step) }
}

// Whether two orders agree on the turns of any two steps that are linked before the same one.
pub spec fn agree_at_joins(order: [Size], other: [Size], links: Links) -> Bool {
  every before in links.before {
    every a in before {
      every b in before { not (precedes(order, a, b) and precedes(other, b, a)) }
    }
  }
}

pub spec fn precedes(order: [Size], earlier: Size, later: Size) -> Bool {
  any at in 0..order.size { order[at] == later and order[..at].has(earlier) }
}

// Whether no other step could run after these.
pub spec fn is_finished(order: [Size], links: Links) -> Bool {
  every step in 0..links.before.size { order.has(step) or is_held_back(step, links, order) }
}

pub spec fn is_held_back(step: Int, links: Links, done: [Size]) -> Bool {
  0 <= step < links.before.size and any earlier in links.before[step] { not done.has(earlier) }
}

// Whether each step was the best that could have run at its turn.
pub spec fn is_best_first(order: [Size], links: Links, ranks: [Rank]) -> Bool {
  every at, step in order { is_best_next(step, order[..at], links, ranks) }
}

// Whether any other step that could run now has a worse rank, or the same and a higher number.
pub spec fn is_best_next(step: Size, done: [Size], links: Links, ranks: [Rank]) -> Bool {
  step < ranks.size and every other in 0..ranks.size {
    done.has(other)
      or is_held_back(other, links, done)
      or ranks[step].is_before(ranks[other])
      or (ranks[step] == ranks[other] and step <= other)
  }
}
