// Facts about orders that keep the links.

part of schedule

pub proof fn has_run_too(order: [Size], count: Int, step: Size, other: Size) {
  require 0 <= count <= order.size, order.has(other), not precedes(order, step, other)
  claim if order[..count].has(step) { order[..count].has(other) }
}

// A finished schedule has every step that any other reaches.
pub proof fn reaches_as_far(finished: [Size], other: [Size], count: Int, links: Links) {
  require is_finished(finished, links), keeps_links(other, links), 0 <= count <= other.size
  claim every at in 0..count { finished.has(other[at]) }
  decreases count

  if count > 0 { reaches_as_far(finished, other, count - 1, links) }
}

proof fn one_more_is_best(order: [Size], step: Size, links: Links, ranks: [Rank]) {
  require is_best_first(order, links, ranks), is_best_next(step, order, links, ranks)
  claim is_best_first(order + [step], links, ranks)
}
