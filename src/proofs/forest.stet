// What fusing leaves behind, for proofs to read. Each step is taken over by one of those before it,
// so the steps form trees, and each has a pile of blocks that stands for all of its own tree.

import ../block { Block, Rank }
import ../links { Links }
import ../schedule { is_finished, keeps_links }
import ../stock { Step }
import ./pool { none_is_before, sums_up }

pub spec data Forest {
  // The steps were fused from the last of these to the first.
  draft: List<Size>,
  // For each step, the one that took it over.
  owners: List<Size?>,
  // For each step, what its heap held until then.
  piles: List<List<Block>>,
}

// Whether the ranks came from fusing all the steps that can run.
pub spec fn Forest.explains(self, ranks: [Rank], steps: [Step], links: Links) -> Bool {
  keeps_links(@draft, links)
    and is_finished(@draft, links)
    and are_owners(@owners, @draft, links)
    and every step in @draft { is_fused(step, @owners, @piles, ranks, steps) }
}

// Whether every step is fused, and was only taken over by one that's linked before it.
pub spec fn Forest.is_whole(self, ranks: [Rank], steps: [Step], links: Links) -> Bool {
  links.before.size == steps.size
    and @owners.size == steps.size
    and @piles.size == steps.size
    and ranks.size == steps.size
    and (every step, owner in @owners {
      if owner is some(taker) { links.before[step].has(taker) }
    })
    and every step in 0..steps.size { is_fused(step, @owners, @piles, ranks, steps) }
}

// With no links nothing is fused, and each step is a tree by itself.
pub spec fn unfused(steps: [Step]) -> Forest {
  Forest {
    draft: [],
    owners: steps.map(_ => owner_among([], [])),
    piles: steps.map(step => pile_of(step)),
  }
}

spec fn pile_of(step: Step) -> List<Block> { [Block.of(step)] }

pub proof fn unfused_is_whole(ranks: [Rank], steps: [Step], links: Links) {
  require links.before.size == steps.size, ranks.size == steps.size
  require every at, step in steps { ranks[at] == Block.of(step).rank() }
  claim unfused(steps).is_whole(ranks, steps, links)

  Forest { owners, piles, .. } = unfused(steps)
  prove every step in 0..steps.size { is_fused(step, owners, piles, ranks, steps) } by {
    spec alone = Block.of(steps[step])
    gathers_nothing(piles, owners.map(owner => owner == step))
    spec held = held_by(step, owners, piles)
    pool.release_is_safe(piles[step], alone, held, alone, held)
  }
}

// Whether a step's pile and rank sum up the step itself and the piles that it took over.
pub spec fn is_fused(
  step: Size,
  owners: [Size?],
  piles: [List<Block>],
  ranks: [Rank],
  steps: [Step],
) -> Bool {
  step < steps.size
    and piles.size == steps.size
    and ranks.size == steps.size
    and sums_up(piles[step], ranks[step], Block.of(steps[step]), held_by(step, owners, piles))
}

pub spec fn held_by(step: Size, owners: [Size?], piles: [List<Block>]) -> [Block] {
  gathered(piles, owners.map(owner => owner == step))
}

// The blocks of the piles that are marked.
pub spec fn gathered(piles: [List<Block>], marks: [Bool]) -> [Block] {
  if piles.is_empty() { return [] }
  gathered(piles[..piles.size - 1], marks) + marked(piles, marks, piles.size - 1)
}

spec fn marked(piles: [List<Block>], marks: [Bool], at: Int) -> [Block] {
  if 0 <= at < piles.size and at < marks.size and marks[at] { piles[at] } else { [] }
}

// Whether each step's owner is the last in the draft of those that are linked before it.
pub spec fn are_owners(owners: [Size?], draft: [Size], links: Links) -> Bool {
  owners == links.before.map(before => owner_among(before, draft))
}

pub spec fn owner_among(before: [Size], draft: [Size]) -> Size? {
  draft.last_where(earlier => before.has(earlier))
}

// Whether the heaps have the piles that no step from this place in the draft onward took over.
pub spec fn are_left(
  heaps: [List<Block>],
  at: Int,
  draft: [Size],
  owners: [Size?],
  piles: [List<Block>],
) -> Bool {
  0 <= at <= draft.size
    and heaps.size == owners.size
    and piles.size == owners.size
    and every step, owner in owners {
      heaps[step] == if owner is some(taker) and draft[at..].has(taker) { [] } else { piles[step] }
    }
}

// A mark for each of these steps, out of so many.
pub spec fn marks_for(steps: [Size], count: Size) -> [Bool] {
  claim result.size == count and every step in 0..count { result[step] == steps.has(step) }

  range_list(0, count).map(number => steps.any(step => step == number))
}

// What the heaps of the steps after one still hold is what that step owns.
pub proof fn takes_its_own(
  heaps: [List<Block>],
  at: Int,
  draft: [Size],
  owners: [Size?],
  piles: [List<Block>],
  links: Links,
) {
  require keeps_links(draft, links), are_owners(owners, draft, links)
  require at >= 0, are_left(heaps, at + 1, draft, owners, piles)
  claim gathered(heaps, marks_for(links.after[draft[at]], links.after.size))
    == held_by(draft[at], owners, piles)
  claim every later in links.after[draft[at]] {
    owners[later] is some(taker) and draft[at..].has(taker)
  }

  claim every later in 0..links.after.size {
    if owners[later] == draft[at] { links.after[draft[at]].has(later) }
  }

  claim if owners[draft[at]] is some(taker) { not draft[at..].has(taker) }

  spec step = draft[at]
  prove every earlier in links.before[step] { not draft[at..].has(earlier) }
  gathers_the_same(
    heaps,
    marks_for(links.after[step], links.after.size),
    piles,
    owners.map(owner => owner == step),
  )
}

// Fusing one more step disturbs none of those that are done, since none of them owns it.
pub proof fn one_more_is_fused(
  done: [Size],
  pile: [Block],
  rank: Rank,
  owners: [Size?],
  piles: [List<Block>],
  ranks: [Rank],
  steps: [Step],
) {
  require owners.size == steps.size, piles.size == steps.size, ranks.size == steps.size
  require done.size > 0, done[0] < steps.size
  require if owners[done[0]] is some(taker) { not done.has(taker) }
  require every step in done[1..] { is_fused(step, owners, piles, ranks, steps) }
  require sums_up(pile, rank, Block.of(steps[done[0]]), held_by(done[0], owners, piles))
  claim every step in done {
    is_fused(
      step,
      owners,
      piles.with_item_at(done[0], pile),
      ranks.with_item_at(done[0], rank),
      steps,
    )
  } by {
    spec marks = owners.map(owner => owner == step)
    gathers_the_same(piles, marks, piles.with_item_at(done[0], pile), marks)
  }
}

pub proof fn gathers_the_same(
  piles: [List<Block>],
  marks: [Bool],
  other_piles: [List<Block>],
  other_marks: [Bool],
) {
  require piles.size == other_piles.size
  require every at in 0..piles.size {
    marked(piles, marks, at) == marked(other_piles, other_marks, at)
  }

  claim gathered(piles, marks) == gathered(other_piles, other_marks)

  spec last = piles.size - 1
  if last >= 0 {
    gathers_the_same(piles[..last], marks, other_piles[..last], other_marks)
  }
}

pub proof fn gathers_nothing(piles: [List<Block>], marks: [Bool]) {
  require not marks.has(true)
  claim gathered(piles, marks).is_empty()
}

pub proof fn gathers_one_more(piles: [List<Block>], marks: [Bool], more: [Bool], at: Int) {
  require 0 <= at < marks.size, not marks[at], more == marks.with_item_at(at, true)
  claim is_permutation(gathered(piles, more), gathered(piles, marks) + (piles.get(at) else []))

  if piles.size > 0 { gathers_one_more(piles[..piles.size - 1], marks, more, at) }
}

pub proof fn gathers_both(piles: [List<Block>], these: [Bool], those: [Bool], both: [Bool]) {
  require these.size == both.size, those.size == both.size
  require every at in 0..both.size {
    both[at] == (these[at] or those[at]) and not (these[at] and those[at])
  }

  claim is_permutation(gathered(piles, both), gathered(piles, these) + gathered(piles, those))

  if piles.size > 0 { gathers_both(piles[..piles.size - 1], these, those, both) }
}

pub proof fn gathers_none_before(piles: [List<Block>], marks: [Bool], rank: Rank) {
  require piles.size <= marks.size
  require every at, pile in piles {
    if marks[at] { none_is_before(pile, rank) }
  }

  claim none_is_before(gathered(piles, marks), rank)

  if piles.size > 0 { gathers_none_before(piles[..piles.size - 1], marks, rank) }
}
