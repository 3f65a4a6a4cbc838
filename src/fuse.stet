// Ranks each step by what it leads to. A download that drains the stock is worth running early if
// the step after it frees more, so the two are fused, and ranked as one block.

import ./block { Block, Rank, outranks }
import ./links { Links }
import ./proofs/forest { Forest, are_left, gathered, held_by, is_fused, marks_for, owner_among }
import ./proofs/pool { stands_for, sums_up }
import ./schedule
import ./stock { Step }

// Returns, for each step, the rank of the block that begins with it.
pub fn ranks(steps: [Step], links: Links) -> List<Rank> {
  require links.before.size == steps.size
  claim result.size == steps.size
  claim are_fused(result, steps, links)
  claim never panics

  var found = steps.map(step => Block.of(step).rank())
  if links.before.all(before => before.is_empty()) { return found }

  draft = schedule.best_first(links, found)

  // For each step, its block and those that follow, until a step before it takes them over. If a
  // step follows several, the last of those in the draft takes it, so nothing is counted twice.
  var blocks_from = List.filled_by(steps.size, _ => Heap<Block>())
  spec owners = links.before.map(before => owner_among(before, draft))
  spec var piles = contents(blocks_from)
  for at, step in reverse draft {
    invariant found.size == steps.size
    invariant are_heaps(blocks_from) and are_left(contents(blocks_from), at, draft, owners, piles)
    invariant every done in draft[at..] { is_fused(done, owners, piles, found, steps) }
    invariant total_weight(blocks_from) <= (draft.size - at) * (1 << 63)

    proof forest.takes_its_own(contents(blocks_from), at, draft, owners, piles, links)
    var blocks = take_over(edit blocks_from, links.after[step])
    spec held = blocks.items()
    rank = put_in_front(Block.of(steps[step]), edit blocks)
    proof pool.held_order_is_ignored(
      blocks.items(),
      rank,
      Block.of(steps[step]),
      held,
      held_by(step, owners, piles),
    )
    proof forest.one_more_is_fused(draft[at..], blocks.items(), rank, owners, piles, found, steps)
    spec piles = piles.with_item_at(step, blocks.items())
    found[step] = rank
    blocks_from[step] = blocks
  }

  prove Forest { draft, owners, piles }.explains(found, steps, links)
  found
}

// Empties these steps' heaps into one.
fn take_over(edit blocks_from: List<Heap<Block>>, steps: [Size]) -> Heap<Block> {
  spec piles = contents(old blocks_from)
  spec count = (old blocks_from).size

  proved require every step in steps { step < blocks_from.size }
  proved require are_heaps(blocks_from)
  claim are_heaps(blocks_from) and is_heap(result.items(), outranks)
  claim is_permutation(result.items(), gathered(piles, marks_for(steps, count)))
  claim blocks_from.size == count and every step in 0..count {
    blocks_from[step].items() == if steps.has(step) { [] } else { piles[step] }
  }

  claim weight_of(result) + total_weight(blocks_from) == total_weight(old blocks_from)
  claim never panics

  var blocks = Heap<Block>()
  proof forest.gathers_nothing(piles, marks_for(steps[..0], count))
  for at, step in steps {
    invariant are_heaps(blocks_from) and is_heap(blocks.items(), outranks)
    invariant is_permutation(blocks.items(), gathered(piles, marks_for(steps[..at], count)))
    invariant blocks_from.size == count and every other in 0..count {
      blocks_from[other].items() == if steps[..at].has(other) { [] } else { piles[other] }
    }

    invariant weight_of(blocks) + total_weight(blocks_from) == total_weight(old blocks_from)

    spec (marks, more) = (marks_for(steps[..at], count), marks_for(steps[..at + 1], count))
    proof if marks[step] {
      prove more == marks
    } else {
      forest.gathers_one_more(piles, marks, more, step)
    }

    merge(edit blocks, replace(edit blocks_from[step], Heap()))
  }

  blocks
}

// Adds a block that all the others have to follow, and returns its rank once it's fused.
fn put_in_front(first: Block, edit blocks: Heap<Block>) -> Rank {
  proved require is_heap(blocks.items(), outranks)
  proved require first.weight() + weight_of(blocks) <= i128.max_value()
  claim is_heap(blocks.items(), outranks)
  claim sums_up(blocks.items(), result, first, (old blocks).items())
  claim weight_of(blocks) <= first.weight() + weight_of(old blocks)
  claim never panics

  fused = absorb(first, edit blocks)
  spec left = blocks.items()
  blocks.push(fused, outranks)
  proof pool.release_is_safe(blocks.items(), fused, left, first, (old blocks).items())
  fused.rank()
}

// Fuses a block with those that it holds back, from the best, until it outranks all that are left.
// It takes ties too, or the heap could later give up a block before the one that it has to follow.
fn absorb(first: Block, edit following: Heap<Block>) -> Block {
  proved require first.weight() + weight_of(following) <= i128.max_value()
  proved require is_heap(following.items(), outranks)
  claim is_heap(following.items(), outranks)
  claim stands_for(result, following.items(), first, (old following).items())
  claim every left in following.items() { outranks(result, left) }
  claim result.weight() + weight_of(following) <= first.weight() + weight_of(old following)
  claim never panics

  var fused = first
  while following.peek() is some(next) and not outranks(fused, next) {
    // Each fusion is safe, and so is one after another.
    invariant stands_for(fused, following.items(), first, (old following).items())
    invariant is_heap(following.items(), outranks)
    invariant fused.weight() + weight_of(following) <= first.weight() + weight_of(old following)
    decreases following.size

    prove next.weight() <= weight_of(following)
    spec (shorter, held) = (fused, following.items())
    fused = fused.then(next)
    following.pop(outranks)
    proof pool.fusing_is_safe(fused, following.items(), shorter, held[0], held)
  }

  fused
}

// The smaller heap goes into the larger, so that a long chain isn't moved again at each step.
fn merge(edit blocks: Heap<Block>, take more: Heap<Block>) {
  proved require is_heap(blocks.items(), outranks), is_heap(more.items(), outranks)
  claim is_heap(blocks.items(), outranks)
  claim is_permutation(blocks.items(), (old blocks).items() + (old more).items())
  claim never panics

  if more.size > blocks.size { swap(edit blocks, edit more) }
  spec larger = blocks.items()
  for at, each in more.unordered() {
    invariant is_permutation(blocks.items(), larger + more.items()[..at])

    blocks.push(each, outranks)
  }
}

// Whether each rank sums up its step and those that it holds back. With no links, there are none.
pub spec fn are_fused(found: [Rank], steps: [Step], links: Links) -> Bool {
  found.size == steps.size
    and if links.is_empty() {
      every at, step in steps { found[at] == Block.of(step).rank() }
    } else {
      any grown: Forest { grown.explains(found, steps, links) }
    }
}

spec fn contents(heaps: [Heap<Block>]) -> List<List<Block>> { heaps.map(blocks => blocks.items()) }

spec fn are_heaps(heaps: [Heap<Block>]) -> Bool {
  every blocks in heaps { is_heap(blocks.items(), outranks) }
}

spec fn weight_of(blocks: Heap<Block>) -> Int {
  claim result >= 0

  blocks.items().sum(each => each.weight())
}

spec fn total_weight(heaps: [Heap<Block>]) -> Int {
  claim result >= 0

  heaps.sum(blocks => weight_of(blocks))
}
