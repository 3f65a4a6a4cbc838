// Ranks each step by what it leads to. A download that drains the stock is worth running early if
// the step after it frees more, so the two are fused, and ranked as one block.

import ./block { Block, Rank }
import ./links { Links }
import ./schedule
import ./stock { Step }

// Returns, for each step, the rank of the block that begins with it.
pub fn ranks(steps: [Step], links: Links) -> List<Rank> {
  require links.before.size == steps.size
  claim result.size == steps.size
  claim if links.is_empty() {
    every at, step in steps { result[at] == Block.of(step).rank() }
  }

  var found = steps.map(step => Block.of(step).rank())
  if links.before.all(before => before.is_empty()) { return found }

  draft = schedule.best_first(links, found)

  // For each step, its block and those that follow, until a step before it takes them over. If a
  // step follows several, the last of those in the draft takes it, so nothing is counted twice.
  var blocks_from = List.filled_by(steps.size, _ => Heap<Block>())
  for step in reverse draft {
    var blocks = Heap<Block>()
    for later in links.after[step] { merge(edit blocks, replace(edit blocks_from[later], Heap())) }
    first = absorb(Block.of(steps[step]), edit blocks)
    found[step] = first.rank()
    blocks.push(first, outranks)
    blocks_from[step] = blocks
  }

  found
}

// Fuses a block with those that it holds back, from the best, until it outranks all that are left.
// It takes ties too, or the heap could later give up a block before the one that it has to follow.
fn absorb(first: Block, edit following: Heap<Block>) -> Block {
  var fused = first
  while following.peek() is some(next) and not outranks(fused, next) {
    decreases following.size

    fused = fused.then(next)
    following.pop(outranks)
  }

  fused
}

// The smaller heap goes into the larger, so that a long chain isn't moved again at each step.
fn merge(edit blocks: Heap<Block>, take more: Heap<Block>) {
  if more.size > blocks.size { swap(edit blocks, edit more) }
  for each in more.unordered() { blocks.push(each, outranks) }
}

fn outranks(a: Block, b: Block) -> Bool { a.rank().is_before(b.rank()) }
