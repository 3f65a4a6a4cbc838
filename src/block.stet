// The rule for which of two pieces of work should run first.

import ./stock { Step, demand_of }

// One step, or several that run back to back. `demand` is the lowest level that they can start at.
// The amounts are wide because a block can add up to more than an Int, even in a plan that doesn't.
pub type Block { pub readonly demand: i128, pub readonly change: i128 }
  claim @demand >= 0 and @demand + @change >= 0

// If two neighboring blocks are free to swap, running the lower rank first never needs more
// reserve.
pub data Rank { drains: Bool, key: i128 }

pub fn Rank.is_before(self, other: Rank) -> Bool {
  if @drains == other.drains { @key < other.key } else { other.drains }
}

pub fn Block.of(step: Step) -> Block { Block { demand: demand_of(step), change: step.change } }

// This block followed at once by another.
pub fn Block.then(self, next: Block) -> Block {
  Block { demand: max(@demand, next.demand - @change), change: @change + next.change }
}

// This block with time running backward, so that it starts at the level that it really ends at.
pub fn Block.mirrored(self) -> Block { Block { demand: @demand + @change, change: -@change } }

// Helpful blocks go first, from the easiest to start, since each raises the level for the next.
// Those that drain the stock follow, from the one that gives back most of its demand, since the
// later ones can use that again.
pub fn Block.rank(self) -> Rank {
  if @change >= 0 {
    Rank { drains: false, key: @demand }
  } else {
    Rank { drains: true, key: -(@demand + @change) }
  }
}

pub fn outranks(a: Block, b: Block) -> Bool { a.rank().is_before(b.rank()) }

// A limit on both amounts. A fused block weighs no more than its parts, so fusing can't overflow.
pub spec fn Block.weight(self) -> Int { max(@demand, @change) }

// Whether the amounts are no larger than so many steps could make them, in either direction of
// time.
pub spec fn Block.is_within(self, count: Int) -> Bool { @weight() <= count * (1 << 64) }
