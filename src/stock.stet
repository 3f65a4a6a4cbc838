// A step, and what it means for a reserve to be enough for some steps.

pub type Need = Int where it >= 0

// Something that takes from the stock and gives back to it. It holds `need` while it runs, and
// leaves the level `change` higher than it found it, so a negative change leaves some stock used.
pub data Step { name: Text, need: Need, change: Int }

// The lowest level that a step can start at.
pub fn demand_of(step: Step) -> i128 { max(i128(step.need), -i128(step.change)) }

// The level once these steps have run, starting from the reserve.
pub spec fn level_after(steps: [Step], reserve: Int) -> Int {
  reserve + steps.sum(step => step.change)
}

// Whether a step that starts at this level stays at zero or above, while it runs and afterward.
pub spec fn Step.fits(self, level: Int) -> Bool { level - @need >= 0 and level + @change >= 0 }

// Whether the steps can run in this order, starting from the reserve, without running short.
pub spec fn is_enough(order: [Step], reserve: Int) -> Bool {
  reserve >= 0 and every at in 0..order.size { order[at].fits(level_after(order[..at], reserve)) }
}

// Whether some Int is enough of a reserve for this order, and leaves no level too large for an Int.
// If any is, then so is the least that's enough.
pub spec fn fits_in_ints(order: [Step]) -> Bool {
  any reserve: Int { is_enough(order, reserve) and levels_fit(order, reserve) }
}

pub spec fn levels_fit(order: [Step], reserve: Int) -> Bool {
  every at in 0..order.size { level_after(order[..at + 1], reserve) <= Int.max_value() }
}
