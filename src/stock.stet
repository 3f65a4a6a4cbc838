// A step, and what it means for a reserve to be enough for some steps.

pub type Need = Int where it >= 0

// Something that takes from the stock and gives back to it. It holds `need` while it runs, and
// leaves the level `change` higher than it found it, so a negative change leaves some stock used.
pub data Step { name: Text, need: Need, change: Int }

// The lowest level that a step can start at.
pub fn demand_of(step: Step) -> i128 { max(i128(step.need), -i128(step.change)) }

// The level once these steps have run, starting from the reserve.
pub spec fn level_after(steps: [Step], reserve: Int) -> Int {
  reserve + steps.sum(step => step.change)
}

// Whether a step that starts at this level stays at zero or above, while it runs and afterward.
pub spec fn Step.fits(self, level: Int) -> Bool { level - @need >= 0 and level + @change >= 0 }

// Whether the steps can run in this order, starting from the reserve, without running short.
pub spec fn is_enough(order: [Step], reserve: Int) -> Bool {
  reserve >= 0 and every at in 0..order.size { order[at].fits(level_after(order[..at], reserve)) }
}

// Whether any reserve that's enough for `other` is enough for `order`.
pub spec fn needs_no_more(order: [Step], other: [Step]) -> Bool {
  every reserve: Int {
    if is_enough(other, reserve) { is_enough(order, reserve) }
  }
}

// Whether some Int is enough of a reserve for this order, and leaves no level too large for an Int.
// If any is, then so is the least that's enough.
pub spec fn fits_in_ints(order: [Step]) -> Bool {
  any reserve: Int { is_enough(order, reserve) and levels_fit(order, reserve) }
}

pub spec fn levels_fit(order: [Step], reserve: Int) -> Bool {
  every at in 0..order.size { level_after(order[..at + 1], reserve) <= Int.max_value() }
}

// Whether no step that drains the stock comes before one that doesn't.
pub spec fn puts_helpful_first(order: [Step]) -> Bool {
  every later in 0..order.size {
    every earlier in 0..later {
      if order[later].change >= 0 { order[earlier].change >= 0 }
    }
  }
}

// Whether two steps are both helpful and have the same need, or both drain the stock and give back
// the same amount when they end.
pub spec fn are_equally_good(a: Step, b: Step) -> Bool {
  if a.change >= 0 {
    b.change >= 0 and a.need == b.need
  } else {
    b.change < 0 and max(a.need + a.change, 0) == max(b.need + b.change, 0)
  }
}

// Whether `order` has any two equally good steps the same way round as `given` does.
pub spec fn keeps_ties(order: [Step], given: [Step]) -> Bool {
  every later in 0..order.size {
    every earlier in 0..later {
      if are_equally_good(order[earlier], order[later]) {
        runs_before(given, order[earlier].name, order[later].name)
      }
    }
  }
}

pub spec fn runs_before(order: [Step], earlier: Text, later: Text) -> Bool {
  any b in 0..order.size {
    order[b].name == later and any a in 0..b { order[a].name == earlier }
  }
}

// Whether no step comes after one with this name, if there's a name.
pub spec fn runs_last(order: [Step], last: Str?) -> Bool {
  every at in 0..order.size - 1 { order[at].name != last }
}

// Whether `order` is the steps that have these numbers.
pub spec fn is_numbered(order: [Step], numbers: [Size], steps: [Step]) -> Bool {
  order.size == numbers.size
    and every at, number in numbers { number < steps.size and order[at] == steps[number] }
}
