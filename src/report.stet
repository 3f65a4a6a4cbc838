// Works out what a given order of steps needs.

import ./problem { Problem }
import ./stock { Step, demand_of, fits_in_ints, is_enough, level_after }

// An order of steps, and what happens to the stock if it starts at `reserve`.
pub data Plan {
  order: List<Step>,
  // The level after each step of `order`.
  levels: List<Int>,
  // The least that this order can start with.
  reserve: Int,
  // The position in `order` of the first step that has nothing to spare, or none if it's empty.
  tightest: Size?,
  // Whether it's known that no order that keeps the chains needs less. If not, one may or may not.
  is_known_smallest: Bool = false,
}

// Reports on the steps in the order that they're given.
pub fn measure(order: [Step]) -> Plan fails Problem {
  claim if succeeds { result.order == order and result.is_accurate() }
  claim if succeeds { not result.is_known_smallest }
  claim if fits_in_ints(order) { succeeds } else { fails :too_large }

  (wide_reserve, tightest) = deepest_dip(order)
  if wide_reserve > Int.max_value() { fail :too_large }
  reserve = Int(wide_reserve)

  var levels = List<Int>(), level = reserve
  for at, step in order {
    invariant level == level_after(order[..at], reserve) and levels.size == at

    level = level.checked_add(step.change) else fail :too_large
    levels.push(level)
  }

  Plan { order, levels, reserve, tightest }
}

// Whether `order` needs a smaller reserve than `other`, and has amounts that a Plan can hold.
pub fn improves_on(order: [Step], other: [Step]) -> Bool {
  claim result
    == (fits_in_ints(order)
      and any level: Int { is_enough(order, level) and not is_enough(other, level) })

  if not needs_less(order, other) { return false }
  _ = measure(order) catch _ { return false }
  true
}

// Whether `order` needs a smaller reserve than `other`, however large they are.
pub fn needs_less(order: [Step], other: [Step]) -> Bool {
  claim result == any level: i128 { is_enough(order, level) and not is_enough(other, level) }

  deepest_dip(order).0 < deepest_dip(other).0
}

// The least that this order can start with, however large it is.
pub fn reserve_of(order: [Step]) -> i128 {
  claim is_enough(order, result) and not is_enough(order, result - 1)

  deepest_dip(order).0
}

// How far below its start the level goes, and the first step that takes it there.
fn deepest_dip(order: [Step]) -> (i128, Size?) {
  claim is_enough(order, result.0)
  claim match result.1 {
    some(at) => is_first_short(order, result.0 - 1, at)
    none => order.is_empty() and result.0 == 0
  }

  var deepest: i128 = 0, tightest: Size? = none, gained: i128 = 0
  for at, step in order {
    invariant gained == level_after(order[..at], 0)
    invariant deepest >= 0 and deepest + gained >= 0
    invariant every done in 0..at { order[done].fits(level_after(order[..done], deepest)) }
    invariant match tightest {
      some(found) => is_first_short(order, deepest - 1, found)
      none => at == 0 and deepest == 0
    }

    dip = demand_of(step) - gained
    if tightest is none or dip > deepest { (deepest, tightest) = (dip, at) }
    gained += step.change
  }

  (deepest, tightest)
}

// Whether a plan's reserve, levels and tightest step are right for its order.
pub spec fn Plan.is_accurate(self) -> Bool {
  is_enough(@order, @reserve)
    and (every less: Int {
      if less < @reserve { not is_enough(@order, less) }
    })
    and @levels.size == @order.size
    and (every at, level in @levels { level == level_after(@order[..at + 1], @reserve) })
    and match @tightest {
      some(at) => is_first_short(@order, @reserve - 1, at)
      none => @order.is_empty()
    }
}

// Whether the step at this position is the first to run short, starting from the reserve.
spec fn is_first_short(order: [Step], reserve: Int, at: Int) -> Bool {
  0 <= at < order.size
    and not order[at].fits(level_after(order[..at], reserve))
    and every done in 0..at { order[done].fits(level_after(order[..done], reserve)) }
}
