// A slow, plain reading of SPEC.md, which calls none of the package's code.

import headroom { Assessment, Need, Plan, Step }

// The amounts are small, so that generated steps often tie.
pub type SmallNeed = Int where 0 <= it <= 12
pub type SmallChange = Int where -9 <= it <= 9
pub data Amounts { need: SmallNeed, change: SmallChange }

pub fn step(name: Str, need: Need, change: Int) -> Step { Step { name, need, change } }

// Makes steps that are named by their positions.
pub fn numbered(amounts: [Amounts]) -> List<Step> {
  List.filled_by(amounts.size, at => step("{at}", amounts[at].need, amounts[at].change))
}

// Adds steps that neither need nor change anything, until there are this many.
pub fn padded(steps: [Step], count: Size) -> List<Step> {
  steps + List.filled_by(count - steps.size, at => step("idle {at}", 0, 0))
}

// Runs the steps, and returns the position of the first that takes the level below zero.
pub fn first_short(order: [Step], reserve: Int) -> Int? {
  var level = reserve
  for at, next in order {
    if level < next.need { return at }
    level += next.change
    if level < 0 { return at }
  }

  none
}

pub fn expect_accurate(plan: Plan) {
  expect first_short(plan.order, plan.reserve) is none
  if plan.tightest is some(at) {
    expect first_short(plan.order, plan.reserve - 1) == at
  } else {
    expect plan.order.is_empty() and plan.reserve == 0
  }

  expect plan.levels.size == plan.order.size
  var level = plan.reserve
  for at, next in plan.order {
    level += next.change
    expect plan.levels[at] == level
  }
}

// Finds the smallest reserve of any order that keeps the chains, if one does, by trying each next
// step from every set of finished ones that the chains allow. A set has a bit for each step.
pub fn smallest_reserve(steps: [Step], chains: [List<Text>] = []) -> Int? {
  require steps.size < 63

  waits_for = steps.map(each => set_before(each.name, steps, chains))
  var best = Map.of_pairs([(0, 0)])
  for _ in steps {
    var further = Map<Int, Int>()
    for done, so_far in best {
      var gained = 0
      for at, next in steps {
        if has_bit(done, at) { gained += next.change }
      }

      for at, next in steps {
        if has_bit(done, at) or (waits_for[at] & ~done) != 0 { continue }
        reserve = max(so_far, max(next.need - gained, -(gained + next.change)))
        after = done | (1 << at)
        further[after] = min(further.get(after) else reserve, reserve)
      }
    }

    best = further
  }

  best.get((1 << steps.size) - 1)
}

// The set of steps that some chain has anywhere before this name.
fn set_before(name: Str, steps: [Step], chains: [List<Text>]) -> Int {
  var set = 0
  for chain in chains {
    end = chain.find_last_where(each => each == name) else continue
    for at, other in steps {
      if chain[..end].has(other.name) { set |= 1 << at }
    }
  }

  set
}

fn has_bit(set: Int, at: Int) -> Bool { ((set >> at) & 1) == 1 }

pub fn names(steps: [Step]) -> List<Text> { steps.map(each => each.name) }

pub fn expect_same_steps(order: [Step], steps: [Step]) {
  expect order.sorted_by(each => each.name) == steps.sorted_by(each => each.name)
}

pub fn expect_valid(plan: Plan, steps: [Step], chains: [List<Text>]) {
  expect_accurate(plan)
  expect_same_steps(plan.order, steps)
  for chain in chains {
    expect names(plan.order).filter(name => chain.has(name)) == chain
  }
}

pub fn expect_smallest(plan: Plan, steps: [Step], chains: [List<Text>]) {
  expect_valid(plan, steps, chains)
  expect plan.reserve == smallest_reserve(steps, chains) and plan.is_known_smallest
}

// Checks a verdict against the plan and the floor that came with it.
pub fn expect_right_verdict(found: Assessment, space: Int) {
  reserve = found.plan.reserve
  match found.verdict {
    :fits(spare, levels) => {
      expect first_short(found.plan.order, space) is none and spare == space - reserve
      expect levels == levels_from(space, found.plan.order)
    }
    :cannot_fit(to_free) => { expect space < found.floor and space + to_free == reserve }
    :not_known(to_free) => {
      expect found.floor <= space < reserve and space + to_free == reserve
    }
  }
}

// A link into each step from the one just before it, in the first chain that has such a one.
pub fn first_links(chains: [List<Text>]) -> List<List<Text>> {
  var links = List<List<Text>>()
  for chain in chains {
    for at in 1..chain.size {
      if not links.any(link => link[1] == chain[at]) { links.push([chain[at - 1], chain[at]]) }
    }
  }

  links
}

// Whether some step has two just before it, and the chains lead from neither of those to the other.
pub fn has_join(chains: [List<Text>]) -> Bool {
  links = chains.flat_map(
    chain => List.filled_by(max(chain.size - 1, 0), at => (chain[at], chain[at + 1]))
  )
  links.any(
    ((a, next)) => links.any(
      ((b, other)) => next == other and not leads_to(a, b, links) and not leads_to(b, a, links)
    )
  )
}

fn leads_to(from: Str, to: Str, links: [(Text, Text)]) -> Bool {
  from == to or links.any(((earlier, later)) => earlier == from and leads_to(later, to, links))
}

// Whether some chain has this done step just after one that isn't done.
pub fn is_done_too_soon(name: Str, waits_for: Str, chains: [List<Text>], done: [Text]) -> Bool {
  done.has(name) and not done.has(waits_for) and any chain in chains {
    any at in 1..chain.size { chain[at - 1] == waits_for and chain[at] == name }
  }
}

fn levels_from(space: Int, order: [Step]) -> List<Int> {
  List.filled_by(order.size, at => space + order[..at + 1].sum(each => each.change))
}

pub fn without(gone: [Text], chains: [List<Text>]) -> List<List<Text>> {
  chains.map(chain => chain.filter(name => not gone.has(name)))
}

// The chains, and one more to the last step from each of the others.
pub fn with_chains_to(last: Str, steps: [Step], chains: [List<Text>]) -> List<List<Text>> {
  var all = copy chains
  for other in steps {
    if other.name != last { all.push([other.name, last]) }
  }

  all
}
