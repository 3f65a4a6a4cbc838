// Improves an order by moving good steps ahead of worse ones, which never costs any reserve. It's
// an insertion sort by rank, in which a step that meets one that it waits for is fused with it, and
// they go on together. So unlike src/fuse.stet, it takes along all the steps before a join.

import ./block { Block, outranks }
import ./links { Links }
import ./stock { Step }

// Work is counted and not timed, so that the answer is the same on any machine. A unit is about one
// look at a step or a link.
pub data Budget { left: Size }

pub fn Budget.is_spent(self) -> Bool { @left == 0 }

fn Budget.spend(edit self, units: Size) { @left -= min(units, @left) }

// The steps as they're seen in one direction of time. An order that's best in one direction is the
// reverse of one that's best in the other, but a sweep finds different things in each.
pub type View { pub readonly blocks: List<Block>, pub readonly waits_for: List<List<Size>> }
  claim @waits_for.size == @blocks.size
  claim every awaited in @waits_for { are_below(awaited, @blocks.size) }
  claim every block in @blocks { block.is_within(1) }

internal fn View.forward(steps: [Step], links: Links) -> View {
  proved require links.before.size == steps.size
  claim result.blocks.size == steps.size

  View { blocks: steps.map(step => Block.of(step)), waits_for: links.before }
}

internal fn View.backward(steps: [Step], links: Links) -> View {
  proved require links.before.size == steps.size
  claim result.blocks.size == steps.size

  View { blocks: steps.map(step => Block.of(step).mirrored()), waits_for: links.after }
}

// The least level that the steps with these numbers can start at, in this order.
internal fn View.demand_of(self, order: [Size]) -> i128 {
  proved require are_below(order, @blocks.size)
  claim never panics

  var demand: i128 = 0
  for at, step in reverse order {
    invariant 0 <= demand <= (order.size - at) * (1 << 64)

    demand = max(@blocks[step].demand, demand - @blocks[step].change)
  }

  demand
}

// Steps that run back to back.
type Group { steps: List<Size>, block: Block }
  claim @block.is_within(@steps.size)

fn Group.then(take self, take next: Group) -> Group {
  Group { block: @block.then(next.block), steps: @steps + next.steps }
}

// What making a step's group costs, in a Budget's units.
const group_cost = 20

// Given an order that keeps the links, returns one that does too, and needs no more. Once the
// budget is spent, no more steps move.
internal fn View.sweep(self, order: [Size], edit budget: Budget) -> List<Size> {
  proved require are_below(order, @blocks.size)
  claim result.size == order.size and are_below(result, @blocks.size)
  claim never panics
  claim terminates

  var groups = List<Group>()

  // For each step, the last one whose group was found to wait for it.
  var awaited_by = List<Size?>.filled(@blocks.size, none)
  for done, step in order {
    invariant awaited_by.size == @blocks.size and size_of(groups) == done
    invariant every each in groups { are_below(each.steps, @blocks.size) }

    var group = Group { steps: [step], block: @blocks[step] }, at = groups.size
    budget.spend(group_cost)
    @mark_awaited(group.steps, step, edit awaited_by, edit budget)
    while at > 0 and outranks(group.block, groups[at - 1].block) and not budget.is_spent() {
      invariant awaited_by.size == @blocks.size and size_of(groups) + group.steps.size == done + 1

      at -= 1
      budget.spend(groups[at].steps.size)
      if groups[at].steps.any(other => awaited_by[other] == step) {
        budget.spend(groups.size - at)
        earlier = groups.remove(at)
        @mark_awaited(earlier.steps, step, edit awaited_by, edit budget)
        group = earlier.then(group)
      }
    }

    groups.insert(at, group)
  }

  groups.flat_map(group => group.steps)
}

// Puts the mark on each step that one of these waits for.
fn View.mark_awaited(self, steps: [Size], mark: Size, edit marks: [Size?], edit budget: Budget) {
  proved require are_below(steps, @blocks.size), marks.size == @blocks.size
  claim never panics

  for step in steps {
    budget.spend(@waits_for[step].size)
    for earlier in @waits_for[step] { marks[earlier] = mark }
  }
}

// Whether these are all numbers of steps, if there are so many.
pub spec fn are_below(steps: [Size], count: Int) -> Bool {
  every step in steps { step < count }
}

spec fn size_of(groups: [Group]) -> Int { groups.sum(group => group.steps.size) }
