# headroom
A Stet package that orders steps which take from one stock and give back to it, such as an upgrade's steps on a disk, so that they need as small a starting reserve as possible.

Add it to your program with `stet add DIR local/headroom`, where DIR is this folder.

```stet
import local/headroom { Step }

fn main() {
  steps = [
    Step { name: "rebuild index", need: 900, change: -50 },
    Step { name: "install", need: 500, change: -300 },
    Step { name: "remove old version", need: 0, change: 1000 },
  ]

  plan = headroom.plan(steps, [["install", "remove old version"]])
  Console.print("start with {plan.reserve}")
  for at, step in plan.order { Console.print("{step.name} leaves {plan.levels[at]}") }
  if plan.tightest is some(at) { Console.print("the tightest is {plan.order[at].name}") }
}
```
```text
start with 500
install leaves 200
remove old version leaves 1200
rebuild index leaves 1150
the tightest is install
```
demo/main.stet is a longer example. `stet build demo/main.stet -o tmp/demo` builds it.

## Using it
`plan(steps, chains)` chooses an order, and `chains` may be left out. `measure(steps)` reports on an order of your own.

- **A step** has a `name` of its own. It holds `need` while it runs, and leaves the level `change` higher than it found it: positive if it frees stock, and negative if it leaves some used. If it leaves more used than its need, the larger amount counts. A need can't be negative, so check one from outside with `Need.of(number)`.
- **A chain** is the names of steps that have to run in that order. Other steps may run between them, and chains may share steps.

Both calls return a `Plan`:

| Field | What it is |
|-|-|
| `order` | The steps, in the order to run them |
| `reserve` | The least that this order can start with |
| `levels` | The level after each step of `order`, starting from `reserve` |
| `tightest` | The position in `order` of the first step with nothing to spare, or none if there are no steps |
| `is_known_smallest` | True if no order that keeps the chains needs less. False only means that this isn't known |

`plan` finds the smallest reserve, and says so, for **up to 20 steps** with any chains. It does at any size if no step has two different steps just before it, which includes having no chains. `measure` compares no orders, so it always says false.

Or they fail with a `Problem`, which for `measure` can only be the last of these:

| Problem | When |
|-|-|
| `:duplicate_name(name)` | Two steps have one name |
| `:unknown_step(name)` | A chain has a name that no step has |
| `:cycle(names)` | The chains put each of these steps before the next, and the last before the first |
| `:too_large` | The order's reserve or one of its levels doesn't fit in an Int. `plan` doesn't look for another order just because of that |

## How it chooses
Helpful steps go first, from the smallest need. Those that drain the stock follow, from the one that gives back most of what it took (src/block.stet). A step that holds back a better one is fused with it, and they're ranked together (src/fuse.stet). Then the best step that no chain holds back always runs next (src/schedule.stet).

If the order that you gave keeps the chains, and `measure` gives it a smaller reserve, that's taken in its place. The result is the *quick order*, and it needs the smallest reserve unless chains join.

**If chains join,** so that a step waits for two others that could run in either order, the problem is NP-hard in general.
- With at most 20 steps, `plan` searches all the orders (src/search.stet). The quick order stands unless the best one needs less. If that better order has a level too large for an Int, the quick order stands too, and `is_known_smallest` is false.
- With more than 20, you get the quick order, and `is_known_smallest` is false. It keeps every chain, and its reserve is exact, but another order may need far less. So list the steps in the best order that you know, or put the steps that are waited for into one chain, so that nothing joins.

A search of 20 steps took 0.1 to 0.2 s, and its table takes 16 MB. Each step fewer halves both. Chains that don't join aren't searched.

A million steps took 0.6 s with no chains, 1.5 s in chains of ten, and 5 s with three million random links.

## What's proved
These are claims on `plan` in headroom.stet, and hold for every input. The first four are proved of `measure` too.
- Starting with the reported reserve, the level never drops below zero, during a step or after it. Any smaller reserve fails for that order.
- The levels are right, and the tightest step is the first that would run short with one unit less.
- Amounts are refused exactly when the order's reserve or one of its levels doesn't fit in an Int. For `plan`, that's the order that it chose.
- Every call comes to an end, and none panics.
- Each step is in the order exactly once, and each chain keeps its order.
- With no chains, or with chains of any length that don't join, no other order that keeps them needs a smaller reserve. Separate chains and branching ones never join.
- With at most 20 steps and any chains, no other order that keeps them needs a smaller reserve, and the amounts aren't refused. The one exception is if an order with the smallest reserve has amounts that don't fit in an Int.
- If `is_known_smallest` is true, no order that keeps the chains needs less. With at most 20 steps, it's true exactly when none does. At any size, it's true if no step has two different steps just before it. From `measure`, it's always false.
- If the quick order fits in Ints, there's a plan. A plan has that order, unless there are at most 20 steps and it has one that needs less, and the least of all.
- With any chains, if the order that you gave keeps them and fits in Ints, the reserve is no more than `measure` reports for that order.
- With no chains, the helpful steps, whose change is zero or more, come before all that drain the stock.
- With no chains, equally good steps stay in the order given. Two steps are equally good if neither drains the stock and they have the same need, or if both drain it and give back the same amount when they end.
- Names are refused exactly when one is repeated or unknown, and the name in the problem is such a one.
- A cycle is only reported if no order keeps the chains. Its names are all different, and the chains have each just before the next, and the last just before the first.

To follow the proof that the reserve is the smallest, read src/pool.stet (one fusion does no harm), src/forest.stet (what all the fusing leaves) and src/least.stet (so the best step can always go next). For the search, read src/proofs/search.stet.

**Where the proofs stop.** They assume that memory doesn't run out, and rely on the claims of Stet's standard library. They don't say how near the smallest the reserve is if the chains of more than 20 steps join, or which fault is reported if there are several.

## What's only tested
- The rest of which order is returned, when several need the smallest reserve, such as that helpful steps go from the smallest need.
- The wording of each problem.
- That 20 steps take under a second, and that chains that don't join aren't searched. test/small.stet times both.
- That large inputs don't take quadratic time. test/large.stet plans 200,000 steps with chains of ten shapes, and each plan has a limit that's scaled to the machine.

The tests also check the proved rules by other means, in case a claim says the wrong thing. They compare the reserve with an exhaustive search, for 16,000 random cases of up to eight steps, 48 of up to 20 whose chains may join, and 300 of up to 60 whose chains don't. test/large.stet checks the order, levels, reserve and tightest step of each of its plans, and compares the reserve with a second algorithm's unless the chains join.

`plan` is never worse than the order given, or than the quick order, because it compares their reserves as it runs. No other rule rests on a check of the answer at run time.
