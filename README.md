# headroom
A Stet package that orders steps which take from one stock and give back to it, such as an upgrade's steps on a disk, so that they need as small a starting reserve as possible.

Add it to your program with `stet add DIR local/headroom`, where DIR is this folder.

```stet
import local/headroom { Step }

fn main() {
  steps = [
    Step { name: "rebuild index", need: 900, change: -50 },
    Step { name: "install", need: 500, change: -300 },
    Step { name: "remove old version", need: 0, change: 1000 },
  ]

  plan = headroom.plan(steps, [["install", "remove old version"]])
  Console.print("start with {plan.reserve}")
  for at, step in plan.order { Console.print("{step.name} leaves {plan.levels[at]}") }
  if plan.tightest is some(at) { Console.print("the tightest is {plan.order[at].name}") }
}
```
```text
start with 500
install leaves 200
remove old version leaves 1200
rebuild index leaves 1150
the tightest is install
```
demo/main.stet is a longer example. `stet build demo/main.stet -o tmp/demo` builds it.

## Using it
`plan(steps, chains)` chooses an order, and `chains` may be left out. `measure(steps)` reports on an order of your own. `assess` tells whether the steps fit in the space that you have, and has [its own section](#does-it-fit). Both `plan` and `assess` can be given [a step to run last](#a-step-that-runs-last).

- **A step** has a `name` of its own. It holds `need` while it runs, and leaves the level `change` higher than it found it: positive if it frees stock, and negative if it leaves some used. If it leaves more used than its need, the larger amount counts. A need can't be negative, so check one from outside with `Need.of(number)`.
- **A chain** is the names of steps that have to run in that order. Other steps may run between them, and chains may share steps.

`plan` and `measure` return a `Plan`:

| Field | What it is |
|-|-|
| `order` | The steps, in the order to run them |
| `reserve` | The least that this order can start with |
| `levels` | The level after each step of `order`, starting from `reserve` |
| `tightest` | The position in `order` of the first step with nothing to spare, or none if there are no steps |
| `is_known_smallest` | True if no order that keeps the chains needs less. False only means that this isn't known |

`plan` finds the smallest reserve, and says so, for **up to 20 steps** with any chains. It does at any size if no step has two different steps just before it, which includes having no chains. `measure` compares no orders, so it always says false.

Or they fail with a `Problem`, which for `measure` can only be the last of these:

| Problem | When |
|-|-|
| `:duplicate_name(name)` | Two steps have one name |
| `:unknown_step(name)` | A chain has a name that no step has, or such a name is said to be done, or to run last |
| `:cycle(names)` | The chains put each of these steps before the next, and the last before the first |
| `:done_too_soon(step, waits_for)` | Only from `assess`: `step` is done, and `waits_for`, which a chain has just before it, isn't. Or `step` is the last step, and `waits_for` is the first in your list that isn't done |
| `:cannot_be_last(step, followed_by)` | `step` is to run last, and a chain has `followed_by` just after it |
| `:too_large` | The order's reserve or one of its levels doesn't fit in an Int. `plan` doesn't look for another order just because of that, with [one exception](#a-step-that-runs-last) |

## Does it fit?
`assess(steps, chains, space, done)` takes the space that you have now, and the names of the steps that have already run. `chains` and `done` may be left out, as in `assess(steps, space: 700)`. A space can't be negative, so check one from outside with `Space.of(number)`.

```stet
found = headroom.assess(steps, [["install", "remove old version"]], 480, ["rebuild index"])
match found.verdict {
  :fits(spare, _) => Console.print("go ahead, with {spare} to spare")
  :cannot_fit(to_free) => Console.print("no order fits, so free {to_free}")
  :not_known(to_free) => Console.print("free {to_free} to be sure")
}
```
```text
no order fits, so free 20
```

Done steps are left out, and their amounts are ignored, since your space already shows them. A name that's given twice counts once.

**To ask again partway through, list the done steps, and then the rest in the last order that you were given.** If it fitted, and you have the level that you were told to expect, it then still fits, unless it's refused for a level that's too large for an Int. The new order may differ, so follow the latest.

```stet
chains: List<List<Text>> = [["install", "remove old version"]]
var listed = copy steps[..], done = List<Text>(), space: headroom.Space = 600
while done.size < listed.size {
  found = headroom.assess(listed, chains, space, done)
  :fits(_, levels) = found.verdict else break

  // List the done steps, and then the rest in the order that was just given.
  listed.truncate(done.size)
  listed.extend(found.plan.order)

  next = found.plan.order[0]
  Console.print("{next.name} fits in {space}")  // Run it here.
  done.push(next.name)
  space = levels[0]
}
```
```text
install fits in 600
remove old version fits in 300
rebuild index fits in 1300
```

A call can't know which order you were given before. So if you list the steps another way, and more than 20 are left whose chains join, it may not find so good an order again. `:fits` can then turn into `:not_known`, which tells you to free space that the earlier order doesn't need. In tests/resuming.tests, an upgrade that could go on in 54 is told to free 32 more.

`assess` returns an `Assessment`:

| Field | What it is |
|-|-|
| `plan` | A `Plan` for the steps that are left. It has `plan`'s order for them, unless one that needs less was found, not counting any last step. `is_known_smallest` is true exactly when its reserve equals the floor |
| `floor` | An amount below which no order that keeps the chains can run |
| `verdict` | `:fits(spare, levels)` if the space is at least the reserve, with the level after each step, starting from the space. `:cannot_fit(to_free)` if it's below the floor. Otherwise `:not_known(to_free)`. Freeing `to_free` lets this plan's order run |

The plan and the floor don't depend on the space. If the chains of the steps that are left don't join, not counting any last step, the floor is the smallest reserve and the plan reaches it, so the verdict is never `:not_known`. That holds at any size, however the chains are listed, and a link that the others imply isn't a join (src/joins.stet). The floor is also `plan`'s reserve wherever `plan` knows that it's the smallest. Otherwise the floor is what the steps would need if each waited only for the step just before it in the first chain that still gives it one (src/floor.stet), so it helps to list the chains that matter most first.

Repeated names, unknown names and cycles are refused as by `plan`, even among done steps. Amounts are `:too_large` if `plan` would refuse the steps that are left, or if they fit and a level from your space is too large for an Int.

### How far it searches
If **21 to 10,000 steps** are left, and `plan`'s order needs more than the floor, `assess` looks for a better one (src/improve.stet). With more steps, you get `plan`'s order.

Each round sweeps the order once in each direction of time. A sweep moves good steps ahead of worse ones, along with all that they wait for (src/sweep.stet). From the third round on, up to four steps are first pulled out of place, as a generator with a fixed seed picks them. It stops at the floor, after 1,000 rounds, or after about 100 million looks at a step or a link, whichever comes first. It reads no clock, so the answer is the same on any machine.

It needn't find the best order, though it has for every upgrade of packages that the tests try. For one of 30 packages, `plan` asks for 2493 and `assess` for 1756, and for one of 100, it's 4755 and 3318.

The search took at most 0.2 s. With a million steps, `assess` took up to 2.4 times as long as `plan`.

## A step that runs last
Name it as `last`, as in `plan(steps, chains, last: "restart")` or `assess(steps, space: 700, last: "restart")`. It needs no chains to keep it there, though it may end some.

- That step ends the order. The others come before it, in the order that the same call would give them if it weren't there. So it doesn't count toward the 20 or the 10,000 steps that are searched, and chains that only join at it don't count as joining.
- The reserve, the levels, the tightest step and the verdict are for the whole order.
- The reserve may be larger for it. Wherever this page compares a plan with other orders, only those that end with this step count.
- The floor is the other steps' floor, or what you'd have to start with for the last step to run after all their changes, whichever is more. The plan says that it's the smallest if the other steps' plan would, or if the last step has nothing to spare.
- A chain can't go on after it, even among done steps, and it can only be done if all the others are. The plan then has no steps.

There's one exception, so that searching never gets a plan refused. If a search chose the others' order, and the last step raises the reserve until a level is too large for an Int, they run in their [quick order](#how-plan-chooses) instead. That plan only says that it's the smallest if the last step has nothing to spare. If the quick order is too large as well, the amounts are refused.

With a million steps, naming one made `plan` take up to 1.7 times as long, and `assess` up to 1.2 times.

## How `plan` chooses
Helpful steps go first, from the smallest need. Those that drain the stock follow, from the one that gives back most of what it took (src/block.stet). A step that holds back a better one is fused with it, and they're ranked together (src/fuse.stet). Then the best step that no chain holds back always runs next (src/schedule.stet).

If the order that you gave keeps the chains, and `measure` gives it a smaller reserve, that's taken in its place. The result is the *quick order*, and it needs the smallest reserve unless chains join.

**If chains join,** so that a step waits for two others that could run in either order, the problem is NP-hard in general.
- With at most 20 steps, `plan` searches all the orders (src/search.stet). The quick order stands unless the best one needs less. If that better order has a level too large for an Int, the quick order stands too, and `is_known_smallest` is false.
- With more than 20, you get the quick order, and `is_known_smallest` is false. It keeps every chain, and its reserve is exact, but another order may need far less. So list the steps in the best order that you know, or put the steps that are waited for into one chain, so that nothing joins.

A search of 20 steps took 0.1 to 0.2 s, and its table takes 16 MB. Each step fewer halves both. Chains that don't join aren't searched.

A million steps took 0.6 s with no chains, 1.5 s in chains of ten, and 5 s with three million random links.

## What's proved
These rules are claims in headroom.stet, and hold for every input, except that those marked † are only proved for calls with no last step. Chains *join* if a step waits for two others that could run in either order. The *quick order* is the one that [`plan` finds without a search](#how-plan-chooses).

Of `plan`, with the first four proved of `measure` too:
- Starting with the reported reserve, the level never drops below zero, during a step or after it. Any smaller reserve fails for that order.
- The levels are right, and the tightest step is the first that would run short with one unit less.
- Amounts are refused exactly when the order's reserve or one of its levels doesn't fit in an Int. For `plan`, that's the order that it chose. †
- Every call comes to an end, and none panics.
- Each step is in the order exactly once, and each chain keeps its order.
- With no chains, or with chains of any length that don't join, no other order that keeps them needs a smaller reserve. Separate chains and branching ones never join.
- With at most 20 steps and any chains, no other order that keeps them needs a smaller reserve, and the amounts aren't refused. The one exception is if an order with the smallest reserve has amounts that don't fit in an Int.
- If `is_known_smallest` is true, no order that keeps the chains needs less. With at most 20 steps, it's true exactly when none does. At any size, it's true if no step has two different steps just before it. From `measure`, it's always false.
- If the quick order fits in Ints, there's a plan. A plan only has another order if there are at most 20 steps, and then it needs less, and the least that any order does. †
- With any chains, if the order that you gave keeps them, ends with any last step and fits in Ints, the reserve is no more than `measure` reports for that order.
- With no chains, the helpful steps, whose change is zero or more, come before all that drain the stock. †
- With no chains, equally good steps stay in the order given. Two steps are equally good if neither drains the stock and they have the same need, or if both drain it and give back the same amount when they end. †
- Names are refused exactly when one is repeated or unknown, and the name in the problem is such a one.
- A cycle is only reported if no order keeps the chains. Its names are all different, and the chains have each just before the next, and the last just before the first.

Of `assess`:
- If you're told that it fits, and you run the plan's order from your space, you never run short. The spare amount and the levels are right.
- If you're told that it can't fit, no order that keeps your chains runs in your space. None runs below the floor.
- If you free just what you're told to, it fits, with none spare.
- If it fits, and you run the first steps of that order, and ask again with the rest listed in that order and the level that you were told to expect, it still fits. That call can only be refused as `:too_large`.
- Whatever the verdict, each step that's left is in the order exactly once, each chain keeps its order, and the plan's reserve, levels and tightest step are right.
- It fits if your space is at least the reserve, can't fit if it's below the floor, and is otherwise not known. The plan says that it's the smallest exactly when its reserve equals the floor.
- If the chains of the steps that are left don't join, not counting any last step, the floor equals the reserve, and the verdict is never `:not_known`. Leaving out done steps, or the last, never makes chains join.
- The plan and the floor don't depend on the space.
- The order is the one that `plan` gives for what's left, or else needs less. If `plan` says that its reserve is the smallest, that's the floor. †
- A repeated name, an unknown name, a cycle or a step that's done too soon is always refused, and the names in such a problem are at fault.
- Amounts are refused only if `plan` refuses what's left, or if it fits and a level from your space is too large for an Int.
- Every call comes to an end, and none panics.

And if you name a last step:
- If you get a plan, no step runs after it. It ends the order, unless every step is done.
- The others have the order that they'd get without it. If the whole is then too large for Ints, they have their quick order instead. `plan` refuses the amounts exactly when that's too large as well.
- A plan from `plan` never needs more than the others' quick order followed by the last step. One from `assess` never needs more than `plan` does for what's left.
- The floor is the others' floor, or what you'd have to start with for the last step to run after them, whichever is more.
- The plan says that it's the smallest exactly if the last step has nothing to spare, or if the others keep the order that they'd get without it, and that plan would say so.
- A chain that goes on after it is always refused, and so is a last step that's done while others aren't. Each of those problems names the last step, and the step that follows it or the first that isn't done.

To follow the proof that the reserve is the smallest, read src/proofs/pool.stet (one fusion does no harm), src/proofs/forest.stet (what all the fusing leaves) and src/proofs/least.stet (so the best step can always go next). For the search, read src/proofs/search.stet, and for a last step, src/proofs/ending.stet. Asking again is in src/proofs/resuming.stet.

**Where the proofs stop.**
- Some rules compare your call with another, for what's left or without the last step. The proofs give that call the same steps and links, but don't say that its chains are listed as yours are, which can matter. So it's only tested that a call of your own agrees.
- They don't say how near the smallest the reserve is, if the chains of more than 20 steps join.
- They don't say how high the floor is, if chains join and `plan` doesn't know that its reserve is the smallest. It can then be far too low.
- They don't say which fault is reported if there are several.
- They assume that memory doesn't run out, and rely on the claims of Stet's standard library and its `random`, some of which are assumed there.

## What's only tested
- The rest of which order is returned, when several need the smallest reserve, such as that helpful steps go from the smallest need.
- That the steps before a last one get just the order and floor that they get from a call of your own without it. tests/last_step_random.tests makes both calls, for 4,000 random upgrades.
- That `assess` never needs more than your own call of `plan` for the steps that are left. tests/verdicts.tests makes both calls, for as many.
- That the floor is as high as the first links make it. tests/verdicts.tests checks that against an exhaustive search, and that a cycle has the same names as from `plan`.
- That `assess` finds better orders. tests/searching.tests expects the smallest reserve for upgrades of up to 100 packages, with random amounts and listed in any order, and for 200 small tangles.
- That `assess` takes under two seconds for 1,000 steps, and at most two seconds more than three calls of `plan` for more. test/assessing.stet times up to 100,000 steps, with and without a last step.
- That a program which uses the package can be released, without having to prove any of these claims again. test/caller.sh releases and runs this page's examples, and a program that makes every call. One whose own claims rest on these does prove them again, which takes about two minutes, and slow/claims.sh releases such a program.
- The wording of each problem.
- That 20 steps take under a second, and that chains that don't join aren't searched. test/small.stet times both.
- That large inputs don't take quadratic time. test/large.stet plans 200,000 steps with chains of twelve shapes, and each plan has a limit that's scaled to the machine.

The tests also check the proved rules by other means, in case a claim says the wrong thing. They compare the reserve with an exhaustive search, for 16,000 random cases of up to eight steps, 48 of up to 20 whose chains may join, and 300 of up to 60 whose chains don't. test/large.stet checks the order, levels, reserve and tightest step of each of its plans, and compares the reserve with a second algorithm's if no step has two different steps just before it.

`plan` is never worse than the order given, or than the quick order, because it compares their reserves as it runs, and `assess` is never worse than `plan` for the same reason. The exception for a last step is also found by trying the order. No other rule rests on a check of the answer at run time.
