# headroom
This Stet package orders steps that take from one stock and give back to it, so that they need as small a starting reserve as possible. For example, an upgrade's steps each need some disk space while they run, and then free some or leave some used. The package tells you which order to run them in, how much space to start with, and whether the space that you have is enough.

## Making a plan
Add the package to your program with `stet add DIR local/headroom`, where DIR is this folder. Then save this as src/main.stet, and run it with `stet run src/main.stet`.

```stet
import local/headroom { Step }

fn main() {
  steps = [
    Step { name: "rebuild index", need: 900, change: -50 },
    Step { name: "install", need: 500, change: -300 },
    Step { name: "remove old version", need: 0, change: 1000 },
  ]

  plan = headroom.plan(steps, [["install", "remove old version"]])
  Console.print("start with {plan.reserve}")
  for at, step in plan.order { Console.print("{step.name} leaves {plan.levels[at]}") }
  if plan.tightest is some(at) { Console.print("the tightest is {plan.order[at].name}") }
}
```
```text
start with 500
install leaves 200
remove old version leaves 1200
rebuild index leaves 1150
the tightest is install
```

A **step** has a name of its own. It holds `need` while it runs, and leaves the level `change` higher than it found it, so a negative change leaves some stock used. If it leaves more used than its need, the larger amount counts. A need can't be negative, so check one from outside with `Need.of(number)`.

A **chain** is the names of steps that have to run in that order. Other steps may run between them, chains may share steps, and you may give no chains. Chains **join** if a step waits for two others that could run in either order. Joins are what make the best order hard to find.

`plan` returns a `Plan`. So does `measure(steps)`, which reports on an order of your own without moving any step.

| Field | What it is |
|-|-|
| `order` | The steps, in the order to run them |
| `reserve` | The least that this order can start with |
| `levels` | The level after each step, starting from `reserve` |
| `tightest` | The position of the first step with nothing to spare, or none if there are no steps |
| `is_known_smallest` | True if no order that keeps the chains needs less. False only means that this isn't known, and `measure` always says false |

You get the smallest possible reserve, unless you have more than 20 steps and their chains join. Another order may then need far less, and `assess` looks harder for one.

## Does it fit?
`assess` also takes the space that you have now, and the names of any steps that are done. Their amounts are ignored, since your space already shows them. A space can't be negative, so check one from outside with `Space.of(number)`.

```stet
import local/headroom { Step }

fn main() {
  steps = [
    Step { name: "rebuild index", need: 900, change: -50 },
    Step { name: "install", need: 500, change: -300 },
    Step { name: "remove old version", need: 0, change: 1000 },
  ]

  chains: List<List<Text>> = [["install", "remove old version"]]
  found = headroom.assess(steps, chains, space: 480, done: ["rebuild index"])
  match found.verdict {
    :fits(spare, _) => Console.print("go ahead, with {spare} to spare")
    :cannot_fit(to_free) => Console.print("no order fits, so free {to_free}")
    :not_known(to_free) => Console.print("free {to_free} to be sure")
  }
}
```
```text
no order fits, so free 20
```

The answer has a `plan` for the steps that are left, a `floor` below which no order can run, and a `verdict`. The verdict is `:fits(spare, levels)` if your space is at least the plan's reserve, and those levels start from your space. It's `:cannot_fit(to_free)` if your space is below the floor, and `:not_known(to_free)` in between.

## What's proved
The compiler proves these rules for every input. They are claims in headroom.stet and src/proofs/answers.stet. "Any order" means any that keeps your chains, and ends with your [last step](#a-step-that-runs-last) if you name one.

**Of every plan:**
- If you start with the reported reserve, you never run short, during a step or after it. With any less, that order does. The levels and the tightest step are right.
- Each step that isn't done runs exactly once, each chain keeps its order, and no step runs after a last step.
- If the plan says that its reserve is the smallest, no order needs less.
- Every call comes to an end, and none panics.

**Of `plan`:**
- If the chains don't join, no order needs less. The plan says so if no step has two different steps just before it, as with no chains, separate ones or branching ones.
- With at most 20 steps besides any last one, no order needs less and the plan says so, unless a best order has amounts that don't fit in an Int.
- It never needs more than the steps do as you listed them, if that order keeps your chains, ends with any last step and has amounts that fit in an Int.
- Searching for a better order never makes a plan need more, and never gets it refused.
- With no chains and no last step, the steps that drain the stock run after all the others, and equally good steps stay in the order given. Two steps are equally good if neither drains the stock and they have the same need, or if both do and they give back the same amount when they end.

**Of `assess`:**
- If you're told that it fits, you never run short. If you're told that it can't, no order runs in your space.
- If you free just what you're told to, it fits with none spare.
- No order runs below the floor, and the plan says that it's the smallest exactly when it reaches the floor. Neither depends on your space.
- If the chains of the steps that are left don't join, not counting any last step, the plan reaches the floor, so the verdict is never `:not_known`. Leaving out done steps, or the last, never makes chains join.
- What fits goes on fitting, if you [ask again](#asking-again-partway-through) as shown below.

**Of refusals:** A bad name, a cycle, a step that's done too soon and a chain that goes on after the last step are always refused. Such a problem is always real, and its names are at fault. Amounts are only refused in [the cases below](#amounts-that-are-too-large).

The proofs take the claims of Stet's standard library and `random` as given, which Stet proves separately, and they assume that memory doesn't run out. They rest on no library claim that's only assumed. The rules that a plan is no worse than the order given, and no worse for a search, hold because the code compares the orders on every call.

## What's only tested
- **How good the answer is when the chains of more than 20 steps join.** Nothing proves how near the smallest the reserve is, or how high the floor is, and it can be far too low. `assess` has found the smallest reserve for every upgrade that the tests try, of up to 100 packages.
- **That two calls of yours agree.** `assess` needs no more than `plan` does for the steps that are left, and the steps before a last one get the order and the floor that they'd get alone. That's proved for the package's own list of the remaining chains, and tested for yours.
- **The details of an answer.** These are the rest of which order you get when several are as good, which fault is reported when there are several, and the wording of each problem.
- **Speed.** A plan of 20 steps takes under a second, and large inputs don't take quadratic time. `assess` takes under two seconds for 1,000 steps with a few links each, and for more, at most two seconds more than three calls of `plan`.
- **That a program which uses the package can be released.** test/caller.sh releases and runs this page's examples. If your own claims rest on the package's, your release proves those again, which takes about two minutes.

In case a claim says the wrong thing, the tests also compare many thousands of random plans with an exhaustive search, and plans of 200,000 steps with a second algorithm.

## Less common cases

### A step that runs last
Name it as `last`, as in `plan(steps, chains, last: "restart")` or `assess(steps, space: 700, last: "restart")`. It needs no chains to keep it there, though it may end some, and chains that only join at it don't count as joining.

The other steps are ordered as if it weren't there, but the report and the verdict are for the whole order, so the reserve may be larger. The floor is the others' floor, or what you'd have to start with for the last step to run after them, whichever is more. The plan says that it's the smallest if the others' plan would, or if the last step has nothing to spare.

### Asking again partway through
List the done steps, and then the rest in the last order that you were given. If it fitted, and you have the level that you were told to expect, it still fits, unless it's refused for a level that's too large for an Int. The new order may differ, so follow the latest.

```stet
import local/headroom { Space, Step }

fn main() {
  var steps: List<Step> = [
    Step { name: "rebuild index", need: 900, change: -50 },
    Step { name: "install", need: 500, change: -300 },
    Step { name: "remove old version", need: 0, change: 1000 },
  ]

  chains: List<List<Text>> = [["install", "remove old version"]]
  var done = List<Text>(), space: Space = 600
  while done.size < steps.size {
    found = headroom.assess(steps, chains, space, done)
    :fits(_, levels) = found.verdict else break

    // List the done steps, and then the rest in the order that was just given.
    steps.truncate(done.size)
    steps.extend(found.plan.order)

    next = found.plan.order[0]
    Console.print("{next.name} fits in {space}")  // Run it here.
    done.push(next.name)
    space = levels[0]
  }
}
```
```text
install fits in 600
remove old version fits in 300
rebuild index fits in 1300
```

If you list the steps another way, and more than 20 are left whose chains join, `assess` may not find so good an order again. `:fits` can then turn into `:not_known`.

### Input that's refused
A call fails with a `Problem`, which prints as a sentence. Faults count even among the done steps, but a done step may be named twice. `measure` can only fail with `:too_large`.

| Problem | When |
|-|-|
| `:duplicate_name(name)` | Two steps have one name. |
| `:unknown_step(name)` | No step has this name, which is in a chain, or is said to be done or to run last. |
| `:cycle(names)` | The chains put each of these steps before the next, and the last before the first. |
| `:done_too_soon(step, waits_for)` | `step` is done, and `waits_for`, which a chain has just before it, isn't. Or `step` is to run last, and `waits_for` is the first in your list that isn't done. |
| `:cannot_be_last(step, followed_by)` | `step` is to run last, and a chain has `followed_by` just after it. |
| `:too_large` | The reserve or a level doesn't fit in an Int. |

## How it works
`plan` first finds the **quick order**, which takes no search. Steps that don't drain the stock go first, from the smallest need. The others follow, from the one that gives back most of what it took (src/block.stet). A step that holds back a better one is fused with it, and they're ranked together (src/fuse.stet). The best step that no chain holds back always runs next (src/schedule.stet). If the order that you gave keeps the chains and needs less, it's taken instead.

The quick order is the best unless chains join. If they do, and there are at most 20 steps, `plan` searches all the orders (src/search.stet), and takes the best if it needs less.

If 21 to 10,000 steps are left, and the quick order needs more than the floor, `assess` tries to improve it (src/improve.stet). It keeps moving good steps ahead of worse ones, until it reaches the floor or has done a fixed amount of work. For an upgrade of 30 packages, `plan` asks for 2493 and `assess` for 1756.

Where the smallest reserve isn't known, the floor is what the steps would need if each waited only for the step just before it in the first chain that gives it one (src/floor.stet). So it helps to list the chains that matter most first.

A search of 20 steps took 0.1 to 0.2 s and 16 MB. The search in `assess` usually took under 0.2 s, and 0.6 s for the slowest of 300 shapes that were chosen to slow it. A million steps took `plan` 0.6 s with no chains, and 5 s with three million random links. `assess` took up to 2.4 times as long, and naming a last step made `plan` take up to 1.7 times as long.

### Amounts that are too large
`measure` and `plan` refuse the amounts exactly when their order's reserve, or one of its levels, doesn't fit in an Int. `plan` doesn't search for an order whose amounts would fit. `assess` only refuses them if `plan` would for the steps that are left, or if they fit and a level from your space is too large.

Searching never gets a plan refused. If the order that it finds is too large, even just because a last step raises the reserve, the quick order is used instead. Such a plan from `plan` only says that it's the smallest if a last step has nothing to spare.

### Finding your way around
headroom.stet has the calls and what they promise, src/ has the code that runs, and src/proofs/ has the lemmas. demo/main.stet is a longer example, which `stet run demo/main.stet` runs. AGENTS.md says more, for those who change the package.
