# Notes

## Rules that always hold
If I name a last step, then wherever a rule compares a plan with other orders, only those that end with that step count. The *quick order*, which README.md describes, is then that of the other steps, followed by the last.

1. **The report is exact.** If I start with the reported reserve, I never run short, during a step or after it, and with any less that order does. The levels are the ones that I'll really see, and the tightest step has nothing to spare.
2. **The order is one that I allowed.** Each step that isn't done is in it exactly once, each chain keeps its order, and no step runs after the one that I named to run last.
3. **"Smallest" is true.** If a plan says that its reserve is the smallest, no order that keeps my chains needs less. I get the smallest if my chains don't join. With at most 20 steps left besides any last step, and amounts that stay inside an Int, I get it whatever the chains, and the plan says so.
4. **Planning does no harm.** A plan never needs more than the quick order, nor than the steps that are left as I listed them, if that keeps my chains. Searching never gets a plan refused, though the levels from my space may be.
5. **I can act on a verdict.** If I'm told that it fits, I never run short. If I'm told that it can't, no order that keeps my chains runs in my space. If I free what I'm told to, it fits, unless a level is then too large for an Int.
6. **Only joins leave me guessing.** If the chains of the steps that are left don't join, not counting any last step, and my amounts stay inside an Int, the floor is the smallest reserve, so the verdict is never *not known*.
7. **What fits goes on fitting.** If I run the first steps of an order that fits, and ask again with the level that I was told to expect, it still fits, unless a level is too large for an Int. I have to list the done steps, and then the rest in the last order that I was given.
8. **A refusal is real.** The problem is one that my input has, and any names in it are at fault. No input makes a call panic.
9. **Answers repeat.** The plan and the floor don't depend on my space, and the same input gives the same answer on any machine.
10. **I can ship.** A program that uses any of the package's calls can be released, even if its own claims rest on the package's.

## Other rules
- If an input has several faults, the first of these is reported: a repeated name, an unknown name in a chain, an unknown done step, an unknown last step, a cycle, a last step that was done too soon, any other that was, and a chain that goes on after the last step.
- The limits of 20 and 10,000 steps count every step that's left besides any last one, however few are linked.
- An unknown name has the same message wherever it was given: `no step is named "reboot"`.
- Names are compared byte for byte, and any text is a name.
- A chain with one step, or none, holds nothing back, and a chain may be given twice.
