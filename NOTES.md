# Notes

## Rules that always hold
If I name a last step, then wherever a rule compares a plan with other orders, only those that end with that step count. The quick order is then that of the other steps, followed by the last.

1. If I start with the reported reserve, I never run short, either during a step or after it.
2. With any smaller reserve, that order runs short.
3. Each of my steps is in the order exactly once, unless I said that it's done.
4. Each of my chains keeps its order.
5. If I give no chains, or chains that don't join, no other order that keeps them needs a smaller reserve.
6. If a plan says that its reserve is the smallest, no order that keeps my chains needs less.
7. With at most 20 steps left besides any last step, and amounts that stay inside an Int, I get the smallest reserve, and the plan says so.
8. Searching never makes a plan need more than the quick order does, and never gets a plan refused. This is about the plan, and not the levels from my space.
9. If the order that I gave keeps my chains, the plan never needs more than `measure` reports for the steps that are left of it.
10. The levels are the ones that I'll really see, and the tightest step has nothing to spare.
11. If my input is refused, the problem is a real one, and any names in it are at fault. No input makes a call panic.
12. If I'm told that it fits, each step that's left runs once, in its chains' order, and I never run short.
13. If I'm told that it can't fit, no order that keeps my chains runs in my space.
14. If I free what I'm told to, it fits, unless a level is then too large for an Int.
15. The plan and the floor don't depend on my space, and the same input gives the same answer on any machine.
16. If I name a last step and get a plan, no step runs after it.
17. If I name none, my plan, floor and verdict are just what they'd be if no step could be named.
18. A program that uses any of the package's calls, as README.md shows them, can be released.
19. If the chains of the steps that are left don't join, not counting any last step, and my amounts stay inside an Int, the floor is the smallest reserve, so the verdict is never *not known*.
20. If it fits, and I run the first steps of that order, and ask again with the level that I was told to expect, it still fits, unless a level is too large for an Int. I have to list the done steps, and then the rest in the last order that I was given.

## Other rules
- With no chains, steps that are equally good to run next stay in the order that they were given.
- A plan of at most 20 steps takes under a second.
- `assess` takes under two seconds for up to 1,000 steps with a few links each, and for more, at most two seconds more than three calls of `plan`.
- If an input to `assess` has several faults, a bad name is reported first, then a cycle, then a last step that was done too soon, then any other that was, then a chain that goes on after the last step.
- The limits of 20 and 10,000 steps count every step that's left besides any last one, however few are linked.
- An unknown name has the same message wherever it was given: `no step is named "reboot"`.
- Names are compared byte for byte, and any text is a name.
- A chain with one step, or none, holds nothing back, and a chain may be given twice.
