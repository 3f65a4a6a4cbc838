# Notes

## Open questions
None.

## Rules that always hold
1. If I start with the reported reserve, I never run short, either during a step or after it.
2. With any smaller reserve, that order runs short.
3. Each of my steps is in the order exactly once.
4. Each of my chains keeps its order.
5. If I give no chains, or chains that don't join, no other order that keeps them needs a smaller reserve.
6. If a plan says that its reserve is the smallest, no order that keeps my chains needs less.
7. With at most 20 steps, and amounts that stay inside an Int, I get the smallest reserve, and the plan says so.
8. Searching never makes a plan need more than the quick order does, and never gets an input refused.
9. If the order that I gave keeps my chains, the plan never needs more than `measure` reports for it.
10. The levels are the ones that I'll really see, and the tightest step has nothing to spare.
11. If my input is refused, the problem is a real one, and any names in it are at fault. No input makes a call panic.

## Other rules
- The same input always gives the same plan. With no chains, steps that are equally good to run next stay in the order that they were given.
- A plan of at most 20 steps takes under a second.
- Names are compared byte for byte, and any text is a name.
- A chain with one step, or none, holds nothing back, and a chain may be given twice.
