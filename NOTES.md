# Notes

## Open questions
- **May other steps run between the members of a chain?** SPEC.md says both "intact" and "keep their internal order". We take the second as the rule, so they may. Steps that have to run back to back can be given as one step.
- **May chains share a step?** SPEC.md doesn't rule it out, so they may, and all of them are kept. Finding the best order is NP-hard then, so the reserve is exact for the order that's returned, but another order may need less.
- **Should `plan` search harder where chains join?** SPEC.md asks for a reserve that's as small as possible, but only promises the smallest with no chains. `plan` takes the better of its own order and the one given, and both can be far off. Two downloads (need 10, change -10) before a cleanup (0, +1000), and a separate index (900, -50), can run with 20. If the index is listed first, the plan needs 900. The alternatives are an exact search for small inputs, a field of `Plan` that says whether the reserve is known to be the smallest, or refusing chains that join.
- **Is what a step leaves used a part of its need?** We take it to be. If a step leaves more used than its need, the reserve covers the larger amount. If it came on top, a step that needs 500 and leaves 300 used would take 800, and not 500.
- **Should `plan` look for another order if the one that it chose has a level too large for an Int?** It doesn't, and fails with `:too_large`. Putting helpful steps first makes the levels high, so another order might have fitted.

## Rules that always hold
1. If I start with the reported reserve, I never run short, either during a step or after it.
2. With any smaller reserve, that order runs short.
3. Each of my steps is in the order exactly once.
4. Each of my chains keeps its order.
5. If I give no chains, or chains that don't join, no other order that keeps them needs a smaller reserve.
6. If the order that I gave keeps my chains, the plan never needs more than `measure` reports for it.
7. The levels are the ones that I'll really see, and the tightest step has nothing to spare.
8. If my input is refused, the problem is a real one, and any names in it are at fault. No input makes a call panic.

## Other rules
- The same input always gives the same plan. With no chains, steps that are equally good to run next stay in the order that they were given.
- Names are compared byte for byte, and any text is a name.
- A chain with one step, or none, holds nothing back, and a chain may be given twice.
