# Reviews

## 2027-01-08, at e8f6aed
**No bug was found.** The package was added to a separate program with `stet add`, and called from there.

- 24,000 random upgrades went through `plan` and `assess`, with many ties, odd names, amounts at the ends of an Int, done steps, last steps and faults. A separate model checked each order, report and verdict, and the smallest reserve for fewer than 12 steps. Each call with a last step was compared with the same call without that step.
- For 1,500 upgrades of 22 to 50 steps, `assess` with some done gave the same answer as for just the rest, and never needed more than `plan`.
- The limits of 20 and 10,000 steps were tried from both sides, with and without a last step, and so was the fall back on the quick order near the largest Int.
- Fan-ins, layers, long overlapping chains and ties were timed at up to 10,000 steps, and simpler shapes at a million. `assess` kept to the times in NOTES.md. Upgrades of up to 2,500 packages with a known best reserve all got it.

### For the owner to decide
No rule forbids these, and none makes a user run short, but each can hold up an upgrade that would fit. Steps are written as (need, change).

1. **An upgrade that fits can stop fitting when I ask again partway through.** For i from 0 to 11, take downloads d*i* (s, -s) with s = 1 + 12i % 100, followed by cleanups c*i* (0, 1 + 16i % 100). For each i in turn, give the chains [d*i*, c*i*], [d*i+1*, c*i*] and [d*i+2*, c*i*], counting round from d11 to d0. With space 75 it fits, and d10 runs first and leaves 54. With d10 done and space 54, the verdict is `:not_known(32)`, though the rest of the first order runs in 54. This happened to 10 of 240 random upgrades with many joins. Listing the steps in the first plan's order avoids it (rule 9). Should callers be told to do that, or should `assess` see to it?
2. **One more step can multiply the reserve.** Take index (900, -50), a (10, -10), b (10, -10) and cleanup (0, +1000), with the chains [a, cleanup] and [b, cleanup], and add steps (0, 0) that are in no chain. `plan` needs 20 for 20 steps, and 900 for 21. `assess` needs 20 for 10,000 steps, but for 10,001 and space 20 it says `:not_known(880)`. README.md gives both limits. Are they acceptable when so few steps are linked?
3. **A link that the others imply can lose a *can't fit*.** Take a (10, -10), b (500, -500), c (0, +1000), index (900, -50) and 17 steps (0, 0), with space 100. With the chains [a, b, c] and [a, c], the floor is 510 and it can't fit. With [a, c] listed first, the floor is 10 and the verdict is `:not_known(410)`, though nothing joins and 510 is the smallest. README.md says that the chains' order matters to the floor. Should it here?
