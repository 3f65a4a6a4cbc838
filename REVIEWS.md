# Reviews

## 2027-01-08, at e8f6aed
**No bug was found.** The package was added to a separate program with `stet add`, and called from there.

- 24,000 random upgrades went through `plan` and `assess`, with many ties, odd names, amounts at the ends of an Int, done steps, last steps and faults. A separate model checked each order, report and verdict, and the smallest reserve for fewer than 12 steps. Each call with a last step was compared with the same call without that step.
- For 1,500 upgrades of 22 to 50 steps, `assess` with some done gave the same answer as for just the rest, and never needed more than `plan`.
- The limits of 20 and 10,000 steps were tried from both sides, with and without a last step, and so was the fall back on the quick order near the largest Int.
- Fan-ins, layers, long overlapping chains and ties were timed at up to 10,000 steps, and simpler shapes at a million. `assess` kept to the times in NOTES.md. Upgrades of up to 2,500 packages with a known best reserve all got it.

It left three questions for the owner. The limits of 20 and 10,000 steps stand, and the other two became rules 19 and 20 in NOTES.md.

## 2027-01-08, at 55f301e
**One bug was found.** No answer was wrong, but callers can't ship.

### Bug: a program that calls `plan` or `assess` can't be released
- **Input.** Make a program with `stet new caller tool`, empty its src/ and test/, and drop the starter's `limits` entry from package.stet. Add this package with `stet add DIR local/headroom`, save README.md's first example as src/main.stet, and run `stet release`.
- **The right answer.** It writes out/main, which prints what README.md shows. SPEC.md asks for a package that other programs import, and a release is how they ship. The example names no last step, and it does release with the package as it was before that ticket, at 2f39671.
- **What happened.** After about three minutes it exits with 1, and builds nothing: `release: FAILED: 4 claims aren't proved`. All four are in the caller's copy of this package, at src/ending.stet:18 (for the step at src/progress.stet:318) and src/proofs/ending.stet:112, 139 and 172. The caller's `stet prove` fails alike. A program that only calls `assess` fails with five claims, and one that only calls `measure` is released.
- **What didn't help.** It also fails with `--fresh`, with `--thorough`, with this package's proofs/ copied into the caller, from a release made by `stet publish`, and at 94500d3, before the proofs were pruned.
- **Where it doesn't show.** The caller's `stet run`, `stet build` and `stet prove deps` all pass, and so does `stet release` in this package.

### What else was tried
- The ticket's seven cases and README.md's examples give the answers shown.
- With no last step, 6,000 random upgrades got the same answers as at 2f39671. The times for 1,000 to 300,000 steps were the same too.
- 600 random upgrades got the same answers from a plain build, a development build and JavaScript. So did 16 tasks that made one call together.
- 317,400 combinations of three steps, two chains, done steps and a last step matched a separate model, in the reserve, the verdict, which fault is reported and its wording.
- For 600 upgrades, renaming the steps, scaling the amounts or giving each chain twice changed nothing else, and listing the steps in the plan's order never needed more.
- 420 shuffled upgrades with many joins were built from an order that fits. `assess` said that all of up to 1,000 steps fit, and 8 of 10 with 10,000 steps. The other two were `:not_known`.
- Long and similar names, dense or repeated links and large cycles weren't slow. The slowest of 300 shapes chosen to slow the search took 0.6 s, where README.md reports 0.2 s and NOTES.md allows two.

The bug has since been fixed (rule 18 in NOTES.md). The owner also settled the review's one question: a space is refused if a level from it doesn't fit in an Int.
