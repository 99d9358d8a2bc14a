# Reviews
The owner has since settled items 1 to 6. README.md and NOTES.md say what holds today.

## 2027-01-08, at e49fbe5: no bug found
Everything was tried from a separate project, built with `stet build`. Adding the package to it gave no warning, and a caller there with `must not panic` and `must terminate` was proved.

- **Answers.** About 360,000 calls of `best`, `best_few` and `best_few_among` on 20,000 random holes matched a model written in Python for this review, uncut averages included. The holes had ties, missing core, shuffled samples, each mix of rules, and depths and grades up to the limits. They had up to 4,097 samples, or 70 with a least length or a waste limit. Ranges were reversed, empty, touching, nested and overlapping, and counts ran from 0 to 2^56.
- **Refusals.** A repeated sample, one inside another, one with no length and a top cut at the cutoff were each refused, with the right reason.
- **Times.** On eight awkward shapes of hole (level, alternating, growing, all waste and so on) of 4,000 and 1,000,000 samples, with and without rules, the best 5 or 32 took at most 13 µs. All 500,000 stretches of 50,000 overlapping ranges took 0.5 s. A range that cuts a ranked stretch into 2,000 pieces took at most 24 µs.

### For the owner to decide
These behave as README.md, NOTES.md or a signature says, but could hurt a user. The first two use the samples 300–400 at 2000, 400–600 at 9000 and 600–700 at 1000, and a cutoff of 500.

1. **Asking the wrong hole for an uncut average gives a wrong number, with no warning.** With a top cut of 5000, the stretch 400–600 has an uncut average of 9000. A hole built from the same samples with no top cut says 5000, the cut figure. A program that keeps several holes could publish that. Is a warning in README.md enough?
2. **Under a least length, ranges that overlap by one unit can lose a whole stretch.** With a least length of 200, the ranges 300–500 and 500–700 give 300–500 and then 500–700 (score 900000). Log the first as 300–501, and you get only 300–501, since the 199 that's left of the second is too short. This bears on the open question in NOTES.md: refusing such ranges would show the slip in the log.
3. **A count above 2^56 panics,** so `Int.max_value()` can't be passed to mean "all of them". `1 << 56` works. Should a larger count be accepted?

## 2027-01-08, at a433c30: no bug found
This looked where the review above didn't: larger holes with rules, other builds, real memory and several callers. The library was called from a separate project.

- **Larger holes.** 300,000 queries of all three kinds on 10,000 holes matched a model written in C++ for this review, which goes one unit of depth at a time. The holes had up to 60,000 samples under each mix of rules, with sizes around a batch's and the ranking's limits, and counts of 31, 32 and 33. Least lengths ran to just past the whole hole. Depths were scaled and shifted to end at 2^24 and near 2^32, and the answers moved with them.
- **Other builds.** Those answers were the same in a plain build, with `--no-avx512` and with `--dev`. A release matched the model on 45,000 more queries, and JavaScript on 18,000. The demo and bench/load.stet build and run from a fresh clone, and the benchmark's sizes are README.md's.
- **Times.** Seven shapes of 1,000,000 samples were tried under eight sets of rules, in two units of depth 2,000 times apart. Building took at most 0.25 s, and the best 5 at most 16 µs. Every stretch of 200,000 ranges that each cover half the hole took at most 0.8 s. Two million samples that were reversed, rotated, scattered or all listed twice were built or refused within 0.25 s.
- **Memory.** Programs that kept 200 to 200,000 holes used 7% to 47% more than their `byte_size`, the most with holes of 20 samples, where the `Hole` itself counts. Building, asking and dropping 500,000 holes, or 100,000 with rules, leaked nothing.
- **Several callers.** 64 tasks that shared one hole got the answers that one caller does.

### For the owner to decide
These follow gaps that README.md or NOTES.md names, and go on from the three above.

4. **Under a least length, padding one vein can hide another, though a tie would have kept both.** Take 0–50 at 5000, 50–300 at 0, 300–350 at 9000 and 350–700 at 0, with a cutoff of 500, a least length of 200 and a waste limit of 200. The best five of 0–700 are just 150–350 (score 350000), which leaves too little room for the vein at 0–50. Yet 300–500 scores the same, and would leave 0–200 (score 150000). The same hole upside down gives both veins. That's what the tie rule asks for, but nothing tells the user that a vein was left out. Should README.md warn of it?
5. **A range may reach past the bottom of the hole, but one that reaches above depth 0 panics.** So "500 on each side of this depth" works down the hole, and stops the program at a depth of 100, as `best_few(-400, 600, 5)` did. Should a range be cut at 0?
6. **A hole with rules and much missing core takes more memory than any figure in README.md.** With missing core after each of 1,000,000 samples, half of them rich, it took 62 bytes a sample. README.md gives 24 as usual and 41 as its high example, though it promises no limit.
