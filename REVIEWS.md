# Reviews

## 2027-01-08, at e49fbe5: no bug found
Everything was tried from a separate project, built with `stet build`. Adding the package to it gave no warning, and a caller there with `must not panic` and `must terminate` was proved.

- **Answers.** About 360,000 calls of `best`, `best_few` and `best_few_among` on 20,000 random holes matched a model written in Python for this review, uncut averages included. The holes had ties, missing core, shuffled samples, each mix of rules, and depths and grades up to the limits. They had up to 4,097 samples, or 70 with a least length or a waste limit. Ranges were reversed, empty, touching, nested and overlapping, and counts ran from 0 to 2^56.
- **Refusals.** A repeated sample, one inside another, one with no length and a top cut at the cutoff were each refused, with the right reason.
- **Times.** On eight awkward shapes of hole (level, alternating, growing, all waste and so on) of 4,000 and 1,000,000 samples, with and without rules, the best 5 or 32 took at most 13 µs. All 500,000 stretches of 50,000 overlapping ranges took 0.5 s. A range that cuts a ranked stretch into 2,000 pieces took at most 24 µs.

### For the owner to decide
These behave as README.md, NOTES.md or a signature says, but could hurt a user. The first two use the samples 300–400 at 2000, 400–600 at 9000 and 600–700 at 1000, and a cutoff of 500.

1. **Asking the wrong hole for an uncut average gives a wrong number, with no warning.** With a top cut of 5000, the stretch 400–600 has an uncut average of 9000. A hole built from the same samples with no top cut says 5000, the cut figure. A program that keeps several holes could publish that. Is a warning in README.md enough?
2. **Under a least length, ranges that overlap by one unit can lose a whole stretch.** With a least length of 200, the ranges 300–500 and 500–700 give 300–500 and then 500–700 (score 900000). Log the first as 300–501, and you get only 300–501, since the 199 that's left of the second is too short. This bears on the open question in NOTES.md: refusing such ranges would show the slip in the log.
3. **A count above 2^56 panics,** so `Int.max_value()` can't be passed to mean "all of them". `1 << 56` works. Should a larger count be accepted?
