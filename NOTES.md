# Notes

## Open questions about the spec
None.

## Rules that must always hold
1. Every stretch that I'm given meets my rules, and no stretch in my range that meets them scores more than the first.
2. Of stretches with the same score, I get the shorter, and then the shallower.
3. A stretch never crosses missing core, and never leaves my range, even to reach the least length.
4. An average grade is weighted by length, and counts the poor rock inside the stretch.
5. No rock is reported twice: the stretches of one query never overlap, even to reach the least length.
6. Samples that overlap or have no length are refused, and never quietly mended.
7. No depths, grades or rules within the limits can make a call overflow, panic or hang.
8. A hole with no rules pays nothing for them: it gives the same stretches, as fast and in as little memory.
9. With a list of one range, I get just the best few of that range.
10. With several ranges, every stretch lies inside one of them, and none that any of them offers scores more than the first.
11. The order in which I list my ranges never changes the answer.
12. An uncut average is always that of the asked hole's real grades between the two depths. I may be refused, but never for a stretch that the hole gave me.
13. No range can make a query panic, and reaching past the hole at either end never changes the answer.

## Other rules
- A range that begins or ends inside a sample cuts it there, and its grade is taken to be even along its length.
- In all three queries, a range's depths may be any whole numbers, in either order. Those that no sample could have hold no core, like any others that no sample covers.
- A stretch scores above 0. So a range with nothing above the cutoff gives no stretch.
- Each later stretch is the best that meets the rules in what the earlier ones left. So a stretch is never split or moved to raise the sum of the few.
- A ranking may be kept beside the tree, so long as the answers are the same.
- To reach the least length, a stretch may begin or end at any whole depth, in poor rock or inside a sample.
- Waste is rock below the cutoff, and not at it. Neighboring waste samples make one run, and only the part inside the stretch counts, in its middle or at an end. A run of exactly the limit is allowed.
- A grade above the top cut counts as the top cut, in the score and the average. The uncut average is of the real grades, and is weighted and rounded in the same way.
- A top cut that isn't above the cutoff is refused. That's the reason given even if a sample is bad too.
- The uncut average is a call on the hole, `hole.uncut_average(stretch)`, and not a field of `Stretch`.
- Ranges are never joined, even if they touch or overlap.
- Where ranges overlap, the better stretch is reported, and each range then offers the best in what's left of it.
- Two stretches touch only where joining them would hold too much waste, or where no one range holds them both.
- With or without rules, a query's time hardly grows with the samples in its ranges, and never with the unit of depth. The contrived slow hole in README.md is accepted.
- Adding the package to a project warns of no loop that may not terminate, and a program that imports it can forbid panics and endless loops.
