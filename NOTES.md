# Notes

## Open questions about the spec
None.

## Rules that must always hold
1. Every stretch that I'm given meets my rules, lies inside one of my ranges and crosses no missing core, even to reach the least length. No other such stretch scores more than the first.
2. Of stretches with the same score, I get the shorter, and then the shallower.
3. No rock is reported twice: the stretches of one query never overlap, even to reach the least length.
4. An average is weighted by length, and counts the poor rock inside the stretch. An uncut one is always of the asked hole's real grades between the two depths. I may be refused it, but never for a stretch that the hole gave me.
5. The way that I write my ranges never changes the answer: not their order, not reaching past the hole at either end, and not giving a single range as a list of one.
6. Samples that overlap or have no length are refused, and never quietly mended.
7. No range at all, and no samples, cutoff, rules or count within their limits, can make a call overflow, panic or hang.

## Other rules
- A sample's grade is taken to be even along its length.
- A stretch is never split or moved to raise the sum of the few.
- Neighboring waste samples make one run, and only the part inside the stretch counts toward the limit.
- If the top cut and a sample are both bad, the refusal is of the top cut.
- Two stretches of several ranges touch only where joining them would hold too much waste, or where no one range holds them both.
- A query's time should hardly grow with the samples in its ranges, with or without rules. The owner accepts the contrived slow hole in README.md.
