# Notes

## Open questions about the spec
- **What if a range begins or ends inside a sample?** The spec says "between any two depths", so the sample is cut there, and its grade is taken to be even along its length. The other reading is that only whole samples count.
- **What if nothing in the range is above the cutoff?** Then no stretch is reported, since reporting no rock scores 0 and is shorter than any stretch. So rock that is exactly at the cutoff isn't reported by itself. The other reading is to report the least poor rock.
- **Which stretches come after the first?** The spec only says that they are separate. Each is the best one in what the earlier ones left, by the same rule for ties. So a stretch is never split to raise the sum of the few.
- **Must every answer come from the tree?** The spec's method is taken to allow keeping answers beside it. Every hole has the tree, but one of ordinary size also keeps its own stretches ranked, and a query reads most of its answer from those. The answers are the same without the ranking, which takes about 30% of the memory and makes a whole deposit's queries about three times as fast.

## Rules that must always hold
1. No stretch in my range scores more than the first one that I'm given.
2. Of stretches with the same score, I get the shorter, and then the shallower.
3. A stretch never crosses missing core, and never leaves my range.
4. An average grade is weighted by length, and counts the poor rock inside the stretch.
5. No rock is reported twice: the stretches of one query never overlap.
6. Samples that overlap or have no length are refused, and never quietly mended.
7. No depths or grades within the limits can make a call overflow, panic or hang.
