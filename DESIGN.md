# Design
## What rests on what
Each part uses only those in the rows below it. Any of them may name the public types in corestretch.stet, such as `Sample`, and ranges.stet asks a `Hole` for its `best`.

| Part | What it does |
|-|-|
| laws.stet | Says what must never go wrong. Nothing imports it. |
| corestretch.stet | Has the public calls and their claims, and chooses between tree/ and ruled/. |
| ranges.stet | Answers for several ranges of any hole. |
| tree/, ruled/ | Store and search a hole with no rules, and one with rules. Neither imports the other. |
| picks/ | Finds the best few from a way to find the best one, for ruled/ and ranges.stet. |
| proofs/ | Has the lemmas that don't sit beside their code. proofs/laws.stet is a part of laws.stet. |
| common/ | Has averages, points, and the layout that all the trees share. |
| rules.stet | Defines the words that the claims use. |

"Cut" always means the top cut. A range whose end is inside a stretch "clips" it.

## A hole with no rules
It's stored as the running total of the scores at each end of each sample that's above the cutoff, so the best stretch is the greatest rise in that total. Across missing core the total falls to its lowest yet, so crossing it never pays.

- tree/packed.stet is the way in. It chooses a point (common/point.stet) of 8 bytes, or of 16 if the depths reach 2^24 or the totals reach 2^38.
- tree/pack.stet packs the samples into points. All the poor rock between two rich samples becomes one step down.
- tree/tree.stet keeps a tree over blocks of 32 points in one list, with no links.
- tree/walk.stet has its node, which is just four positions: where the best beginning ends, where the best ending starts, and both ends of the best middle.
- tree/ranking.stet keeps the whole hole's stretches, best first, if it has at most 4,096 points and 512 stretches. tree/split.stet lists them.
- tree/search.stet builds those, and chooses how to answer a query.
- tree/by_ranking.stet takes the ranked stretches that are inside a range as they are. It searches only the one or two that the range clips (tree/clip.stet), and merges their parts into its list (tree/shortlist.stet).
- tree/by_tree.stet answers for a larger hole, or for more than 32 stretches.

Building takes linear time, after a sort if the samples are out of order. By the tree alone, each stretch that's reported takes logarithmic time. A ranked hole is usually faster than that, but if a range breaks one long stretch into many, `best_few` may search every piece.

## A hole with rules
It keeps every sample, since a stretch may end in poor rock. ruled/ruled.stet is the way in.

- ruled/totals.stet has the running total of the cut scores, and a second one of the metal that was cut away.
- ruled/slide.stet slides a window of the least length down the hole, stopping only where one of its ends meets a sample's. ruled/lengths.stet keeps a tree of those slides.
- ruled/zones.stet splits the hole at missing core, and at each run of waste that's too long.
- ruled/finder.stet keeps each zone's best stretch under a second tree, and only searches the zones that a range's ends clip.

Each stretch that's reported takes logarithmic time, whatever the rules and the unit of depth. Building takes n log n time, and works on a copy of the samples.

## Several ranges
They're searched in the same way with or without rules.

- ranges.stet sorts them, and keeps each one's best stretch under a tree (picks/tournament.stet).
- picks/few.stet takes the best, and searches what's left on each side of it. A hole with rules does that for one range too.

That takes one `best` for each range, and at most four more for each stretch, however the ranges overlap.

## Proofs
The steps for rules and several ranges are mostly beside their code. The others are here:

| File in proofs/ | What it shows |
|-|-|
| packing, trail | The points follow the samples, and their totals can't overflow. |
| profile, best | The running total at every depth, and how the bests of two neighbors combine. |
| solid, query | What a range's stretches are, and what each search promises of them. |
| ranks, shortlist | Counting puts each stretch in its own rank, and a query's list stays the best so far. |
| mirror, answers | The best rises in the total are the best stretches of real rock. |
| cutting | A top cut changes neither the waste nor the missing core, and takes away just the metal above it. |
| pooling | Several ranges have only one right answer, which pools their own if they don't overlap. |
| laws | The claims in corestretch.stet lead to the laws. |

A build keeps some guards that the proofs show can never fail.

Some code looks like a copy of what it checks: rules.stet, the laws' own terms, tests/plain.tests, and the scans in test/large.stet and bench/ground.stet. Keep each separate, or one slip would change both.

## Tests
A change has to pass `stet prove --thorough` and then `stet test --thorough --scripts`.

| Where | What's there |
|-|-|
| tests/ | The tests of the public calls, with a file for each feature. Each has worked examples and then random holes. Their helpers are rows.tests and drawn.tests, and plain.tests is the slow version that they compare with. |
| x.tests, beside x.stet | The tests of one module's own parts. |
| test/ | Programs and scripts, which Stet runs from a folder of that name when it's given `--scripts`. large.stet checks holes of millions of samples. importer.sh adds the package to a new project, and runs README.md's examples. |
| slow/ | What's too slow to run every time. test/importer.sh adds a copy without the package's tests, laws and own `must` lines. `sh slow/importer.sh` adds it as it is, so run that before a release. |
| bench/ | The programs behind README.md's times. Build them with `stet build`, and measure the whole table together. |
