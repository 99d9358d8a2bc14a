# corestretch
Finds the richest continuous stretches of a drill hole between any two depths, allowing for the poor rock inside them. A sample scores its length times its grade above a cutoff, and a stretch scores the sum of its samples.

Add it to a Stet project with `stet add PATH/TO/THIS/FOLDER geo/corestretch`, and then:

```stet
import geo/corestretch { Hole, Sample }

fn main() {
  // Depths in centimeters, and gold in parts per billion.
  samples = [
    Sample { from: 4150, to: 4250, grade: 3400 },
    Sample { from: 4250, to: 4400, grade: 310 },
    Sample { from: 4400, to: 4450, grade: 9800 },
    Sample { from: 4520, to: 4600, grade: 5100 },  // The core just above this was lost.
  ]

  hole = Hole.new(samples, cutoff: 500)
  for stretch in hole.best_few(0, 5000, 3) {
    Console.print("{stretch.length} cm at {stretch.average_grade} ppb from {stretch.from} cm")
  }
}
```
```text
300 cm at 2922 ppb from 4150 cm
80 cm at 5100 ppb from 4520 cm
```
demo/main.stet goes a little further. Build and run it with `stet build demo/main.stet -o tmp/demo && tmp/demo`.

| Call | What it does |
|-|-|
| `Hole.new(samples, cutoff)` | Builds a hole from samples in any order. It fails with `BadSample` if two overlap, or one doesn't end below its start. For another cutoff, build another. |
| `Hole.with_rules(samples, cutoff, rules)` | Builds a hole whose queries answer by [reporting rules](#reporting-rules). It also fails with `BadTopCut` if the top cut isn't above the cutoff. |
| `hole.best(from, to)` | Returns the stretch with the highest score, or none if none that meets the hole's rules scores above 0. A tie goes to the shorter, and then to the shallower. |
| `hole.best_few(from, to, count)` | Returns up to `count` separate stretches, best first. Each is the best in what the earlier ones left. |
| `hole.best_few_among(ranges, count)` | Returns the best `count` stretches of [several ranges](#several-ranges) in one list, or as many as there are. |
| `hole.uncut_average(stretch)` | Returns the average of this hole's real grades between the stretch's two depths, or none if it [refuses](#uncut-averages). |
| `hole.byte_size()` | Says how much heap the hole holds. That leaves out the `Hole` itself, of about 150 bytes, and the allocator's rounding, which can add up to about two fifths to a small hole. |

A `Stretch` has `from`, `to`, `length`, `average_grade` and `score`.

- **Numbers are whole,** in units that you choose. A `Depth` is from 0 to 2^32 - 1, which is over 4,000 km in millimeters. A `Grade` is from 0 to 2^31 - 1, which holds pure metal in parts per billion. Samples, cutoffs and rules have to keep to these. Passing a number outside them panics, so test what you read from a file with `Depth.of(n)` and `Grade.of(n)`.
- **Missing core** is any depth that no sample covers, however short. No stretch crosses it. Leave out core that wasn't assayed.
- **A range** may name any two whole numbers as its depths, in either order. So it may reach past either end of the hole, even above depth 0. If it ends inside a sample, the part that's in the range counts.
- **An average** is weighted by length, and rounded to the nearest whole number, with halves going up. The exact one is the cutoff plus `score / length`.

## Reporting rules
To report by rules such as "at least 2 m long, at most 3 m of waste in a row, grades cut to 30 g/t", build the hole with them:

```stet
import geo/corestretch { Hole, Rules, Sample }

fn main() {
  samples = [
    Sample { from: 1100, to: 1130, grade: 120_000 },  // A nugget, which is cut.
    Sample { from: 1130, to: 1400, grade: 50 },
    Sample { from: 1400, to: 1500, grade: 2500 },
    Sample { from: 1500, to: 1850, grade: 150 },  // Too much waste to cross.
    Sample { from: 1850, to: 1900, grade: 7000 },  // Too thin by itself.
    Sample { from: 1900, to: 2100, grade: 400 },
  ]

  rules = Rules { least_length: 200, most_waste: 300, top_cut: 30_000 }
  hole = Hole.with_rules(samples, cutoff: 500, rules: rules)
  for stretch in hole.best_few(0, 5000, 3) {
    Console.print("{stretch.length} cm at {stretch.average_grade} ppb from {stretch.from} cm")
    if hole.uncut_average(stretch) is some(uncut) { Console.print("  {uncut} ppb uncut") }
  }
}
```
```text
400 cm at 2909 ppb from 1100 cm
  9659 ppb uncut
200 cm at 2050 ppb from 1850 cm
  2050 ppb uncut
```

Each rule may be left out. With none, you get the hole that `Hole.new` builds, which pays nothing for rules in time or memory.

| Rule | What it means |
|-|-|
| `least_length`, a `Depth` | No stretch is shorter. A thin vein takes in the rock beside it, and is reported if it still scores above 0. So a stretch may begin or end at any whole depth. |
| `most_waste`, a `Depth` | No stretch holds a longer unbroken run of rock that's below the cutoff, in its middle or at an end. Rock exactly at the cutoff isn't waste, and 0 allows no waste. Two stretches may touch where joining them would break this rule. |
| `top_cut`, a `Grade` | A grade above this counts as this, in `score` and `average_grade`. |

**Under a least length, what an earlier stretch leaves may be too short to report,** and nothing tells you that rich rock was left out. With a least length of 200:
- **Ranges that overlap by one unit can cause it.** The ranges 300–500 and 500–700 may give a stretch each. But if 300–501 is a range and is reported whole, the 199 that's left of 500–700 gives nothing.
- **So can a tie that pads a vein toward its neighbor.** Take veins at 0–50 and 300–350, in even waste that's too long to cross. If the deeper is the richer, it's padded upward to 150–350, since a tie goes to the shallower. That leaves too little for the vein at 0–50, though 300–500 would have scored the same.

## Uncut averages
`uncut_average` reads only a stretch's two depths, so the stretch may come from any hole. The answer is always from the samples of the hole that you ask.

A hole answers for just those depths that it could itself report as a stretch, which is when `hole.best(from, to)` runs from the one to the other. That includes every stretch that it gave you. For all other depths it returns none:
- Some of the core between them is missing, or the stretch doesn't end below its start.
- They break this hole's rules, or don't score above 0 at its cutoff.
- A shorter part of them meets its rules and scores at least as much. So a hole with no rules refuses a stretch that another padded with poor rock.

To be sure of an answer, ask the hole that gave the stretch. A call takes about as long as `best`.

## Several ranges
To find the best stretches in just the host rock, list the depths where the hole passes through it:

```stet
import geo/corestretch { DepthRange, Hole, Sample }

fn main() {
  samples = [
    Sample { from: 0, to: 400, grade: 1300 },
    Sample { from: 400, to: 600, grade: 9000 },  // Rich, but not in the host rock.
    Sample { from: 600, to: 900, grade: 100 },
    Sample { from: 900, to: 1000, grade: 4500 },
  ]

  host_rock = [DepthRange { from: 0, to: 400 }, DepthRange { from: 600, to: 1200 }]
  for stretch in Hole.new(samples, cutoff: 500).best_few_among(host_rock, 5) {
    Console.print("{stretch.length} cm at {stretch.average_grade} ppb from {stretch.from} cm")
  }
}
```
```text
100 cm at 4500 ppb from 900 cm
400 cm at 1300 ppb from 0 cm
```

Each range offers the stretches that `best_few` would give for it, under any rules that the hole has. The highest score comes first, then the shorter, then the shallower. The ranges may be in any order.
- **Ranges are never joined.** Every stretch is inside one of them, so two stretches may touch where one range ends and the next begins.
- **Ranges that overlap report no rock twice.** Once a stretch is reported, each range offers the best in what's left of it. So a range that's repeated, or is inside another, adds nothing. Under a least length, what's left [may be too short](#reporting-rules).

## How it works
A hole with no rules is stored as the running total of the scores at each end of each sample that's above the cutoff, so the best stretch is the greatest rise in that total. Across missing core the total falls to its lowest yet, so crossing it never pays.

- tree/pack.stet packs the samples into these points. All the poor rock between two rich samples becomes one step down.
- common/point.stet puts a point in 8 bytes. It takes 16 in a hole whose depths reach 2^24 or whose totals reach 2^38.
- tree/tree.stet keeps a tree over blocks of 32 points in one list, with no links.
- tree/walk.stet has its node, which is just four positions: where the best beginning ends, where the best ending starts, and both ends of the best middle.
- tree/ranking.stet keeps the whole hole's stretches, best first, if it has at most 4,096 points and 512 stretches. A query (tree/by_ranking.stet) takes those that are inside its range as they are, and only searches the one or two that its ends cut. The tree alone answers for a larger hole, or when you ask for more than 32 stretches.

Building takes linear time, after a sort if the samples are out of order. By the tree alone, each stretch that's reported takes logarithmic time. A ranked hole is usually faster than that, but if a range cuts one long stretch into many, `best_few` may search every piece. The worst hole that we've made takes about 0.1 ms for 32 stretches.

A hole with rules keeps every sample, since a stretch may end in poor rock:

- ruled/totals.stet has the running total of the cut scores, and a second one of the metal that was cut away.
- ruled/slide.stet slides a window of the least length down the hole, stopping only where one of its ends meets a sample's. ruled/lengths.stet keeps a tree of those slides.
- ruled/zones.stet splits the hole at missing core, and at each run of waste that's too long.
- ruled/finder.stet keeps each zone's best stretch under a second tree, and only searches the zones that a range's ends cut.

Each stretch that's reported takes logarithmic time, whatever the rules and the unit of depth. Building takes n log n time, and works on a copy of the samples.

Several ranges are searched in the same way with or without rules:

- ranges.stet sorts them, and keeps each one's best stretch under a tree (picks/tournament.stet).
- picks/few.stet takes the best, and searches what's left on each side of it. A hole with rules does that for one range too.

That takes one `best` for each range, and at most four more for each stretch, however the ranges overlap.

## Speed and size
All times are for one core of a shared Xeon server, and drift by about a quarter with its load.

bench/load.stet builds a made-up gold deposit of 5,020 holes and 7.5 million samples at each of five cutoffs, and makes 13 million queries in all. That takes 0.25 s to build and 0.7 s to ask, or about a fifth longer without AVX-512. The holes hold 19 MB at the average cutoff, and 40 MB at the lowest.

bench/main.stet times random ranges of single holes, in millimeters:

| Samples | Bytes a sample | Building | `best` | `best_few`, for 5 | A plain scan for the best |
|-:|-:|-:|-:|-:|-:|
| 5 | 61 | 0.2 µs | 0.04 µs | 0.05 µs | 0.03 µs |
| 2,000 | 5.3 | 11 µs | 0.12 µs | 0.26 µs | 2.3 µs |
| 100,000 | 7.0 | 0.6 ms | 0.3 µs | 1.8 µs | 100 µs |
| 4,000,000 | 7.0 | 46 ms | 2.0 µs | 4.8 µs | 6,900 µs |
| 100,000, all above the cutoff | 17.2 | 1.1 ms | 0.4 µs | 2.1 µs | 120 µs |

With all three rules on (2 m long, 3 m of waste, and about one sample in 70 cut):

| Samples | Bytes a sample | Building | `best` | `best_few`, for 5 |
|-:|-:|-:|-:|-:|
| 2,000 | 23.5 | 0.17 ms | 0.15 µs | 3 µs |
| 100,000 | 23.4 | 12 ms | 0.2 µs | 5.5 µs |
| 4,000,000 | 23.5 | 600 ms | 0.8 µs | 10 µs |

A hole that no missing core or long waste splits is slower to ask. With 4,000,000 samples of 1 mm and a least length of 200, `best` takes 5 µs and `best_few` 17 µs.

**The most that a hole holds is about 115 bytes a sample,** plus about 300 bytes. That takes missing core after each sample, and every sample above the top cut. With no rules, the most is about 34 bytes a sample, or 62 in a hole that's small enough to be ranked.

`best_few_among`, for the best five of five ranges, takes about 1 µs with 2,000 samples, 2.6 µs with 100,000 and 6 µs with 4,000,000. With all three rules, that's 2, 3.6 and 6 µs, or 26 µs in that unsplit hole. These were measured on a day when the tables' times were about half of what they show.

## What's proved, and what's tested
These are **proved** for every hole, set of rules, range and count, as long as your samples, cutoff, rules and count are within their limits (see "Checked at run time" below).

Building a hole:
- Samples are refused exactly when two overlap or one doesn't end below its start. The refusal names samples that have that fault.
- A top cut that isn't above the cutoff is always refused. Nothing else is.

Every stretch that you're given:
- It stays in your range, crosses no missing core, and overlaps no other stretch of the same query.
- It scores above 0, has the least length, and holds no longer run of waste than the limit.
- Its length, score and rounded average are those of your samples between its two depths, with any top cut applied. The order in which you gave the samples doesn't matter.
- The hole that gave it never refuses its uncut average.

The uncut average of any stretch, from any hole:
- An answer is the rounded average of the asked hole's real grades between the two depths, and none of that core is missing.
- You get an answer exactly when that hole could report those depths as a stretch.

Which stretches you're given, of all those that meet the hole's rules and cross no missing core:
- `best` returns the one that scores most in the range. A tie goes to the shorter, and then to the shallower. It returns none only if none scores above 0.
- `best_few` begins with that same stretch, and each later one is the best in what the earlier ones left. Two only touch where joining them would hold too much waste.
- Each stretch from `best_few_among` is inside one of the ranges, and is the best that any of them has in what the earlier ones left. So no range has a stretch that scores more than the first.
- You get no more than you asked for, and fewer only when none that's left scores above 0. With no rules, that's when no rock above the cutoff is left.

Several ranges:
- With one range, `best_few_among` gives just what `best_few` does.
- Reordering or repeating the ranges never changes the answer.
- A range that overlaps no other adds only stretches that it would give by itself. One of those is left out only if the list is full of better ones.

A range may have any two depths, and reaching past the hole at either end never changes the answer.

No call panics or runs forever. So no total overflows, and no index is out of range.

The claims are on `Hole.new`, `Hole.with_rules`, `best`, `best_few`, `best_few_among` and `uncut_average` in corestretch.stet, in the words of rules.stet. laws.stet adds what must never go wrong, in other words, and that the queries agree. Those three files are all that you need to read to judge them. The rest are steps on the way. Those for rules and several ranges are mostly beside their code in ruled/ and picks/, and the others are here:

| File in proofs/ | What it shows |
|-|-|
| packing, trail | The points follow the samples, and their totals can't overflow. |
| profile, best | The running total at every depth, and how the bests of two neighbors combine. |
| solid, query | What a range's stretches are, and what each search promises of them. |
| ranks, shortlist | Counting puts each stretch in its own rank, and a query's list stays the best so far. |
| mirror, answers | The best rises in the total are the best stretches of real rock. |
| cutting | A top cut changes neither the waste nor the missing core, and takes away just the metal above it. |
| pooling | Several ranges have only one right answer, which pools their own if they don't overlap. |

**Where the proofs stop:** they say nothing of time or memory, including running out of it. They take the compiler and the claims of Stet's standard library, such as its sort's and its heap's, on trust.

**Only tested:**
- Ranges that overlap give the best of their own separate answers, whenever those answers share no rock.
- A refusal is worded as it should be.
- A hole with at most 4,096 points and 512 stretches is ranked, which only affects speed and size.
- `byte_size` is close to Stet's own estimate of a hole. For the usual large holes in the tests, it's at most 8 bytes a sample, or 24 with rules. For the worst that we know how to make, it's 34, or [115 with rules](#speed-and-size).

Real memory and the times are only measured by hand. The tests also run the compiled code against a plain version that goes one unit of depth at a time (tests/plain.tests), and against a scan on holes of up to 4.7 million samples (test/large.stet). That would show a slip in rules.stet too.

**Checked at run time:** that the depths and grades of your samples and rules, your cutoff, your count and the depths of a `Stretch` that you make yourself are within their limits. One that isn't panics. A range has no limits. The limits of a `Depth` and a `Grade` are given above. A count is from 0 to 2^56, so to ask for every stretch, pass `1 << 56` and not `Int.max_value()`. A build also keeps some guards that the proofs show can never fail.

A program that imports the package can say `must not panic` and `must terminate` itself, and `stet add` warns of no loop. test/importer.sh checks both from a separate project. To be quick, it adds a copy without the package's tests, laws and own `must` lines. `sh slow/importer.sh` does the same with the package as it is, so run that by hand before a release. The first time on a machine, `stet add` takes 40 to 80 s on four cores, and the program's `stet prove` 10 to 25 s.
