# corestretch
This Stet package finds the richest continuous stretches of a drill hole between any two depths, allowing for the poor rock inside them. It's for programs that report a hole's assays, as in "3 m at 2.9 g/t from 41.5 m".

A sample scores its length times its grade above a cutoff, and a stretch scores the sum of its samples. So a stretch takes in poor rock only if the rock beyond more than pays for it. The answers are [proved](#whats-proved-and-whats-only-tested) to be the best that there are. Speed and memory aren't proved.

## Finding the best stretches
Add the package to your project with `stet add PATH/TO/THIS/FOLDER geo/corestretch`, which can take a minute or two the first time. Then build a hole from its samples, and ask it about a range of depths:

```stet
import geo/corestretch { Hole, Sample }

fn main() {
  // Depths in centimeters, and gold in parts per billion.
  samples = [
    Sample { from: 4150, to: 4250, grade: 3400 },
    Sample { from: 4250, to: 4400, grade: 310 },
    Sample { from: 4400, to: 4450, grade: 9800 },
    Sample { from: 4520, to: 4600, grade: 5100 },  // The core just above this was lost.
  ]

  hole = Hole.new(samples, cutoff: 500)
  for stretch in hole.best_few(0, 5000, 3) {
    Console.print("{stretch.length} cm at {stretch.average_grade} ppb from {stretch.from} cm")
  }
}
```
```text
300 cm at 2922 ppb from 4150 cm
80 cm at 5100 ppb from 4520 cm
```
A `Stretch` has `from`, `to`, `length`, `average_grade` and `score`. For a longer example, run `stet run demo/main.stet` in this folder.

| Call | What it does |
|-|-|
| `Hole.new(samples, cutoff)` | Builds a hole for one cutoff, from samples in any order. It fails with `BadSample` if two overlap, or one doesn't end below its start. |
| `Hole.with_rules(samples, cutoff, rules)` | Builds a hole that answers by [reporting rules](#reporting-rules). It also fails with `BadTopCut` if the top cut isn't above the cutoff. |
| `hole.best(from, to)` | Returns the stretch with the highest score, or none if no stretch scores above 0. A tie goes to the shorter, and then to the shallower. |
| `hole.best_few(from, to, count)` | Returns up to `count` separate stretches, best first. Each is the best in what the earlier ones left. |
| `hole.best_few_among(ranges, count)` | Does the same for [several ranges](#several-ranges), in one list. |
| `hole.uncut_average(stretch)` | Returns the average of this hole's real grades between the stretch's two depths, or none if it [refuses](#uncut-averages). |
| `hole.byte_size()` | Returns how much [memory](#memory) the hole holds. |

- **Numbers are whole,** in units that you choose. A `Depth` is from 0 to 2^32 - 1, which is over 4,000 km in millimeters. A `Grade` is from 0 to 2^31 - 1, which holds pure metal in parts per billion. A count is from 0 to 2^56.
- **A number outside its limits panics.** That's checked at run time for samples, cutoffs, rules, counts and any `Stretch` that you make. So test what you read from a file with `Depth.of(n)` and `Grade.of(n)`. To ask for every stretch, pass `1 << 56` and not `Int.max_value()`.
- **A range has no limits.** Its depths may be any whole numbers, in either order, so it may reach past either end of the hole. If it ends inside a sample, the part that's in the range counts.
- **Missing core** is any depth that no sample covers, however short, and no stretch crosses it. Leave out core that wasn't assayed.
- **An average** is weighted by length, and rounded to the nearest whole number, with halves going up. The exact one is the cutoff plus `score / length`.

## What's proved, and what's only tested
These are **proved** for every hole, set of rules, range and count within the limits above.

- **Bad input is refused, and nothing else is.** That means samples that overlap or don't end below their start, and a top cut that isn't above the cutoff. A refusal of samples names some that have the fault.
- **Every stretch is allowed.** It's inside one of your ranges, crosses no missing core, scores above 0, meets the rules, and overlaps no other stretch of the same query.
- **Its figures are right.** Its length, score and average are those of your samples, in whatever order you gave them, with any top cut applied.
- **It's the best that's left.** No allowed stretch in what the earlier ones left scores more, or wins a tie with it. So `best_few` begins with the stretch that `best` gives. Two stretches from `best_few` touch only where joining them would hold too much waste.
- **The list is complete.** You get no more than you asked for, and fewer only when no allowed stretch is left. With no rules, `best_few` then leaves out no rock in its range that's above the cutoff.
- **How you write your ranges doesn't matter.** Reordering them, repeating them or reaching past the hole never changes the answer, and a list of one range gives what `best_few` does.
- **A range that overlaps no other keeps its own stretches.** It adds only those that it would give alone, and one is left out only if the list is full of better ones.
- **An uncut average is real.** It's the rounded average of the asked hole's own grades, over core that's all there. You get one exactly when that hole could report those depths, so never a refusal for a stretch that it gave.
- **No call panics or runs forever.** Your own program can say `must not panic` and `must terminate`.

The proofs say nothing of time or memory, including running out of heap or stack. They take the compiler and the claims of Stet's standard library on trust. To judge them, read three files: corestretch.stet has the claims, rules.stet defines their words, and laws.stet says in other words what must never go wrong.

These are **only tested**:
- Ranges that overlap give the best of their own separate answers, whenever those answers share no rock.
- A refusal is worded as it should be.
- A small hole with no rules keeps its stretches ready ranked, which only affects speed and size.
- `byte_size` is close to Stet's own estimate, and the usual and the worst large holes keep to their sizes under [Memory](#memory).
- Another project can add the package with no warning of a loop, and this page's examples print what it shows.

The tests also compare the compiled code with a plain version that goes one unit of depth at a time, and with a scan on holes of up to 4.7 million samples. That would show a slip in rules.stet too. Real memory and the times are only measured by hand.

## Reporting rules
To report by rules such as "at least 2 m long, at most 3 m of waste in a row, grades cut to 30 g/t", build the hole with them:

```stet
import geo/corestretch { Hole, Rules, Sample }

fn main() {
  samples = [
    Sample { from: 1100, to: 1130, grade: 120_000 },  // A nugget, which is cut.
    Sample { from: 1130, to: 1400, grade: 50 },
    Sample { from: 1400, to: 1500, grade: 2500 },
    Sample { from: 1500, to: 1850, grade: 150 },  // Too much waste to cross.
    Sample { from: 1850, to: 1900, grade: 7000 },  // Too thin by itself.
    Sample { from: 1900, to: 2100, grade: 400 },
  ]

  rules = Rules { least_length: 200, most_waste: 300, top_cut: 30_000 }
  hole = Hole.with_rules(samples, cutoff: 500, rules: rules)
  for stretch in hole.best_few(0, 5000, 3) {
    Console.print("{stretch.length} cm at {stretch.average_grade} ppb from {stretch.from} cm")
    if hole.uncut_average(stretch) is some(uncut) { Console.print("  {uncut} ppb uncut") }
  }
}
```
```text
400 cm at 2909 ppb from 1100 cm
  9659 ppb uncut
200 cm at 2050 ppb from 1850 cm
  2050 ppb uncut
```

Each rule may be left out. With none, you get the hole that `Hole.new` builds, which pays nothing for rules in time or memory.

| Rule | What it means |
|-|-|
| `least_length`, a `Depth` | No stretch is shorter. A thin vein takes in the rock beside it, and is reported if it still scores above 0. So a stretch may begin or end at any whole depth. |
| `most_waste`, a `Depth` | No stretch holds a longer unbroken run of rock that's below the cutoff, in its middle or at an end. Rock exactly at the cutoff isn't waste, and 0 allows no waste. Two stretches may touch where joining them would break this rule. |
| `top_cut`, a `Grade` | A grade above this counts as this, in `score` and `average_grade`. |

**Under a least length, what an earlier stretch leaves may be too short to report,** and nothing tells you that rich rock was left out. With a least length of 200:
- **Ranges that overlap by one unit can cause it.** The ranges 300–500 and 500–700 may give a stretch each. But if 300–501 is a range and is reported whole, the 199 that's left of 500–700 gives nothing.
- **So can a tie that pads a vein toward its neighbor.** Take veins at 0–50 and 300–350, in even waste that's too long to cross. If the deeper is the richer, it's padded upward to 150–350, since a tie goes to the shallower. That leaves too little for the vein at 0–50, though 300–500 would have scored the same.

## Uncut averages
`uncut_average` reads only a stretch's two depths, so the stretch may come from any hole. The answer is always from the samples of the hole that you ask.

A hole answers for just those depths that it could itself report as a stretch, which is when `hole.best(from, to)` runs from the one to the other. That includes every stretch that it gave you. For all other depths it returns none:
- Some of the core between them is missing, or the stretch doesn't end below its start.
- They break this hole's rules, or don't score above 0 at its cutoff.
- A shorter part of them meets its rules and scores at least as much. So a hole with no rules refuses a stretch that another padded with poor rock.

To be sure of an answer, ask the hole that gave the stretch. A call takes about as long as `best`.

## Several ranges
To find the best stretches in just the host rock, list the depths where the hole passes through it:

```stet
import geo/corestretch { DepthRange, Hole, Sample }

fn main() {
  samples = [
    Sample { from: 0, to: 400, grade: 1300 },
    Sample { from: 400, to: 600, grade: 9000 },  // Rich, but not in the host rock.
    Sample { from: 600, to: 900, grade: 100 },
    Sample { from: 900, to: 1000, grade: 4500 },
  ]

  host_rock = [DepthRange { from: 0, to: 400 }, DepthRange { from: 600, to: 1200 }]
  for stretch in Hole.new(samples, cutoff: 500).best_few_among(host_rock, 5) {
    Console.print("{stretch.length} cm at {stretch.average_grade} ppb from {stretch.from} cm")
  }
}
```
```text
100 cm at 4500 ppb from 900 cm
400 cm at 1300 ppb from 0 cm
```

Each range offers the stretches that `best_few` would give for it, under any rules that the hole has, and the best come first.
- **Ranges are never joined.** Every stretch is inside one of them, so two stretches may touch where one range ends and the next begins.
- **Ranges that overlap report no rock twice.** Once a stretch is reported, each range offers the best in what's left of it. So a range that's repeated, or is inside another, adds nothing. Under a least length, what's left [may be too short](#reporting-rules).

## Speed
A query's time hardly grows with the samples in its ranges, and doesn't depend on the unit of depth. The exception is a small hole with no rules, where a range may break one long stretch into many. The worst such hole that we've made takes about 0.1 ms for 32 stretches.

bench/main.stet times random ranges. All of these times were measured together, on one core of a shared Xeon server whose speed drifts by a quarter or more with its load. The rules are 2 m long, 3 m of waste, and about one sample in 70 cut.

| Samples | Building | `best` | `best_few`, for 5 | `best_few_among`, for 5 of 5 ranges | A plain scan for the best |
|-|-:|-:|-:|-:|-:|
| 5 | 0.3 µs | 0.07 µs | 0.09 µs | 1.1 µs | 0.05 µs |
| 2,000 | 17 µs | 0.18 µs | 0.4 µs | 2.9 µs | 3.4 µs |
| 100,000 | 0.8 ms | 0.4 µs | 2.8 µs | 7.4 µs | 160 µs |
| 4,000,000 | 53 ms | 2.0 µs | 5.9 µs | 19 µs | 7,200 µs |
| 100,000, all above the cutoff | 1.6 ms | 0.6 µs | 3.5 µs | 8.6 µs | 160 µs |
| 2,000, with rules | 0.17 ms | 0.15 µs | 3.1 µs | 5.4 µs | |
| 100,000, with rules | 12 ms | 0.2 µs | 5.5 µs | 9.1 µs | |
| 4,000,000, with rules | 590 ms | 0.8 µs | 9.8 µs | 17 µs | |
| 4,000,000, with rules, unsplit | 390 ms | 5.7 µs | 19 µs | 53 µs | |

The last hole is slower to ask because no missing core or long waste splits it. Its samples are 1 mm long, and its least length is 200.

bench/load.stet builds a made-up deposit of 5,020 holes and 7.5 million samples at each of five cutoffs, and makes 13 million queries in all. That takes 0.3 s to build and 1.0 s to ask, or about a tenth longer without AVX-512.

## Memory
| Bytes a sample | With no rules | With rules |
|-|-:|-:|
| A usual large hole | at most 8 | at most 24 |
| A large hole that's all above the cutoff | 17 | |
| The worst large hole that we can make | 34 | 115 |
| The worst small hole, which also keeps a ranking | 62 | |

**The most that a hole holds is about 115 bytes a sample,** plus about 300 bytes. That takes missing core after each sample, and every sample above the top cut. The deposit in bench/load.stet holds 19 MB at the average cutoff, and 40 MB at the lowest.

These figures are `byte_size`, which counts the heap. It leaves out the `Hole` itself, of about 170 bytes, and the allocator's rounding, which can add up to about two fifths to a small hole. Building a hole also copies the samples for a while, if it has rules or they're out of order.

## Changing the package
DESIGN.md says how it works, where each part is, and how to test it.
