# corestretch
Finds the richest continuous stretches of a drill hole between any two depths, allowing for the poor rock inside them. A sample scores its length times its grade above a cutoff, and a stretch scores the sum of its samples.

Add it to a Stet project with `stet add PATH/TO/THIS/FOLDER geo/corestretch`, and then:

```stet
import geo/corestretch { Hole, Sample }

fn main() {
  // Depths in centimeters, and gold in parts per billion.
  samples = [
    Sample { from: 4150, to: 4250, grade: 3400 },
    Sample { from: 4250, to: 4400, grade: 310 },
    Sample { from: 4400, to: 4450, grade: 9800 },
    Sample { from: 4520, to: 4600, grade: 5100 },  // The core just above this was lost.
  ]

  hole = Hole.new(samples, cutoff: 500)
  for stretch in hole.best_few(0, 5000, 3) {
    Console.print("{stretch.length} cm at {stretch.average_grade} ppb from {stretch.from} cm")
  }
}
```
```text
300 cm at 2922 ppb from 4150 cm
80 cm at 5100 ppb from 4520 cm
```
demo/main.stet goes a little further. Build and run it with `stet build demo/main.stet -o tmp/demo && tmp/demo`.

| Call | What it does |
|-|-|
| `Hole.new(samples, cutoff)` | Builds a hole from samples in any order. It fails with `BadSample` if two overlap, or one doesn't end below its start. For another cutoff, build another. |
| `hole.best(from, to)` | Returns the stretch with the highest score, or none if no rock there is above the cutoff. A tie goes to the shorter, and then to the shallower. |
| `hole.best_few(from, to, count)` | Returns up to `count` separate stretches, best first. Each is the best in what the earlier ones left. |
| `hole.byte_size()` | Says how much heap the hole holds. That leaves out the `Hole` itself, of about 150 bytes, and the allocator's rounding, which can add about a fifth to a small hole. |

A `Stretch` has `from`, `to`, `length`, `average_grade` and `score`.

- **Numbers are whole,** in units that you choose. A `Depth` is from 0 to 2^32 - 1, which is over 4,000 km in millimeters. A `Grade` is from 0 to 2^31 - 1, which holds pure metal in parts per billion. Passing a number outside these panics, so test what you read from a file with `Depth.of(n)` and `Grade.of(n)`.
- **Missing core** is any depth that no sample covers, however short. No stretch crosses it. Leave out core that wasn't assayed.
- **A range** may name its depths in either order, and may reach past the hole. If it ends inside a sample, the part that's in the range counts.
- **An average** is weighted by length, and rounded to the nearest whole number, with halves going up. The exact one is the cutoff plus `score / length`.

## How it works
The hole is stored as the running total of the scores at each end of each sample that's above the cutoff, so the best stretch is the greatest rise in that total. Across missing core the total falls to its lowest yet, so crossing it never pays.

- tree/pack.stet packs the samples into these points. All the poor rock between two rich samples becomes one step down.
- tree/point.stet puts a point in 8 bytes. It takes 16 in a hole whose depths reach 2^24 or whose totals reach 2^38.
- tree/tree.stet keeps a tree over blocks of 32 points in one list, with no links.
- tree/walk.stet has its node, which is just four positions: where the best beginning ends, where the best ending starts, and both ends of the best middle.
- tree/ranking.stet keeps the whole hole's stretches, best first, if it has at most 4,096 points and 512 stretches. A query (tree/search.stet) takes those that are inside its range as they are, and only searches the one or two that its ends cut. The tree alone answers for a larger hole, or when you ask for more than 32 stretches.

Building takes linear time, after a sort if the samples are out of order. By the tree alone, each stretch that's reported takes logarithmic time. A ranked hole is usually faster than that, but if a range cuts one long stretch into many, `best_few` may search every piece. The worst hole that we've made takes about 0.1 ms for 32 stretches.

## Speed and size
All times are for one core of a shared Xeon server, and drift by about a quarter with its load.

bench/load.stet builds a made-up gold deposit of 5,020 holes and 7.5 million samples at each of five cutoffs, and makes 13 million queries in all. That takes 0.25 s to build and 0.7 s to ask, or about a fifth longer without AVX-512. The holes hold 19 MB at the average cutoff, and 40 MB at the lowest.

bench/main.stet times random ranges of single holes, in millimeters:

| Samples | Bytes a sample | Building | `best` | `best_few`, for 5 | A plain scan for the best |
|-:|-:|-:|-:|-:|-:|
| 5 | 61 | 0.2 µs | 0.04 µs | 0.05 µs | 0.03 µs |
| 2,000 | 5.3 | 11 µs | 0.12 µs | 0.26 µs | 2.3 µs |
| 100,000 | 7.0 | 0.6 ms | 0.3 µs | 1.8 µs | 100 µs |
| 4,000,000 | 7.0 | 46 ms | 2.0 µs | 4.8 µs | 6,900 µs |
| 100,000, all above the cutoff | 17.2 | 1.1 ms | 0.4 µs | 2.1 µs | 120 µs |

## What's proved, and what's tested
**Proved,** for every hole, range and count, with either size of point and with or without the ranking:
- `Hole.new` refuses its samples exactly when two overlap or one doesn't end below its start, and names samples that have that fault.
- No rock in the range scores more than the stretch that `best` returns, unless it crosses missing core. A tie goes to the shorter, and then to the shallower. There's no stretch only if nothing there scores above 0.
- `best_few` begins with that same stretch, and each later one is the best in what the earlier ones left. It returns no more than you asked for, and fewer only when no rock above the cutoff is left.
- A stretch stays in the range, and never crosses missing core. No two of one query overlap, or even touch.
- A stretch's length, score and rounded average are those of your samples between its two depths, in whatever order you gave them.
- No call panics or runs forever. So no total overflows, and no index is out of range.

The claims are on `Hole.new`, `best` and `best_few` in corestretch.stet, in the words of rules.stet. laws.stet adds what must never go wrong, in other words, and that the two queries agree. Those three files are all that you need to read to judge them. The rest are steps on the way:

| File in proofs/ | What it shows |
|-|-|
| packing, trail | The points follow the samples, and their totals can't overflow. |
| profile, best | The running total at every depth, and how the bests of two neighbors combine. |
| solid, query | What a range's stretches are, and what each search promises of them. |
| ranks, shortlist | Counting puts each stretch in its own rank, and a query's list stays the best so far. |
| mirror, answers | The best rises in the total are the best stretches of real rock. |

**Where the proofs stop:** they say nothing of time or memory, including running out of it. They take the compiler and the claims of Stet's standard library, such as its sort's and its heap's, on trust.

**Only tested:** the wording of a refusal, that holes up to the limits above are ranked, and that `byte_size` is close to Stet's own estimate of a hole, and at most 8 bytes a sample for two large ones. Real memory and the times are only measured by hand. The tests also run the compiled code against a plain version that goes one unit of depth at a time (tests/plain.tests), and against a scan on holes of up to 4.7 million samples (test/large.stet). That would show a slip in rules.stet too.

**Checked at run time:** that the depths, grades and counts that you pass are in their ranges. A build also keeps some guards that the proofs show can never fail.

A program that imports the package can say `must not panic` and `must terminate` itself, as test/importer.sh checks. The first time on a machine, `stet add` takes about 40 s on four cores, and the program's `stet prove` about 10 s.
