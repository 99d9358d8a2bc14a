#!/bin/sh
# Adds the package to a new project, as its users do. What's proved in this folder can still be
# refused there, since an importer doesn't take all of the package's proofs on trust.
#
# Most of `stet add`'s time goes on the package's own `must` lines, which `stet prove` has already
# covered. So this adds a copy without them, and the program's own lines have to be proved of each
# call. slow/importer.sh adds the package as it is.
set -eu

package=$PWD
scratch=$(mktemp -d)
trap 'rm -rf "$scratch"' EXIT
mkdir "$scratch/copy" "$scratch/project"

if [ "${1:-}" = as-shipped ]; then
  source=$package
  warnings='may not terminate|could panic'
else
  source=$scratch/copy
  warnings='may not terminate'
  cp -R ./*.stet common picks proofs ruled tree "$source"
  rm "$source/laws.stet" "$source/proofs/laws.stet" "$source"/*/*.tests
  grep -v '^must ' corestretch.stet > "$source/corestretch.stet"
fi

cd "$scratch/project"
stet new . tool empty > /dev/null
stet add "$source" geo/corestretch > added.txt 2>&1 || { cat added.txt; exit 1; }
if grep -E "$warnings" added.txt; then
  echo "adding the package gives a warning, whose lines 'stet review --guards' lists"
  exit 1
fi

# This makes every call, on numbers that the prover can't know.
cat > every_call.txt <<'END'
import geo/corestretch { BadSample, Depth, DepthRange, Grade, Hole, Rules, Sample, Stretch }

// These were written before there were rules. A new failure, case or field would stop them.
fn build(samples: [Sample], cutoff: Grade) -> Hole fails BadSample { Hole.new(samples, cutoff) }

fn culprit(problem: BadSample) -> Sample {
  match problem {
    :no_length(sample) | :overlap(sample, _) => sample
  }
}

fn rebuilt(stretch: Stretch) -> Stretch {
  Stretch { from, to, length, average_grade, score } = stretch
  Stretch { from, to, length, average_grade, score }
}

fn main() {
  numbers = Env.args().filter_map(arg => arg.to_int())
  [a, b, c, d, e, f] = numbers else return
  from = Depth.of(a) else return
  to = Depth.of(b) else return
  grade = Grade.of(c) else return
  count = Size.of(d) else return
  hole = build([Sample { from, to, grade }], grade / 2) catch problem {
    Console.print("{problem} {culprit(problem)}")
    return
  }

  if hole.best(from, to) is some(stretch) { Console.print("{rebuilt(stretch)}") }
  Console.print("{hole.best_few(from, to, count)}")
  ranges = [DepthRange { from, to }, DepthRange { from: to, to: grade }]
  Console.print("{hole.best_few_among(ranges, count)}")

  // A range's depths needn't be tested first.
  if hole.best(e, f) is some(stretch) { Console.print("{stretch}") }
  Console.print("{hole.best_few(e, f, count)}")
  Console.print("{hole.best_few_among([DepthRange { from: e, to: f }], count)}")
  Console.print("{hole.cutoff} {hole.byte_size()}")

  rules = Rules { least_length: from, most_waste: to, top_cut: Grade.of(d) }
  ruled = Hole.with_rules([Sample { from, to, grade }], grade / 2, rules) catch problem {
    Console.print("{problem}")
    return
  }

  for stretch in ruled.best_few(from, to, count) {
    if ruled.uncut_average(stretch) is some(uncut) { Console.print("{uncut}") }
    if hole.uncut_average(stretch) is some(uncut) { Console.print("{uncut}") }
  }
}
END

# None of the package's claims is left for its importer to prove or assume. Some would be if a
# `proved require` named code that runs, in place of a spec function.
cp every_call.txt src/main.stet
stet prove > proved.txt 2>&1 || { cat proved.txt; exit 1; }
if grep -E '^(Proved|Assumed)' proved.txt; then
  echo "some of the package's claims are left for an importer to prove"
  exit 1
fi

# The package's promises hold in a program that asks for them.
printf 'must not panic\nmust terminate\n\n' | cat - every_call.txt > src/main.stet
stet prove

# Prints one of the README's blocks, given its language and its number.
block() {
  awk -v fence="\`\`\`$1" -v wanted="$2" \
    '/^```/ { is_inside = ($0 == fence && ++seen == wanted); next } is_inside' "$package/README.md"
}

# The README's examples are accepted in a program that mustn't panic, and print what it says.
for example in 1 2 3; do
  printf 'must not panic\n\n' > src/main.stet
  block stet $example >> src/main.stet
  stet prove
  stet run src/main.stet > printed.txt
  block text $example | diff - printed.txt
done
