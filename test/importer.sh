#!/bin/sh
# Adds the package to a new project, as its users do. What's proved in this folder can still be
# refused there, since an importer doesn't take all of the package's proofs on trust.
set -eu

package=$PWD
project=$(mktemp -d)
trap 'rm -rf "$project"' EXIT
cd "$project"
stet new . tool empty > /dev/null
stet add "$package" geo/corestretch

# The README's example is accepted in a program that mustn't panic.
printf 'must not panic\n\n' > src/main.stet
sed -n '/^```stet$/,/^```$/p' "$package/README.md" | grep -v '^```' >> src/main.stet
stet prove
