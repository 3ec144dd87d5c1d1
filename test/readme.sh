#!/bin/sh
# Follows README.md as a new user would: adds the package to an empty project, runs the first example,
# and compares what it prints. No other test sees the package from outside its own project.
set -eu

package=$PWD
scratch=$(mktemp -d)
trap 'rm -rf "$scratch"' EXIT

# Prints README.md's first block of this language.
first_block() {
  awk -v start='```'"$1" '$0 == start { inside = 1; next } inside && $0 == "```" { exit } inside' \
    "$package/README.md"
}

cd "$scratch"
stet new watch tool empty
cd watch
stet add "$package" quality/runrules

first_block stet > example.stet
first_block text > expected.txt
stet run example.stet > printed.txt
diff expected.txt printed.txt
