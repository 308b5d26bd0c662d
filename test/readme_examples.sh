#!/bin/sh
# Builds and runs README.md's examples, in a program that has added the package as a user would.

set -eu

work=$(mktemp -d)
trap 'rm -rf "$work"' EXIT
mkdir -p "$work/gaze/src"
cp ./*.stet "$work/gaze"
cp src/*.stet "$work/gaze/src"
readme=$PWD/README.md

stet new "$work/user" tool empty
cd "$work/user"
stet add ../gaze local/gaze

# Prints block number $2, of those in language $1.
block() {
  awk -v fence="\`\`\`$1" -v wanted="$2" \
    '/^```/ { inside = $0 == fence && ++seen == wanted; next } inside' "$readme"
}

# Runs example number $1, and expects it to print what README.md shows.
run_example() {
  block stet "$1" > src/main.stet
  stet build src/main.stet -o "$work/example"
  "$work/example" > "$work/output"
  block text "$1" | diff - "$work/output"
}

# Expects $2 of the output's lines to match $1.
expect_lines() {
  [ "$(grep -Ec "$1" "$work/output")" = "$2" ]
}

run_example 1
expect_lines '^pointer at' 3
expect_lines '^3[12][0-9], 1[78][0-9] of 1280 by 720$' 1
expect_lines '^2[56][0-9], 1[89][0-9] of 1024 by 768$' 1

run_example 2
expect_lines '^chose' 1
expect_lines '^chose 1 at' 1
expect_lines 'of 600ms on 1$' 3
