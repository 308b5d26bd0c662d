#!/bin/sh
# Builds and runs README.md's examples, in a program that has added the package as a user would.

set -eu

work=$(mktemp -d)
trap 'rm -rf "$work"' EXIT
mkdir -p "$work/gaze/src"
cp ./*.stet "$work/gaze"
cp src/*.stet "$work/gaze/src"
readme=$PWD/README.md

stet new "$work/user" tool empty
cd "$work/user"
stet add ../gaze local/gaze

# Runs example number $1, and expects $3 of its lines to match $2.
expect_lines() {
  awk -v wanted="$1" '/^```/ { inside = /stet/ && ++seen == wanted; next } inside' "$readme" \
    > src/main.stet
  stet build src/main.stet -o "$work/example"
  "$work/example" > "$work/output"
  cat "$work/output"
  [ "$(grep -c "$2" "$work/output")" = "$3" ]
}

expect_lines 1 '^pointer at' 3
expect_lines 2 '^chose' 1
grep -q '^chose 1 at' "$work/output"
grep -q 'of 600ms on 1$' "$work/output"
expect_lines 3 ' of ' 2
grep -Eq '^3[12][0-9], 1[78][0-9] of 1280 by 720$' "$work/output"
grep -Eq '^2[56][0-9], 1[89][0-9] of 1024 by 768$' "$work/output"
