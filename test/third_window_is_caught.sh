#!/bin/sh
# two_windows.sh relies on what the compiler reports. This plants each kind of third window in a
# copy of the project, and expects that script to notice.

set -eu

work=$(mktemp -d)
trap 'rm -rf "$work"' EXIT
mkdir -p "$work/src" "$work/test/probe"
cp ./*.stet "$work"
cp src/*.stet "$work/src"
cp test/probe/calls.stet "$work/test/probe"
check=$PWD/test/two_windows.sh

# Gives Pair.count_above a new body, which makes `scratch` from $1 and then runs $2. The check has
# to fail, and print $3.
expect_caught() {
  sed '/^pub fn Pair.count_above/,/^}/d' src/frames.stet > "$work/src/frames.stet"
  cat >> "$work/src/frames.stet" <<END

pub fn Pair.count_above(self, lamp: Lamp, y: Int, level: u8) -> Int {
  var scratch = $1
  $2
  scratch[y].count(sample => sample > level)
}
END

  if output=$(cd "$work" && "$check" 2>&1) || ! echo "$output" | grep -q "third window: $3"; then
    printf 'A window made by `%s` was not caught.\n%s\n' "$1" "$output"
    exit 1
  fi
}

pixels='@frame_for(lamp).pixels'
clear_margin='for x in @window.columns..window_side { scratch[y][x] = 0 }'
expect_caught "copy $pixels" "$clear_margin" 'a call takes'
expect_caught "copy $pixels[..]" "$clear_margin" 'a call may allocate'

# The optimizer removes these two.
no_change='scratch[0][0] = scratch[0][0]'
expect_caught "copy $pixels" "$no_change" 'src/frames.stet makes a copy'
expect_caught '@first.pixels' "$no_change" 'src/frames.stet makes a copy'
