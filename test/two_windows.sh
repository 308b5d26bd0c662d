#!/bin/sh
# The driver never has a third window of pixels, even for a moment. A test in gaze.tests shows that
# a Driver has no room for one. This shows that its calls don't either: on any path, they take less
# stack than one window, and nothing from the heap.

set -eu

window_bytes=$((96 * 96))
work=$(mktemp -d)
trap 'rm -rf "$work"' EXIT

# A C library's build works out both. With --min, little else is on the stack, so there's a margin.
stet build --min --lib c test/probe/calls.stet -o "$work"

stack=$(sed -n 's/^#define calls_stet_own_stack //p' "$work/calls.h")
if ! [ "$stack" -lt "$window_bytes" ]; then
  echo "Room for a third window: a call takes $stack bytes of stack, and a window is $window_bytes."
  grep 'bytes of stack' "$work/calls.h"
  exit 1
fi

allocates=$(grep -o '"may_allocate":[a-z]*' "$work/calls.json" | sort -u)
if [ "$allocates" != '"may_allocate":false' ]; then
  echo "Room for a third window: a call may allocate."
  exit 1
fi

# The optimizer removes some copies that a development build may make. Only src/frames.stet can name
# the buffers, so it may copy nothing but a row of pixels, whether `copy` is written or implied.
implied=$(stet check src/frames.stet --copies)
if { sed 's|//.*||' src/frames.stet; echo "$implied" | grep '^src/'; } |
    grep -w copy | grep -v 'pixels\[[a-z_]*\]'; then
  echo "Room for a third window: src/frames.stet makes a copy."
  exit 1
fi

echo "No call takes more than $stack bytes of stack, or allocates."
