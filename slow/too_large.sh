#!/bin/sh
# Runs the built program, $PROGRAM, on models with more than a billion vertices or triangles. Run it
# by hand in an empty folder, with 12 GB free.
set -eu
trap 'rm -f city.obj' EXIT

lines() { yes "$2" | head -n "$1"; }

expect_refusal() {
  code=0
  found=$("$PROGRAM" pack city.obj 2>&1) || code=$?
  if [ "$code $found" != "1 partfinder: $1" ]; then
    echo "expected '$1', but got exit code $code and '$found'"
    exit 1
  fi
}

too_large='the model has more than a billion vertices or triangles'

# The face is fine, though its vertex's number doesn't fit in 32 bits.
{ echo 'f 1 1 4300000000'; lines 4300000000 v; } > city.obj
expect_refusal 'line 2: a vertex needs exactly three whole numbers'

# Each object has 1,002 lines, and a million of them reach the limit.
lines 1002005010 "$(echo o; lines 1000 'v 0 0 0'; echo 'f -1 -1 -1')" > city.obj
expect_refusal "line 1002000002: $too_large"

lines 1002005010 "$(echo o; echo 'v 0 0 0'; lines 1000 'f -1 -1 -1')" > city.obj
expect_refusal "line 1002000003: $too_large"

# Each object has 502 lines and a thousand triangles, as quads.
lines 502002510 "$(echo o; echo 'v 0 0 0'; lines 500 'f -1 -1 -1 -1')" > city.obj
expect_refusal "line 502000003: $too_large"
