#!/bin/sh
# Runs the built program, $PROGRAM, on a city that's long enough to be read and written on all cores.
# Every way in and out has to give the same bytes. It runs in an empty folder.
set -eu

python3 "$(dirname "$0")/../bench/make_city.py" 300 > city.obj
"$PROGRAM" pack city.obj -o city.parts > report
STET_CORES=1 "$PROGRAM" pack city.obj -o /dev/stdout 2> err | cmp city.parts -
cat city.obj | "$PROGRAM" pack /dev/stdin -o /dev/stdout 2> err | cmp city.parts -

# With its vertices first, the file is one block. With one vertex early, it's read again as one.
{ grep '^v' city.obj; grep -v '^v' city.obj; } > sorted.obj
"$PROGRAM" pack sorted.obj -o /dev/stdout 2> err | cmp city.parts -
awk 'NR == FNR { if ($2 == "building200") line = NR + 1; if (NR == line) vertex = $0; next }
  FNR == line - 2 { print vertex } FNR != line' city.obj city.obj > tangled.obj
"$PROGRAM" pack tangled.obj -o /dev/stdout 2> err | cmp city.parts -

"$PROGRAM" expand city.parts -o expanded.obj
"$PROGRAM" pack expanded.obj | cmp report -
"$PROGRAM" expand city.parts | cmp expanded.obj -
ln -s linked.obj link
"$PROGRAM" expand city.parts -o link
cmp expanded.obj linked.obj

echo 'f 1 2' >> city.obj
if "$PROGRAM" pack city.obj 2> err; then exit 1; fi
grep -q "line $(grep -c '' city.obj): a face needs" err
