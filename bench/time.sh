# Times the three commands: sh bench/time.sh PROGRAM CITY.obj
# What they write goes beside the city.
set -eu
program=$1 base=${2%.obj}

timed() { /usr/bin/time -f "$2: %e s, %U s user, %S s system, %M KB" "$@"; }

rm -f "$base.parts" "$base.expanded.obj" "$base.list"
sync
timed "$program" pack "$2" --out "$base.parts" > "$base.report"
timed "$program" expand "$base.parts" --out "$base.expanded.obj"
timed "$program" list "$base.parts" > "$base.list"
