#!/usr/bin/env python3
"""Runs the built program, $PROGRAM, on a mesh whose vertices were chosen so that multiplying by a
fixed number sends them all to one slot of a hash table. It runs in an empty folder."""
import itertools
import os
import subprocess

TRIANGLES = 200_000
inverse = pow(0xD6E8_FEB8_6659_FD93, -1, 2**64)
heights = (z for i in itertools.count() if (z := i * inverse % 2**64) < 10**18)
with open("crowded.obj", "w") as out:
    for _ in range(TRIANGLES):
        out.write("v 0 0 %d\nv 0 0 %d\nv 0 0 %d\nf -3 -2 -1\n" % tuple(itertools.islice(heights, 3)))

# It takes under a second, or minutes if each vertex is compared with all those before it.
report = subprocess.check_output([os.environ["PROGRAM"], "pack", "crowded.obj"], text=True, timeout=30)
assert report.splitlines()[1].split() == ["connected", "parts", f"{TRIANGLES:,}"], report
