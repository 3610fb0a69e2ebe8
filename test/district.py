#!/usr/bin/env python3
"""Runs the built program, $PROGRAM, with --by-material on 20,000 watertight buildings and on parts
with a million patches, and checks the result with none of its code. It runs in an empty folder."""
import re
from pathlib import Path

from helpers import expect_every_way, generate, outcome_of_pack, pack, read_triangles, run

Path("small.obj").write_bytes(generate("make_district.py", 200, 40))
assert pack("small.obj", "packed", "--by-material")["patches shared"] == 200 * 81
assert read_triangles(run("expand", "packed")) == read_triangles(Path("small.obj").read_text())

# There are two roofs, and three sizes of window, each with a frame and a pane.
Path("district.obj").write_bytes(generate("make_district.py", 20_000, 2))
before, after = pack("district.obj", "packed"), pack("district.obj", "packed", "--by-material")
assert before["bytes saved"] == 0 and after["bytes with no sharing"] == before["bytes packed"], after
assert after["shared shapes"] == 8 and after["patches shared"] == 20_000 * 5, after
savings = re.findall(r"saves ([\d,]+) bytes", run("list", "packed"))
listed = sum(int(saving.replace(",", "")) for saving in savings)
assert after["bytes lost to seams"] == listed - after["bytes saved"], after

expected = outcome_of_pack("district.obj", "--by-material")
assert expected.code == 0 and expected.packed == Path("packed").read_bytes()
expect_every_way(expected, "district.obj", "--by-material")

# Each triangle of this row touches the next at a corner, and is in the other material.
MILLION = 1_000_000
with open("row.obj", "w") as out:
    for x in range(MILLION):
        out.write(f"v {x} 0 0\nv {x + 1} 0 0\nv {x} 1 0\nusemtl {x % 2}\nf -3 -2 -1\n")
report = pack("row.obj", "packed", "--by-material")
assert report["connected parts"] == 1 and report["patches shared"] == MILLION, report
assert report["bytes packed"] == 56 + 2 * (2 + 64) + 16 * MILLION, report

# A million materials meet at one corner, and no two patches are alike.
with open("fan.obj", "w") as out:
    out.write("v 0 0 0\n")
    for x in range(MILLION):
        out.write(f"v {x} 1 0\nv {x} 2 0\nusemtl {x}\nf 1 -2 -1\n")
pack("fan.obj", "packed")
expected = Path("packed").read_bytes()
assert pack("fan.obj", "packed", "--by-material")["patches shared"] == 0
assert Path("packed").read_bytes() == expected
