#!/usr/bin/env python3
"""Runs the built program, $PROGRAM, with --by-material on 20,000 watertight buildings and on parts
with a million patches, and checks the result with none of its code. It runs in an empty folder."""
import os
import re
import subprocess
import sys
from collections import Counter
from pathlib import Path


def run(*arguments, **options):
    # Each run takes a second or two, or hours if each patch costs as much as its whole part.
    return subprocess.check_output([os.environ["PROGRAM"], *arguments], timeout=60, **options)


def pack(model, *options):
    lines = run("pack", model, "--out", "packed", *options, text=True).splitlines()
    report = {line[:21].strip(): int(line[21:].split()[0].replace(",", "")) for line in lines}
    assert report["bytes packed"] == os.path.getsize("packed"), report
    return report


def make_district(path, buildings, windows):
    script = Path(__file__).parent / "../bench/make_district.py"
    with open(path, "w") as out:
        subprocess.check_call([sys.executable, script, str(buildings), str(windows)], stdout=out)


def read_triangles(text):
    points, material, triangles = [None], None, Counter()
    for line in text.splitlines():
        keyword, *words = line.split()
        if keyword == b"v":
            points.append(tuple(words))
        elif keyword == b"usemtl":
            material = words[0]
        elif keyword == b"f":
            a, b, c = (points[int(word)] for word in words)
            triangles[material, min((a, b, c), (b, c, a), (c, a, b))] += 1
    return triangles


make_district("small.obj", 200, 40)
assert pack("small.obj", "--by-material")["patches shared"] == 200 * 81
assert read_triangles(run("expand", "packed")) == read_triangles(Path("small.obj").read_bytes())

# There are two roofs, and three sizes of window, each with a frame and a pane.
make_district("district.obj", 20_000, 2)
before, after = pack("district.obj"), pack("district.obj", "--by-material")
assert before["bytes saved"] == 0 and after["bytes with no sharing"] == before["bytes packed"], after
assert after["shared shapes"] == 8 and after["patches shared"] == 20_000 * 5, after
savings = re.findall(r"saves ([\d,]+) bytes", run("list", "packed", text=True))
listed = sum(int(saving.replace(",", "")) for saving in savings)
assert after["bytes lost to seams"] == listed - after["bytes saved"], after

expected, model = Path("packed").read_bytes(), Path("district.obj").read_bytes()
for cores in ["1", "3", "16"]:
    for path, piped in [("district.obj", None), ("/dev/stdin", model)]:
        run("pack", path, "--by-material", "-o", "again", input=piped, env={**os.environ, "STET_CORES": cores})
        assert Path("again").read_bytes() == expected, (cores, path)

# Each triangle of this row touches the next at a corner, and is in the other material.
MILLION = 1_000_000
with open("row.obj", "w") as out:
    for x in range(MILLION):
        out.write(f"v {x} 0 0\nv {x + 1} 0 0\nv {x} 1 0\nusemtl {x % 2}\nf -3 -2 -1\n")
report = pack("row.obj", "--by-material")
assert report["connected parts"] == 1 and report["patches shared"] == MILLION, report
assert report["bytes packed"] == 56 + 2 * (2 + 64) + 16 * MILLION, report

# A million materials meet at one corner, and no two patches are alike.
with open("fan.obj", "w") as out:
    out.write("v 0 0 0\n")
    for x in range(MILLION):
        out.write(f"v {x} 1 0\nv {x} 2 0\nusemtl {x}\nf 1 -2 -1\n")
pack("fan.obj")
expected = Path("packed").read_bytes()
assert pack("fan.obj", "--by-material")["patches shared"] == 0
assert Path("packed").read_bytes() == expected
