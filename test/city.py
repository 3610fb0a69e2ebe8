#!/usr/bin/env python3
"""Runs the built program, $PROGRAM, on a city with ten thousand copies of one balcony, and checks
the result with none of the program's code. It runs in an empty folder."""
import random
from collections import Counter
from pathlib import Path

from helpers import pack, read_triangles, run, triangle

rng = random.Random(1)

# A box's corner i has bit 0 of i for x, bit 1 for y and bit 2 for z.
SIDES = [(0, 2, 3, 1), (4, 5, 7, 6), (0, 1, 5, 4), (2, 6, 7, 3), (0, 4, 6, 2), (1, 3, 7, 5)]


def box(low, high, material):
    corners = [tuple((low, high)[i >> axis & 1][axis] for axis in range(3)) for i in range(8)]
    return [
        (material, tuple(corners[i] for i in half))
        for a, b, c, d in SIDES
        for half in [(a, b, c), (a, c, d)]
    ]


def window(glass):
    return box((0, 0, 0), (900, 80, 100), "wood") + box((0, 0, 100), (900, 20, 1400), glass)


def mirrored(part):
    return [(material, tuple((-x, y, z) for x, y, z in corners[::-1])) for material, corners in part]


def write_copy(out, part, originals):
    """Writes the part in a new order, turned at random, somewhere on a map grid in millimetres."""
    points = list({corner for _, corners in part for corner in corners})
    rng.shuffle(points)
    numbers = {point: i - len(points) for i, point in enumerate(points)}
    for _ in range(rng.randrange(6)):
        about_x = rng.random() < 0.5
        points = [(x, -z, y) if about_x else (-y, x, z) for x, y, z in points]
    east, north = 400_000_000 + rng.randrange(10**7), 5_800_000_000 + rng.randrange(10**7)
    points = [(str(x + east), str(y + north), str(z)) for x, y, z in points]
    out.write("o part\n" + "".join("v %s %s %s\n" % point for point in points))
    for material, corners in rng.sample(part, len(part)):
        start = rng.randrange(3)
        face = [numbers[corner] for corner in corners[start:] + corners[:start]]
        out.write("usemtl %s\nf %d %d %d\n" % (material, *face))
        originals[triangle(material, *(points[number] for number in face))] += 1


# The privacy screen is at one end, so no turn makes a balcony into its mirror image.
balcony = (
    box((0, 0, 0), (3000, 1200, 150), "concrete")
    + box((0, 1150, 150), (3000, 1200, 1100), "steel")
    + box((0, 0, 150), (40, 1150, 2000), "wood")
)
repeated = [(balcony, 10_000), (mirrored(balcony), 500), (window("clear"), 900), (window("tinted"), 2)]
walls = [box((0, 0, 0), (9000, 12_000, 20_000 + i), "brick") for i in range(300)]
parts = [part for part, copies in repeated for _ in range(copies)] + walls
rng.shuffle(parts)
originals = Counter()
with open("city.obj", "w") as out:
    for part in parts:
        write_copy(out, part, originals)

report = pack("city.obj", "city.parts")
assert report["triangles"] == sum(originals.values()), report
assert report["connected parts"] == len(parts), report
assert report["parts compared fully"] == report["placements"] == len(parts) - len(walls), report

saving = 0
for part, copies in repeated:
    body = 12 * len({corner for _, corners in part for corner in corners}) + 16 * len(part)
    saving += copies * body - (12 + body + 16 * copies)
assert report["bytes saved"] == saving, report

listed = [shape.count("  copy ") for shape in run("list", "city.parts").split("shape ")[1:]]
assert sorted(listed) == sorted(copies for _, copies in repeated), listed

run("expand", "city.parts", "--out", "expanded.obj")
assert read_triangles(Path("expanded.obj").read_text()) == originals
assert pack("expanded.obj", "again.parts") == report
