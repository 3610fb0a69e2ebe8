#!/usr/bin/env python3
"""Runs the built program, $PROGRAM, on models with quads that are long enough to be read on several
cores. Each has to be packed exactly as its triangles are. It runs in an empty folder."""
import random
import re
from pathlib import Path

from helpers import expect_every_way, generate, outcome_of_pack

rng = random.Random(1)


def with_quads(model, share):
    """Joins about that share of the pairs that are a quad's halves from its first corner."""
    return re.sub(
        rb"f (\d+) (\d+) (\d+)\nf \1 \3 (\d+)\n",
        lambda pair: b"f %s %s %s %s\n" % pair.groups() if rng.random() < share else pair[0],
        model,
    )


def front(a, b, c):
    (ux, uy, uz), (vx, vy, vz) = ([to - start for start, to in zip(a, corner)] for corner in (b, c))
    return uy * vz - uz * vy, uz * vx - ux * vz, ux * vy - uy * vx


def halves_fold(a, b, c, d):
    return sum(one * other for one, other in zip(front(a, b, c), front(a, c, d))) < 0


def with_triangles(model):
    """Cuts each quad as README.md says."""
    points = [list(map(int, line.split())) for line in re.findall(rb"(?m)^v (.*)", model)]

    def halves(quad):
        a, b, c, d = (points[int(number) - 1] for number in quad.groups())
        first = int(halves_fold(a, b, c, d) and not halves_fold(b, c, d, a))
        a, b, c, d = quad.groups()[first:] + quad.groups()[:first]
        return b"f %s %s %s\nf %s %s %s\n" % (a, b, c, a, c, d)

    return re.sub(rb"f (\d+) (\d+) (\d+) (\d+)\n", halves, model)


def expect_same(triangles, share, *options):
    quads = with_quads(triangles, share)
    Path("quads.obj").write_bytes(quads)
    Path("triangles.obj").write_bytes(with_triangles(quads))
    expected = outcome_of_pack("triangles.obj", *options)
    assert expected.code == 0 and expected.packed and quads != triangles
    expect_every_way(expected, "quads.obj", *options)


city = generate("make_city.py", 200)
expect_same(city, 1)
expect_same(city, 0.5)
expect_same(generate("make_district.py", 600), 0.9, "--by-material")

# With its vertices first, the file is one block.
expect_same(b"".join(sorted(city.splitlines(True), key=lambda line: not line.startswith(b"v"))), 0.9)

# Concave quads, with coordinates of every size.
NOTCHED = b"o\nv 0 0 0\nv %d 1 0\nv %d 0 0\nv 1 6 0\nf %d %d %d\nf %d %d %d\n"
notched = b"".join(
    NOTCHED % (1 << i % 58, 2 << i % 58, *(4 * i + n for n in (1, 2, 3, 1, 3, 4))) for i in range(100_000)
)
expect_same(notched, 0.9, "--by-material")

# A quad ends one core's section, has only its fourth corner in the next, or begins the next.
PANE = b"o\nv 0 0 0\nv 6 0 0\nv 6 0 4\nv 0 0 4\n"
for bytes_inside in [10, 7, 0]:
    comment = b"#" * ((1 << 22) - len(PANE) - bytes_inside - 1) + b"\n"
    expect_same(comment + PANE + b"f 1 2 3\nf 1 3 4\n" + PANE + b"f 5 6 7\nf 5 7 8\n", 1)
