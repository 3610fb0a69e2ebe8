#!/usr/bin/env python3
"""Runs the built program, $PROGRAM, on bad models that are long enough to be checked on several
cores. It runs in an empty folder."""
import random
from pathlib import Path

from helpers import Outcome, expect_every_way, generate

UNKNOWN_KEYWORD = "expected v, f, o, g, usemtl, mtllib, vt, vn, s or a comment"
BAD_VERTEX = "a vertex needs exactly three whole numbers"
CUT_OFF = "the last line has no line break, so the model may be cut off; if it's whole, add one"
MISTAKES = [
    ("V 0 0 0", UNKNOWN_KEYWORD),
    ("v 1.5 0 0", BAD_VERTEX),
    ("f 1 2", "a face needs three vertex numbers"),
    ("f 1 2 99999999", "a face names a vertex that doesn't exist"),
    ("f 1 1 1 99999999", "a face names a vertex that doesn't exist"),
    ("f 1 1 1 1 1", "a face has more than four corners, so export the model as triangles or quads"),
    ("vn 0 0 1f 1 2 3", "vt and vn take at most three numbers, and nothing else"),
    ("s off f 1 2 3", "s takes only on, off or a group's number"),
    ("usemtl br" + "\0" * 512, "a line has a zero byte, so the model may be damaged"),
]


def expect_refusal(lines, number, problem, ending="\n"):
    Path("bad.obj").write_text("\n".join(lines) + ending)
    expected = Outcome(1, b"", f"partfinder: line {number}: {problem}\n".encode(), packed=None)
    expect_every_way(expected, "bad.obj", core_counts=(1, 2, 4, 16))


# In both models, the first bad line is near the end of one core's section, and another is near the
# start of the next section.
model = ["v 0 0 0"] * 530_000 + ["f 1 2 530000"]
model[500_000 - 1] = "V 0 0 0"
expect_refusal(model, 500_000, UNKNOWN_KEYWORD)

model = ["v 0 0 0"] * 2_000_000
model[500_000 - 1] = "v 1.5 0 0"
model[530_000 - 1] = "f 1 2 3 4 5"
expect_refusal(model, 500_000, BAD_VERTEX)

# The city's faces name only vertices above them, so no spoiled line makes an earlier one bad.
rng = random.Random(1)
city = generate("make_city.py", 200).decode().splitlines()
for _ in range(10):
    model, problems = city.copy(), {}
    for index in rng.sample(range(len(city)), rng.randint(2, 30)):
        model[index], problems[index + 1] = rng.choice(MISTAKES)
    expect_refusal(model, *min(problems.items()))

# A cut is named only if no line above it is bad.
expect_refusal(city, len(city), CUT_OFF, ending="")
expect_refusal(model, *min(problems.items()), ending="")

# The last line ends one core's section, runs past its end, or begins the next.
SECTION_LINES = (1 << 22) // len("v 0 0 0\n")
for count, last in [(SECTION_LINES, "f 1 2 34"), (SECTION_LINES, "f 10 11 1"), (SECTION_LINES + 1, "s")]:
    expect_refusal(["v 0 0 0"] * (count - 1) + [last], count, CUT_OFF, ending="")
