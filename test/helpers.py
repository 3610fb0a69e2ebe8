"""What the scripts here share. They run the built program, $PROGRAM, and use none of its code."""
import os
import subprocess
import sys
from collections import Counter
from dataclasses import dataclass, field
from pathlib import Path

# Each run takes a second or two, or hours if each patch costs as much as its whole part.
TIMEOUT = 60


def generate(script, *arguments):
    """Returns the model that a script in bench/ prints."""
    path = Path(__file__).parent / "../bench" / script
    return subprocess.check_output([sys.executable, path, *map(str, arguments)])


def run(*arguments):
    """Returns what the program prints. It has to succeed."""
    return subprocess.check_output([os.environ["PROGRAM"], *arguments], text=True, timeout=TIMEOUT)


def pack(model, packed, *options):
    """Returns the report's numbers by their labels."""
    lines = run("pack", model, "--out", packed, *options).splitlines()
    report = {line[:21].strip(): int(line[21:].split()[0].replace(",", "")) for line in lines}
    assert report["bytes packed"] == os.path.getsize(packed), report
    return report


@dataclass
class Outcome:
    code: int
    stdout: bytes
    stderr: bytes
    packed: bytes = field(repr=False)  # None if no file was written


def outcome_of_pack(model, *options, cores=4, piped=b""):
    """The run may fail, but it mustn't leave any file behind except its output."""
    out = Path("outcome.parts")
    out.unlink(missing_ok=True)
    other_files = set(os.listdir())
    done = subprocess.run(
        [os.environ["PROGRAM"], "pack", model, "-o", out, *options],
        input=piped,
        env={**os.environ, "STET_CORES": str(cores)},
        capture_output=True,
        timeout=TIMEOUT,
    )
    assert set(os.listdir()) - {out.name} == other_files, os.listdir()
    return Outcome(done.returncode, done.stdout, done.stderr, out.read_bytes() if out.exists() else None)


def expect_every_way(expected, model, *options, core_counts=(1, 3, 16)):
    """Expects one outcome of packing the model, from its file and a pipe, on each count of cores."""
    for path, piped in [(model, b""), ("/dev/stdin", Path(model).read_bytes())]:
        for cores in core_counts:
            found = outcome_of_pack(path, *options, cores=cores, piped=piped)
            assert found == expected, f"{path} on {cores} cores: expected {expected}, but got {found}"


def triangle(material, a, b, c):
    """It's the same whichever corner comes first."""
    return material, min((a, b, c), (b, c, a), (c, a, b))


def read_triangles(text):
    """Counts each of a model's triangles. A corner is its three words."""
    points, material, triangles = [None], None, Counter()
    for line in text.splitlines():
        keyword, *words = line.split()
        if keyword == "v":
            points.append(tuple(words))
        elif keyword == "usemtl":
            material = words[0]
        elif keyword == "f":
            triangles[triangle(material, *(points[int(word)] for word in words))] += 1
    return triangles
