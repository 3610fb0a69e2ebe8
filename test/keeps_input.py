#!/usr/bin/env python3
"""Points each output of the built program, $PROGRAM, at its input. It runs in an empty folder."""
import itertools
import os
import pty
import subprocess
from pathlib import Path

# The vt line makes pack print a warning.
MODEL = b"v 0 0 0\nv 4 0 0\nv 0 3 0\nvt 0 0\no a\nf 1 2 3\no b\nf 1 2 3\n"
REDIRECTIONS = [">> {}", "1<> {}", "2>> {}", "2<> {}", ">> {} 2>&1"]
OPTIONS = ["-o {}", "-o /dev/stdout 1<> {}", "-o /dev/stderr 2<> {}", "-o /dev/fd/3 3<> {}"]


def exit_code(line, stdin=subprocess.DEVNULL, stdout=subprocess.DEVNULL):
    return subprocess.call(f'"$PROGRAM" {line}', shell=True, stdin=stdin, stdout=stdout, stderr=stdout)


city = Path("city")
city.write_bytes(MODEL)
os.symlink("city", "soft")
os.link("city", "hard")
assert exit_code("pack city -o packed") == 0
packed = Path("packed").read_bytes()

for command, contents, outputs in [
    ("pack", MODEL, REDIRECTIONS + OPTIONS),
    ("expand", packed, REDIRECTIONS + OPTIONS),
    ("list", packed, REDIRECTIONS),
]:
    city.write_bytes(contents)
    for source, output, name in itertools.product(
        ["city", "soft", "/dev/stdin < city"], outputs, ["city", "soft", "hard"]
    ):
        line = f"{command} {source} {output.format(name)}"
        code = exit_code(line)
        assert city.read_bytes() == contents, f"{line} changed its input"
        assert code == 2, f"{line} exited with {code}"

# A terminal may be both the input and the output, since printing doesn't change what was typed.
keyboard, terminal = pty.openpty()
os.write(keyboard, MODEL + b"\x04")
assert exit_code("pack /dev/stdin -o typed", terminal, terminal) == 0
assert Path("typed").read_bytes() == packed
