#!/usr/bin/env python3
"""Presses Ctrl-C while the built program, $PROGRAM, is saving. It runs in an empty folder."""
import os
import signal
import struct
import subprocess
import time
import zlib
from pathlib import Path

# One shape with many triangles and many placements, whose text of 4 GB takes a while to write.
COUNT = 15_000
header = b"PARTS 1\n" + struct.pack("<I3q4I", 4, 0, 0, 0, 1, 1, 0, 0)
mesh = struct.pack("<2I", 1, COUNT) + bytes(12 + 16 * COUNT)
body = header + mesh + struct.pack("<I", COUNT) + bytes(16 * COUNT) + b"\n"
Path("city.parts").write_bytes(body + struct.pack("<I", zlib.crc32(body)))
Path("city.obj").write_text("old")

# A job in the background inherits an ignored SIGINT.
signal.signal(signal.SIGINT, signal.SIG_DFL)
run = subprocess.Popen(
    [os.environ["PROGRAM"], "expand", "city.parts", "-o", "city.obj"], stderr=subprocess.PIPE
)
while len(os.listdir()) == 2 and run.poll() is None:
    time.sleep(0.001)
run.send_signal(signal.SIGINT)
_, message = run.communicate()
assert (run.returncode, message) == (-signal.SIGINT, b""), (run.returncode, message)
assert sorted(os.listdir()) == ["city.obj", "city.parts"], os.listdir()
assert Path("city.obj").read_text() == "old"
