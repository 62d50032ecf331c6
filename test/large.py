#!/usr/bin/env python3
"""Runs the built program on 10,000 modules, far more than a real controller has."""
import fcntl
import json
import os
import pty
import select
import struct
import subprocess
import termios
import time

PROGRAM = os.environ["PROGRAM"]
RAILS, SLOTS = 100, 100


def edit(keys):
    """Types the keys into the editor, and waits for it to quit."""
    terminal, child_end = pty.openpty()
    fcntl.ioctl(terminal, termios.TIOCSWINSZ, struct.pack("HHHH", 24, 80, 0, 0))
    child = subprocess.Popen([PROGRAM, "plant"], stdin=child_end, stdout=child_end)
    deadline = time.monotonic() + 120
    output = b""
    while child.poll() is None:
        if time.monotonic() > deadline:
            child.kill()
            raise SystemExit("the editor didn't quit")
        if select.select([terminal], [], [], 0.05)[0]:
            output += os.read(terminal, 65536)
        if keys and b"Rail Planner" in output:
            os.write(terminal, keys)
            keys = b""
    assert child.returncode == 0, child.returncode


def sheet(name):
    return subprocess.check_output([PROGRAM, "plant", "--print", name], text=True)


edit(b"Iyq")
with open("plant/plan.json") as file:
    plan = json.load(file)
plan["rails"] = [
    {
        "name": f"R{rail}",
        "length_mm": 2500,
        "modules": [{"id": rail * SLOTS + slot + 1, "part": "DI16"} for slot in range(SLOTS)],
    }
    for rail in range(RAILS)
]
with open("plant/plan.json", "w") as file:
    json.dump(plan, file)

# Install it, and then carry the first module to the second rail.
edit(b"Iy j q")
assert f"Signals: {SLOTS * 16} readdressed." in sheet("readdressing")

# Removing the first module now shifts every other signal.
edit(b"Iyxwq")
changes = sheet("readdressing")
assert f"Signals: {(RAILS * SLOTS - 1) * 16} readdressed, 16 removed." in changes
with open("plant/readdressing.txt") as file:
    assert file.read() == changes

new_addresses = [line.split()[6] for line in changes.splitlines()[5:-16]]
assert len(set(new_addresses)) == (RAILS * SLOTS - 1) * 16

# Twenty modules fill a 10 A feed, and the second rail's 101st needs one more.
assert sheet("parts").count("\n  feed ") == RAILS * 5 + 1
