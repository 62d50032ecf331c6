#!/usr/bin/env python3
"""Runs the built program on 10,000 modules, far more than a real controller has."""
import fcntl
import json
import os
import pty
import select
import struct
import subprocess
import termios
import time

PROGRAM = os.environ["PROGRAM"]
RAILS, SLOTS = 100, 100


def edit(keys, once_open=lambda: None, exit_code=0):
    """Types the keys into the editor, waits for it to quit, and returns its output."""
    terminal, child_end = pty.openpty()
    fcntl.ioctl(terminal, termios.TIOCSWINSZ, struct.pack("HHHH", 24, 80, 0, 0))
    child = subprocess.Popen([PROGRAM, "plant"], stdin=child_end, stdout=child_end)
    deadline = time.monotonic() + 120
    output = b""
    while child.poll() is None or select.select([terminal], [], [], 0.05)[0]:
        if time.monotonic() > deadline:
            child.kill()
            raise SystemExit("the editor didn't quit")
        if select.select([terminal], [], [], 0.05)[0]:
            output += os.read(terminal, 65536)
        if keys and b"Rail Planner" in output:
            once_open()
            os.write(terminal, keys)
            keys = b""
    assert child.returncode == exit_code, child.returncode
    return output


def sheet(name):
    return subprocess.check_output([PROGRAM, "plant", "--print", name], text=True)


edit(b"Iyq")
with open("plant/plan.json") as file:
    plan = json.load(file)
plan["rails"] = [
    {
        "name": f"R{rail}",
        "length_mm": 2500,
        "modules": [{"id": rail * SLOTS + slot + 1, "part": "DI16"} for slot in range(SLOTS)],
    }
    for rail in range(RAILS)
]
with open("plant/plan.json", "w") as file:
    json.dump(plan, file)

# Install it, and then carry the first module to the second rail.
edit(b"Iy j q")
assert f"Signals: {SLOTS * 16} readdressed." in sheet("readdressing")

# Removing the first module now shifts every other signal.
edit(b"Iyxwq")
changes = sheet("readdressing")
assert f"Signals: {(RAILS * SLOTS - 1) * 16} readdressed, 16 removed." in changes
with open("plant/readdressing.txt") as file:
    assert file.read() == changes

new_addresses = [line.split()[6] for line in changes.splitlines()[5:-16]]
assert len(set(new_addresses)) == (RAILS * SLOTS - 1) * 16

# Twenty modules fill a 10 A feed, and the second rail's 101st needs one more.
assert sheet("parts").count("\n  feed ") == RAILS * 5 + 1

# Give every module a rail of its own and the same start, so that all but the first are pushed.
with open("plant/plan.json") as file:
    plan = json.load(file)
modules = [module for rail in plan["rails"] for module in rail["modules"]]
plan["rails"] = [
    {"name": f"R{index}", "length_mm": 100, "inputs_from": {"byte": 0, "bit": 0}, "modules": [module]}
    for index, module in enumerate(modules)
]
with open("plant/plan.json", "w") as file:
    json.dump(plan, file)

# F is refused, since the addresses run past 9999.7.
edit(b"Fmwqq")
addresses = sheet("addresses")
assert addresses.count("are pushed from I0.0") == len(modules) - 1
assert addresses.splitlines()[-1].split() == ["R9998", "0.0", "I19996.0", "I19997.7", "-"]
with open("plant/addresses.txt") as file:
    assert file.read() == addresses

# R gathers those rails' modules onto the hundred that are installed, with the one that was removed.
edit(b"Ryuq")
assert sheet("addresses") == addresses
edit(b"Ryq")
assert sheet("readdressing") == "READDRESSING SHEET\n\nSignals: addresses as installed.\n"
with open("plant/plan.json") as file:
    assert json.load(file) == {"rails": plan["installed"]["rails"], "installed": plan["installed"]}

# The whole plan is put back if its file goes, and printed if a pipe has taken its place.
with open("plant/plan.json", "rb") as file:
    mine = file.read()
edit(b"q", lambda: os.remove("plant/plan.json"))
with open("plant/plan.json", "rb") as file:
    assert file.read() == mine
os.mkfifo("pipe")
printed = edit(b"q", lambda: os.rename("pipe", "plant/plan.json"), exit_code=1)
assert mine in printed.replace(b"\r\n", b"\n")
os.remove("plant/plan.json")

# These are as many as F can fix. After that, the order of the rails doesn't matter.
plan["rails"] = plan["rails"][:5000]
with open("plant/plan.json", "w") as file:
    json.dump(plan, file)
edit(b"IyF]]q")
assert sheet("readdressing") == "READDRESSING SHEET\n\nSignals: addresses as installed.\n"
