#!/usr/bin/env python3
"""Runs the built program on a real terminal device, with a far larger plan than a plate needs.

However it's stopped, it has to save the last change and put the terminal back.
"""
import fcntl
import json
import os
import pty
import random
import select
import signal
import struct
import subprocess
import termios
import time

AREAS = 200
DIPS = 50


def write_plan(folder):
    chance = random.Random(1)
    areas = []
    for number in range(AREAS):
        first, last = sorted(chance.randrange(DIPS) for _ in range(2))
        tone = chance.randrange(12)
        areas.append({"name": f"Area {number}", "tone": tone, "first_dip": first, "last_dip": last})
    patches = [int(20 * 1.5**tone) for tone in range(12)]
    os.mkdir(folder)
    with open(f"{folder}/plan.json", "w") as file:
        json.dump({"strip": {"patches": patches}, "areas": areas, "dips": ["proposed"] * DIPS}, file)


def wait_for(terminal, text):
    """Spaces may be sent as moves of the cursor, so the text has to be one word."""
    output = b""
    deadline = time.monotonic() + 30
    while text not in output:
        assert time.monotonic() < deadline, f"it didn't show {text}, but {output[-500:]}"
        if select.select([terminal], [], [], 0.1)[0]:
            output += os.read(terminal, 1 << 16)


def check(folder, stop, exit_code):
    write_plan(folder)
    terminal, device = pty.openpty()
    fcntl.ioctl(terminal, termios.TIOCSWINSZ, struct.pack("HHHH", 24, 80, 0, 0))
    mode = termios.tcgetattr(device)
    child = subprocess.Popen([os.environ["PROGRAM"], folder], stdin=device, stdout=device)
    try:
        wait_for(terminal, b"Planner")
        os.write(terminal, b"xs")
        wait_for(terminal, b"checklist.txt")
        if isinstance(stop, bytes):
            os.write(terminal, stop)
        else:
            child.send_signal(stop)
        wait_for(terminal, b"\x1b[?1049l")  # This leaves the full screen.
        assert child.wait(30) == exit_code
    finally:
        child.kill()

    assert termios.tcgetattr(device) == mode
    with open(f"{folder}/plan.json") as file:
        assert len(json.load(file)["areas"]) == AREAS - 1
    with open(f"{folder}/checklist.txt") as file:
        assert file.read().count("[ ] Draw ") == AREAS - 1


check("quit", b"q", 0)
check("interrupted", b"\x03", 130)
check("terminated", signal.SIGTERM, -signal.SIGTERM)
