#!/usr/bin/env python3
"""Runs the built program on a real terminal device, with a far larger plan than a plate needs.

However it's stopped, and whatever is in the checklist's place, it has to save the last change and
put the terminal back. A dip's timer has to follow the real clock through Ctrl-Z and a crash.
"""
import contextlib
import fcntl
import json
import os
import pty
import random
import select
import signal
import struct
import subprocess
import termios
import time

AREAS = 200
DIPS = 50


def write_plan(folder, first_dip="proposed"):
    chance = random.Random(1)
    areas = []
    for number in range(AREAS):
        first, last = sorted(chance.randrange(DIPS) for _ in range(2))
        tone = chance.randrange(12)
        areas.append({"name": f"Area {number}", "tone": tone, "first_dip": first, "last_dip": last})
    patches = [int(20 * 1.5**tone) for tone in range(12)]
    dips = [first_dip] + ["proposed"] * (DIPS - 1)
    os.mkdir(folder)
    with open(f"{folder}/plan.json", "w") as file:
        json.dump({"strip": {"patches": patches}, "areas": areas, "dips": dips}, file)


def wait_for(terminal, text):
    """Spaces may be sent as moves of the cursor, so the text has to be one word."""
    output = b""
    deadline = time.monotonic() + 30
    while text not in output:
        assert time.monotonic() < deadline, f"it didn't show {text}, but {output[-500:]}"
        if select.select([terminal], [], [], 0.1)[0]:
            output += os.read(terminal, 1 << 16)


def open_terminal():
    terminal, device = pty.openpty()
    fcntl.ioctl(terminal, termios.TIOCSWINSZ, struct.pack("HHHH", 24, 80, 0, 0))
    return terminal, device


def run(folder, at_start, after_saving, stop, exit_code):
    """Waits for `at_start`, removes an area, presses s, and stops it once it shows `after_saving`."""
    terminal, device = open_terminal()
    mode = termios.tcgetattr(device)
    child = subprocess.Popen([os.environ["PROGRAM"], folder], stdin=device, stdout=device)
    try:
        wait_for(terminal, at_start)
        os.write(terminal, b"xs")
        wait_for(terminal, after_saving)
        if isinstance(stop, bytes):
            os.write(terminal, stop)
        else:
            child.send_signal(stop)
        wait_for(terminal, b"\x1b[?1049l")  # This leaves the full screen.
        assert child.wait(30) == exit_code
    finally:
        child.kill()

    assert termios.tcgetattr(device) == mode
    with open(f"{folder}/plan.json") as file:
        assert len(json.load(file)["areas"]) == AREAS - 1


def check(folder, stop, exit_code):
    write_plan(folder)
    run(folder, b"Planner", b"checklist.txt", stop, exit_code)
    with open(f"{folder}/checklist.txt") as file:
        assert file.read().count("[ ] Draw ") == AREAS - 1


def check_unreadable(folder, make_checklist):
    write_plan(folder)
    checklist = f"{folder}/checklist.txt"
    make_checklist(checklist)
    before = os.lstat(checklist)
    run(folder, b"date", b"isn't", b"q", 0)  # It's out of date, and then isn't saved.
    assert os.path.samestat(os.lstat(checklist), before)
    assert sorted(os.listdir(folder)) == ["checklist.txt", "plan.json"]


@contextlib.contextmanager
def until_killed(folder):
    terminal, device = open_terminal()
    command = [os.environ["PROGRAM"], folder]

    # Ctrl-Z may stop its whole process group, so it gets its own.
    child = subprocess.Popen(command, stdin=device, stdout=device, preexec_fn=os.setpgrp)
    try:
        yield terminal, child
    finally:
        child.kill()
        child.wait()


def press(terminal, keys, text):
    """Returns a time before the program got the keys, and one after."""
    before = time.time()
    os.write(terminal, keys)
    wait_for(terminal, text)
    return before, time.time()


def check_timer(folder):
    write_plan(folder, {"fixed": 3})
    with until_killed(folder) as (terminal, child):
        wait_for(terminal, b"Planner")
        start = press(terminal, b"b ", b"leave")  # "leave the timer running"
        press(terminal, b"\x1a", b"\x1b[?1049l")
        time.sleep(3)
        child.send_signal(signal.SIGCONT)
        wait_for(terminal, b"\x07")

    with until_killed(folder) as (terminal, child):
        wait_for(terminal, b"over")
        stop = press(terminal, b"\r", b"undo")

    with open(f"{folder}/plan.json") as file:
        plan = json.load(file)
    assert plan["done_count"] == 1 and "timer" not in plan
    assert int(stop[0] - start[1]) <= plan["dips"][0]["fixed"] <= int(stop[1] - start[0])


def check_usual_order(folder):
    write_plan(folder)
    with until_killed(folder) as (terminal, child):
        wait_for(terminal, b"Planner")
        press(terminal, b"o", b"Laid")
        press(terminal, b"q", b"\x1b[?1049l")
        assert child.wait(30) == 0

    with open(f"{folder}/plan.json") as file:
        plan = json.load(file)
    assert plan["dips"] == ["proposed"] * 12 and len(plan["areas"]) == AREAS
    assert all((area["first_dip"], area["last_dip"]) == (0, area["tone"]) for area in plan["areas"])


def check_linked(folder, link, target):
    """One of the two files is a link to the other, which holds the plan until it's removed."""
    write_plan(folder)
    os.rename(f"{folder}/plan.json", f"{folder}/{target}")
    os.symlink(target, f"{folder}/{link}")
    for is_removed in False, True:
        with until_killed(folder) as (terminal, child):
            wait_for(terminal, b"Planner")
            if is_removed:
                os.remove(f"{folder}/{target}")
            press(terminal, b"s", b"replace")
            press(terminal, b"q", b"\x1b[?1049l")
            assert child.wait(30) == 0

        with open(f"{folder}/plan.json") as file:
            assert len(json.load(file)["areas"]) == AREAS


def check_pipe_at_exit(folder):
    write_plan(folder)
    with until_killed(folder) as (terminal, child):
        wait_for(terminal, b"Planner")
        os.remove(f"{folder}/plan.json")
        os.mkfifo(f"{folder}/plan.json")
        press(terminal, b"q", b'"done_count"')  # This is near the end of the printed plan.
        assert child.wait(30) == 1


check_linked("linked-checklist", "checklist.txt", "plan.json")
check_linked("linked-plan", "plan.json", "checklist.txt")
check_pipe_at_exit("piped-plan")
check_timer("timed")
check_usual_order("usual")
check("quit", b"q", 0)
check("interrupted", b"\x03", 130)
check("terminated", signal.SIGTERM, -signal.SIGTERM)

with open("outside.txt", "w") as file:
    file.write("not the plate's")
check_unreadable("folder", os.mkdir)
check_unreadable("link", lambda at: os.symlink("../outside.txt", at))
check_unreadable("broken-link", lambda at: os.symlink("../missing.txt", at))
check_unreadable("loop", lambda at: os.symlink("checklist.txt", at))
check_unreadable("pipe", os.mkfifo)
with open("outside.txt") as file:
    assert file.read() == "not the plate's" and not os.path.exists("missing.txt")
