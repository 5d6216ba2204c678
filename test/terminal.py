#!/usr/bin/env python3
"""Runs the built program on a real terminal device, with a far larger plan than a plate needs.

It checks what the simulated machine can't show:
- However the program is stopped, it saves the last change and puts the terminal back.
- It does so too when checklist.txt is a folder, a named pipe or a link that can't be followed.
- `s` doesn't lose the plan when plan.json and checklist.txt are linked to each other.
- The plan is printed at exit when plan.json has been replaced by a named pipe.
- A dip's timer follows the real clock through Ctrl-Z and a crash.
- `o` lays out the whole plan, and that's saved.
"""
import fcntl
import json
import os
import pty
import random
import select
import signal
import struct
import subprocess
import termios
import time

AREAS = 200
DIPS = 50
LEAVE_FULL_SCREEN = b"\x1b[?1049l"


def write_plan(folder, first_dip="proposed"):
    chance = random.Random(1)
    areas = []
    for number in range(AREAS):
        first, last = sorted(chance.randrange(DIPS) for _ in range(2))
        tone = chance.randrange(12)
        areas.append({"name": f"Area {number}", "tone": tone, "first_dip": first, "last_dip": last})
    patches = [int(20 * 1.5**tone) for tone in range(12)]
    dips = [first_dip] + ["proposed"] * (DIPS - 1)
    os.mkdir(folder)
    with open(f"{folder}/plan.json", "w") as file:
        json.dump({"strip": {"patches": patches}, "areas": areas, "dips": dips}, file)


def saved_plan(folder):
    with open(f"{folder}/plan.json") as file:
        return json.load(file)


class Program:
    """The program on a terminal of its own. It's killed if it's still running after its `with`."""

    def __init__(self, folder):
        self.terminal, self.device = pty.openpty()
        fcntl.ioctl(self.terminal, termios.TIOCSWINSZ, struct.pack("HHHH", 24, 80, 0, 0))
        self.mode = termios.tcgetattr(self.device)
        command = [os.environ["PROGRAM"], folder]

        # Ctrl-Z may stop its whole process group, so it gets its own.
        self.child = subprocess.Popen(
            command, stdin=self.device, stdout=self.device, preexec_fn=os.setpgrp
        )

    def __enter__(self):
        return self

    def __exit__(self, *failure):
        self.child.kill()
        self.child.wait()

    def wait_for(self, text):
        """Spaces may be sent as moves of the cursor, so the text has to be one word."""
        output = b""
        deadline = time.monotonic() + 30
        while text not in output:
            assert time.monotonic() < deadline, f"it didn't show {text}, but {output[-500:]}"
            if select.select([self.terminal], [], [], 0.1)[0]:
                output += os.read(self.terminal, 1 << 16)

    def press(self, keys, text):
        """Returns a time before the program got the keys, and one after it showed the text."""
        before = time.time()
        os.write(self.terminal, keys)
        self.wait_for(text)
        return before, time.time()

    def stop(self, how=b"q", last_text=LEAVE_FULL_SCREEN):
        """Sends a key or a signal, and returns the exit code. The terminal has to be put back."""
        if isinstance(how, bytes):
            os.write(self.terminal, how)
        else:
            self.child.send_signal(how)
        self.wait_for(last_text)
        exit_code = self.child.wait(30)
        assert termios.tcgetattr(self.device) == self.mode
        return exit_code


def check_exit_keeps_last_change(folder, how, exit_code):
    write_plan(folder)
    with Program(folder) as program:
        program.wait_for(b"Planner")
        program.press(b"xs", b"checklist.txt")
        assert program.stop(how) == exit_code

    assert len(saved_plan(folder)["areas"]) == AREAS - 1
    with open(f"{folder}/checklist.txt") as file:
        assert file.read().count("[ ] Draw ") == AREAS - 1


def check_unreadable_checklist_is_left_alone(folder, make_checklist):
    write_plan(folder)
    checklist = f"{folder}/checklist.txt"
    make_checklist(checklist)
    before = os.lstat(checklist)
    with Program(folder) as program:
        program.wait_for(b"date")  # "out of date"
        program.press(b"xs", b"isn't")  # "isn't saved"
        assert program.stop() == 0

    assert len(saved_plan(folder)["areas"]) == AREAS - 1
    assert os.path.samestat(os.lstat(checklist), before)
    assert sorted(os.listdir(folder)) == ["checklist.txt", "plan.json"]


def check_link_keeps_plan(folder, link, target):
    """One of the two files is a link to the other, which holds the plan until it's removed."""
    write_plan(folder)
    os.rename(f"{folder}/plan.json", f"{folder}/{target}")
    os.symlink(target, f"{folder}/{link}")
    for is_removed in False, True:
        with Program(folder) as program:
            program.wait_for(b"Planner")
            if is_removed:
                os.remove(f"{folder}/{target}")
            program.press(b"s", b"replace")
            assert program.stop() == 0

        assert len(saved_plan(folder)["areas"]) == AREAS


def check_replaced_plan_is_printed(folder):
    write_plan(folder)
    with Program(folder) as program:
        program.wait_for(b"Planner")
        os.remove(f"{folder}/plan.json")
        os.mkfifo(f"{folder}/plan.json")
        assert program.stop(last_text=b'"done_count"') == 1  # This is near the end of the plan.


def check_timer_follows_clock(folder):
    write_plan(folder, {"fixed": 3})
    with Program(folder) as program:
        program.wait_for(b"Planner")
        start = program.press(b"b ", b"leave")  # "leave the timer running"
        program.press(b"\x1a", LEAVE_FULL_SCREEN)
        time.sleep(3)
        program.child.send_signal(signal.SIGCONT)
        program.wait_for(b"\x07")

    with Program(folder) as program:
        program.wait_for(b"over")
        stop = program.press(b"\r", b"undo")

    plan = saved_plan(folder)
    assert plan["done_count"] == 1 and "timer" not in plan
    assert int(stop[0] - start[1]) <= plan["dips"][0]["fixed"] <= int(stop[1] - start[0])


def check_usual_order_is_saved(folder):
    write_plan(folder)
    with Program(folder) as program:
        program.wait_for(b"Planner")
        program.press(b"o", b"Laid")
        assert program.stop() == 0

    plan = saved_plan(folder)
    assert plan["dips"] == ["proposed"] * 12 and len(plan["areas"]) == AREAS
    assert all((area["first_dip"], area["last_dip"]) == (0, area["tone"]) for area in plan["areas"])


check_exit_keeps_last_change("quit", b"q", 0)
check_exit_keeps_last_change("interrupted", b"\x03", 130)
check_exit_keeps_last_change("terminated", signal.SIGTERM, -signal.SIGTERM)

with open("outside.txt", "w") as file:
    file.write("not the plate's")
check_unreadable_checklist_is_left_alone("folder", os.mkdir)
check_unreadable_checklist_is_left_alone("link", lambda at: os.symlink("../outside.txt", at))
check_unreadable_checklist_is_left_alone("broken-link", lambda at: os.symlink("../missing.txt", at))
check_unreadable_checklist_is_left_alone("loop", lambda at: os.symlink("checklist.txt", at))
check_unreadable_checklist_is_left_alone("pipe", os.mkfifo)
with open("outside.txt") as file:
    assert file.read() == "not the plate's" and not os.path.exists("missing.txt")

check_link_keeps_plan("linked-checklist", "checklist.txt", "plan.json")
check_link_keeps_plan("linked-plan", "plan.json", "checklist.txt")
check_replaced_plan_is_printed("piped-plan")
check_timer_follows_clock("timed")
check_usual_order_is_saved("usual")
