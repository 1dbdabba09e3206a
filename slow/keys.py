#!/usr/bin/env python3
"""Measures propose, cancel and find on 50,000 keyed entries, and fails if one takes half a second.

Run it in an empty folder on a quiet machine, with the built program's path in PROGRAM. Most of its
ten minutes go into proposing the entries and rebuilding a folder.
"""
import os
import shutil
import statistics
import subprocess
import sys
import time

PROGRAM = os.environ["PROGRAM"]
ENTRIES = 50_000
RUN_LENGTH = 5000
TRIES = 11
FOLDERS = ["a", "b", "c"]


def key(name):
    return str(name).rjust(64, "k")


def seconds(exit_code, *arguments):
    start = time.monotonic()
    done = subprocess.run([PROGRAM, *arguments, *FOLDERS], capture_output=True)
    assert (done.returncode, done.stderr) == (exit_code, b""), (arguments[:3], done)
    return time.monotonic() - start


def is_fast(stage):
    def old(i):
        return key(i * (ENTRIES - 1) // (TRIES - 1))

    cases = {
        "find, taken": lambda i: seconds(0, "find", "-k", old(i)),
        "find, free": lambda i: seconds(4, "find", "-k", key("free")),
        "propose, taken": lambda i: seconds(0, "propose", "-k", old(i), "-c", "x"),
        "propose, free": lambda i: seconds(0, "propose", "-k", key(f"p{stage}{i}"), "-c", "x"),
        "cancel, taken": lambda i: seconds(4, "cancel", "-k", old(i)),
        "cancel, free": lambda i: seconds(0, "cancel", "-k", key(f"c{stage}{i}")),
        "propose, no key": lambda i: seconds(0, "propose", "-c", "x"),
    }
    longest = 0
    for name, case in cases.items():
        times = [case(i) for i in range(TRIES)]
        longest = max(longest, *times)
        print(
            f"{stage}: {name}: median {statistics.median(times) * 1000:.0f} ms,",
            f"longest {max(times) * 1000:.0f} ms",
            flush=True)
    return longest < 0.5


seconds(0, "init")
for first in range(0, ENTRIES, RUN_LENGTH):
    keys = [f"--key={key(i)}" for i in range(first, first + RUN_LENGTH)]
    seconds(0, "propose", *keys, *["--command=x"] * RUN_LENGTH)

was_fast = is_fast("healthy")
shutil.rmtree("a")
seconds(0, "rebuild", "--into", "a")
sys.exit(0 if is_fast("rebuilt") and was_fast else 1)
