#!/usr/bin/env python3
"""Prunes 50,000 keyed entries beside a proposer. It fails if a folder keeps 250 MB, or a command
waits over 2 s.

Run it on a quiet machine, with the built program's path in PROGRAM. In an empty folder it spends
some five minutes on proposing the entries. If a, b and c are there already, it prunes those.
"""
import os
import statistics
import subprocess
import sys
import time

PROGRAM = os.environ["PROGRAM"]
ENTRIES = 50_000
RUN_LENGTH = 5000
FOLDERS = ["a", "b", "c"]


def run(*arguments):
    """Returns the output, and the seconds that it took."""
    start = time.monotonic()
    done = subprocess.run([PROGRAM, *arguments, *FOLDERS], capture_output=True, text=True)
    assert (done.returncode, done.stderr) == (0, ""), (arguments[:3], done.returncode, done.stderr)
    return done.stdout, time.monotonic() - start


def megabytes(stage):
    usage = subprocess.check_output(["du", "-sm", *FOLDERS], text=True)
    largest = max(int(line.split()[0]) for line in usage.splitlines())
    files = sum(len(names) for _, _, names in os.walk("a"))
    print(f"{stage}: {largest} MB in {files} files", flush=True)
    return largest


def describe(waits):
    return f"median {statistics.median(waits) * 1000:.0f} ms, longest {max(waits) * 1000:.0f} ms"


if not os.path.exists("a"):
    run("init")
    for first in range(0, ENTRIES, RUN_LENGTH):
        keys = [f"--key={str(i).rjust(64, 'k')}" for i in range(first, first + RUN_LENGTH)]
        run("propose", *keys, *["--command=x"] * RUN_LENGTH)

megabytes("before")
print("propose alone:", describe([run("propose", "-c", "x")[1] for _ in range(50)]), flush=True)
log = run("log")[0]

start, waits = time.monotonic(), []
with subprocess.Popen([PROGRAM, "repair", "--prune", *FOLDERS]) as prune:
    while prune.poll() is None:
        line, wait = run("propose", "-c", "x")
        log += line
        waits.append(wait)
assert prune.returncode == 0
print(f"prune: {time.monotonic() - start:.0f} s, beside {len(waits)} proposals:", describe(waits))
print(f"second prune: {run('repair', '--prune')[1]:.0f} s")

assert run("log")[0] == log
sys.exit(0 if megabytes("after") < 250 and max(waits) <= 2 else 1)
