#!/usr/bin/env python3
"""Takes 50,000 keyed entries through propose, cancel and find. It runs in an empty folder.

It writes the records itself, which is far quicker than proposing them. slow/keys.py has the times.
"""
import glob
import json
import os
import subprocess
import zlib

PROGRAM = os.environ["PROGRAM"]
ENTRIES = 50_000
PAGE_SIZE = 256


def check(exit_code, output, *arguments):
    done = subprocess.run(
        [PROGRAM, "--timeout=1m", *arguments, "a", "b"],
        capture_output=True, text=True, timeout=300)
    assert (done.returncode, done.stdout) == (exit_code, output), (arguments[:3], done.stderr)


def key(position):
    return str(position).rjust(64, "k")


def line(position):
    return f'{position} "x" key {key(position)}\n'


check(0, "Made a group of 2 folders.\n", "init")
with open("a/label") as label:
    voters = json.loads(label.readline())["founders"]

first, second = glob.glob("[ab]/store-*/decided")
for position in range(1, ENTRIES + 1):
    body = json.dumps({
        "slot": {"position": position, "voters": voters},
        "entry": {"keyed": {"key": key(position), "text": "x"}},
    })
    with open(f"{first}/{position}", "w") as record:
        record.write(f"{body}\n{zlib.crc32(body.encode()):08x}\n")
    os.link(f"{first}/{position}", f"{second}/{position}")

# The first run has only the records to go by, and leaves summaries for the others.
check(0, line(ENTRIES + 1), "propose", "-k", key(ENTRIES + 1), "-c", "x")
assert len(glob.glob("[ab]/store-*/summaries/*")) == 2 * (ENTRIES // PAGE_SIZE)
for position in [1, PAGE_SIZE, PAGE_SIZE + 1, ENTRIES]:
    check(0, line(position), "find", "-k", key(position))
    check(4, line(position), "cancel", "-k", key(position))
    check(4, "", "propose", "-k", key(position), "-c", "y")

check(4, "", "find", "-k", "new")
check(0, f"{ENTRIES + 2} cancel of key new\n", "cancel", "-k", "new")

# A long run is repeated, whose keys are on summarized pages and on the last one.
repeated = range(ENTRIES - 10_000, ENTRIES, 2)
keys = [f"--key={key(position)}" for position in repeated]
check(0, "".join(map(line, repeated)), "propose", *keys, *["--command=x"] * len(keys))
