#!/usr/bin/env python3
"""Measures how real rivals share the list, and fails if one waits over 2 s or gets under a fifth.

Run it in an empty folder on a quiet machine, with the built program's path in PROGRAM. Each mix of
short and long runs takes a minute, or as many seconds as the argument says. A second argument,
`keys`, gives every command a key.
"""
import os
import statistics
import subprocess
import sys
import time
import uuid
from concurrent.futures import ThreadPoolExecutor

PROGRAM = os.environ["PROGRAM"]
SECONDS = float(sys.argv[1]) if len(sys.argv) > 1 else 60
HAS_KEYS = sys.argv[2:] == ["keys"]
MIXES = [(1, 1, 1), (5000, 5000, 5000), (5000, 5000), (1, 5000, 5000), (1, 1, 5000)]


def propose_until(end, run_length, folders):
    """Runs one rival, and returns how long each of its commands waited, even the unfinished one."""
    waits, last = [], time.monotonic()
    while last < end:
        keys = [f"--key={uuid.uuid4()}" for _ in range(run_length if HAS_KEYS else 0)]
        arguments = [PROGRAM, "propose", *keys, *["--command=x"] * run_length, *folders]
        with subprocess.Popen(arguments, stdout=subprocess.PIPE) as process:
            for _ in process.stdout:
                now = time.monotonic()
                waits.append(now - last)
                last = now
                if now > end:
                    process.kill()
                    return waits
        assert process.returncode == 0
    return waits


def is_fair(run_lengths):
    folders = ["-".join(map(str, run_lengths)) + name for name in "abc"]
    subprocess.run([PROGRAM, "init", *folders], check=True, stdout=subprocess.DEVNULL)
    end = time.monotonic() + SECONDS
    with ThreadPoolExecutor(len(run_lengths)) as pool:
        rivals = list(pool.map(lambda length: propose_until(end, length, folders), run_lengths))

    waits = sum(rivals, [])
    shares = [len(rival) / len(waits) for rival in rivals]
    print(
        f"runs of {run_lengths}: {len(waits)} entries, shares",
        *[f"{share:.0%}" for share in shares],
        f"median wait {statistics.median(waits) * 1000:.0f} ms, longest {max(waits) * 1000:.0f} ms",
        flush=True)
    return max(waits) <= 2 and min(shares) >= 1 / 5


sys.exit(0 if all([is_fair(mix) for mix in MIXES]) else 1)
