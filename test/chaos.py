#!/usr/bin/env python3
"""Runs real proposers on five folders, while it freezes and kills them, takes folders away and
prunes.

Then it checks what each of them was told against the final list. It runs in an empty folder.
"""
import json
import os
import random
import signal
import subprocess
import time

PROGRAM = os.environ["PROGRAM"]
FOLDERS = ["a", "b", "c", "d", "e"]
PROPOSERS = 5
DISASTERS = 38
REMOVALS = ["rm -r {}/*", "rm -rf {}", "find {} -mindepth 1 -delete", "find {} -type f -delete"]


def run(*arguments):
    done = subprocess.run(
        [PROGRAM, "--timeout=20s", *arguments], capture_output=True, text=True, timeout=60)
    assert done.returncode == 0, (arguments, done.returncode, done.stderr)
    return done.stdout


class Proposer:
    """One process, with commands of its own."""

    def __init__(self, number):
        self.commands = [f"p{number}-{i}" for i in range(8)]
        self.start("propose", *[f"--command={command}" for command in self.commands])

    def start(self, *arguments):
        self.was_killed = False
        self.process = subprocess.Popen(
            [PROGRAM, "--timeout=20s", *arguments, *FOLDERS],
            stdout=subprocess.PIPE, stderr=subprocess.PIPE, text=True)

    def kill(self):
        self.was_killed = True
        self.process.kill()

    def finish(self):
        self.process.send_signal(signal.SIGCONT)
        self.stdout, self.stderr = self.process.communicate(timeout=60)

    def check(self, lines):
        reported = self.stdout.splitlines()
        own = [line for line in lines if line.split(" ", 1)[1].strip('"') in self.commands]
        texts = [json.loads(line.split(" ", 1)[1]) for line in own]
        assert texts == self.commands[:len(texts)], ("repeated or out of order", own)
        assert own[:len(reported)] == reported, ("told otherwise", reported, own)

        # A process can miss its majority if it reaches each folder just as that one is away.
        code = self.process.returncode
        if code == 0:
            assert len(reported) == len(self.commands), reported
        elif code == 1:
            assert own == reported and "the proposal won't be decided" in self.stderr, self.stderr
        else:
            assert code == 3 or (self.was_killed and code == -signal.SIGKILL), (code, self.stderr)


class KeyedProposer(Proposer):
    """One process that proposes or cancels keys, which the processes around it use too."""

    def __init__(self, number):
        keys = [f"k{number + i}" for i in range(8)]
        self.is_cancel = random.random() < 0.25
        if self.is_cancel:
            self.entries = [f"cancel of key {keys[-1]}"]
            self.start("cancel", f"--key={keys[-1]}")
        else:
            self.entries = [f'"x" key {key}' for key in keys]
            self.start("propose", *[f"--key={key}" for key in keys], *["--command=x"] * len(keys))

    def check(self, lines):
        line_of = {line.split()[-1]: line for line in lines}
        expected, expected_code = [], 0
        for entry in self.entries:
            line = line_of.get(entry.split()[-1], "never decided")
            is_own = line.split(" ", 1)[1] == entry
            if is_own or self.is_cancel:
                expected.append(line)
            if not is_own:
                expected_code = 4 if line in lines else None
                break

        reported, code = self.stdout.splitlines(), self.process.returncode
        assert reported == expected[:len(reported)], ("told otherwise", reported, expected)
        if code in (0, 4):
            assert (code, reported) == (expected_code, expected), (code, reported, expected)
        else:
            is_killed = self.was_killed and code == -signal.SIGKILL
            assert code in (1, 3) or is_killed, (code, self.stderr)


def strike(running):
    victim, folder = random.choice(running), random.choice(FOLDERS)
    disaster = random.choice(["freeze", "kill", "unplug", "empty", "prune"])
    if disaster == "freeze":
        victim.process.send_signal(signal.SIGSTOP)
        run("propose", "--command=while-frozen", *FOLDERS)
        victim.process.send_signal(signal.SIGCONT)
    elif disaster == "kill":
        victim.kill()
    elif disaster == "prune":
        victim.process.send_signal(signal.SIGSTOP)
        run("propose", "--command=before-pruning", *FOLDERS)
        run("repair", "--prune", *FOLDERS)
        victim.process.send_signal(signal.SIGCONT)
    elif disaster == "unplug":
        os.rename(folder, "away")
        run("propose", "--command=while-away", *FOLDERS)
        os.rename("away", folder)
    else:
        victim.process.send_signal(signal.SIGSTOP)
        removal = random.choice(REMOVALS).format(folder)
        subprocess.run(removal, shell=True, stderr=subprocess.DEVNULL)  # A write may get in its way.
        run("rebuild", "--into", folder, *FOLDERS)
        victim.process.send_signal(signal.SIGCONT)


def main(kind):
    run("init", *FOLDERS)
    proposers = []
    try:
        for _ in range(DISASTERS):
            running = [proposer for proposer in proposers if proposer.process.poll() is None]
            while len(running) < PROPOSERS:
                proposers.append(kind(len(proposers)))
                running.append(proposers[-1])
            time.sleep(random.uniform(0, 0.05))
            strike(running)
        for proposer in proposers:
            proposer.finish()
    finally:
        for proposer in proposers:
            proposer.process.kill()

    run("propose", "--command=end", *FOLDERS)
    run("repair", *FOLDERS)
    log = run("log", *FOLDERS)
    run("repair", "--prune", *FOLDERS)
    assert run("log", "a", "b", "c") == log == run("log", "c", "d", "e")
    lines = log.splitlines()
    assert [int(line.split()[0]) for line in lines] == list(range(1, len(lines) + 1))
    assert run("inspect", *FOLDERS).count(" is decided: ") == len(lines)
    keys = [line.split()[-1] for line in lines if " key " in line]
    assert len(keys) == len(set(keys)), keys
    for proposer in proposers:
        proposer.check(lines)
    print(len(lines), "entries; exit codes:", [proposer.process.returncode for proposer in proposers])


for kind in [Proposer, KeyedProposer]:
    os.mkdir(kind.__name__)
    os.chdir(kind.__name__)
    main(kind)
    os.chdir("..")
