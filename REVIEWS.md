# Reviews

## 2027-01-09, at 438fe80
Two bugs. Neither loses data or breaks agreement.

### What I tried
I read all of the code, and ran the built program on real folders of one ext4 disk, with four cores.
- Eight processes at once for six minutes (proposals with and without keys, cancels, readers and two
  prunes), on three folders and on five. For most of that time I froze and killed them, cut their
  timeouts, and unplugged, emptied and rebuilt folders. All that they were told matched the final
  list, no key or command came twice, and `find` never denied a key that had been reported.
- Empty, dashed, control and non-UTF-8 text, odd keys and folder names, timeouts from 1ms to 200000d,
  130 commands of 128 KB, 101 folders, and lists of 1,000,000 and 1,500,000 entries.
- Folders that were linked, nested, replaced or hung, stray files, records cut short, a slow reader
  of the output, a full disk and I/O errors during a prune (by strace), and the last release.

I didn't try a real power cut or a network file system.

### Bugs
**1. Intact records are reported as lost when the folders go away during a run.**

```sh
mkdir g; agree init g/a g/b g/c
agree propose $(seq -f -cx%g 2000) g/a g/b g/c
agree inspect g/a g/b g/c > out & sleep 0.5; mv g away; wait; mv away g
```

It should say that too few folders answered to tell, as it does for an open position. No file was
lost, and `log` prints all 2,000 entries afterward. NOTES.md calls a record lost if none of the
named folders has it, and by README.md that may mean that the entry is gone for good.

It printed `Position N has lost its record` for 1,785 positions, and exited with 0. The report also
contradicts itself:

```text
Position 1999 has lost its record
  Position 2000 has a record, so this one was decided, but these files don't prove how.
Position 2000 is open
```

The end of the report does name the folders as missing. With the folders away for just 50 ms, it
called 1,328 positions lost. `log` likewise stopped with `position 449 has lost its record`.
`repair`, `find`, `cancel` and `propose -k` say it too. It also happens when the folders time out:
`agree -t 1ms repair --prune a b c` on 25 sound entries said `position 1 has lost its record`.

**2. At about 1,500,000 entries, healthy folders are called hung, and `propose` mostly fails.**

Write 1,500,000 records into three folders, as test/long_list.py does, and run
`agree propose -c y a b c` with nothing else using them. At the rate in README.md (4,876 a minute),
a group gets there in about five hours, and pruning doesn't shorten the list.

It should decide the command. Every folder works, `--timeout` is for one that hangs, and no limit on
the list is given. Six of nine tries failed after 6 to 9 s, with exit code 1:

```text
agree: a didn't answer in time
agree: b didn't answer in time
agree: position 1500003 needs 2 of its 3 folders; the proposal won't be decided
```

The other three left one healthy folder out, and took 8 to 10 s. With `-t 20s` it works, in 7 s. At
1,000,000 entries a proposal took 4 s, and one `find` already dropped a folder.

### For the owner to decide
These are known gaps, or look deliberate. I tried each, and each could hurt a user.
- **A restored backup, or files deleted by hand, gives two commands one position.** After
  `propose -c one a b`, put back an older copy of b. `propose -c two b c` then prints `1 "two"` and
  exits with 0, with no warning. `log a b c` reports the contradiction.
- **After a prune, losing every copy of one record cripples the group for good.** If it's the last
  record, nothing more can be decided. If it's an earlier one, `log` stops there and `rebuild`
  fails, so no lost folder can be replaced. New keys are refused too, unless a summary covers it.
  README.md says only that the entry is lost. Should there be a way to go on?
- **One bad file and one lost folder stop a group of three.** With a stray `Thumbs.db` among a's
  ballots for the open position, and c emptied, both `propose` and `rebuild` fail. Only `propose`
  names the file.
- **`rebuild` replaces a healthy folder that wasn't named.** `rebuild --into d a b` takes c's vote
  away, and says only that d votes as folder 3.
- **The first prune fails on a full disk,** just when the space is wanted, and frees nothing. It has
  shut out earlier releases by then. README.md doesn't mention the need for space.
- **An earlier release calls a pruned folder's label damaged,** and the rule for a damaged label is
  to empty the folder. Doing that to a majority finishes the group. Only README.md warns of it.
- **A prune doesn't free what `find b -type f -delete` leaves,** which is one of README.md's ways to
  empty a folder. At 2,000 entries, b took 24 MB after a rebuild and a prune, and a took 8 MB. At
  that rate 50,000 would take about 600 MB, where the ticket asks for under 250 MB.

## 2027-01-09, a second review, at 71974bc
Three more bugs. None loses data or breaks agreement. The code hasn't changed since the review
above, so its bugs are still open, and these are numbered after them.

### What I tried
I read the program, apart from its model and unit tests, and looked where the first review didn't.
- Processes of unequal speed, readers and repairs beside a group that's never idle, clients that
  retry through an outage, and 300 proposers at once.
- About 8,000 runs of the built program, each with an error, a hang or a kill at one system call of
  `init`, `propose`, `find`, `rebuild` or a prune. None gave a wrong answer.
- 160 random histories of 70 steps, on groups of two to six, with kills, disk errors, damaged records
  and summaries, prunes, and replaced folders that came back. All that was printed agreed.
- Every Unicode character but NUL in keyed commands, signals, closed standard streams, low limits on
  files and memory, and a system without `openat2` or `RENAME_NOREPLACE`.

Slow and failing disks were imitated. I didn't try a real power cut or a network file system either.

### Bugs
Each input starts with `agree init a b c`.

**3. A slower process never gets its turn while a faster one keeps proposing.**

Here one process's syncs take 20 ms longer, as they might from another computer. Its rival proposes
about nine commands a second.

```sh
slow() { strace -f --seccomp-bpf -o /dev/null -e trace=fsync -e inject=fsync:delay_exit=20ms "$@"; }
timeout 180 sh -c 'while agree propose -c fast a b c; do sleep 0.1; done' > out &
sleep 1; time slow agree propose -c slow a b c
```

It should be decided within seconds. It takes 0.4 s alone, every folder answers in time, and the
group is mostly idle. README.md says "Rivals take turns", and its measure is that no command waits
over 2 s.

It printed nothing for 179 s, and then `1587 "slow"`, only once the rival had stopped. `propose -k`
and `cancel` did the same. So the weaker computer can't add or cancel a command, and gets no error.

- With no `sleep` in the rival's loop, a delay of 5 ms was enough. It also happens without strace.
  Under `nice -n 19` on a busy core, a proposal that takes 0.7 s alone outlasted a rival of 120 s.
- Beside that rival, `slow agree repair --prune a b c` and `slow agree log a b c` didn't end until
  it stopped, after 90 s. The list had about 120 entries when they began, and on the final one of
  about 7,000 each takes under 6 s. The ticket wants a nightly prune with no pause in the group's work.

**4. While clients retry during an outage, `inspect` calls the surviving folder hung.**

```sh
agree propose -c one a b c; mv b b.away; mv c c.away
for i in $(seq 12); do timeout 180 sh -c 'until agree propose -c x a b c; do :; done' 2> /dev/null & done
sleep 90; agree inspect a b c
```

It should show position 2's claims, and say `1 can vote` and `a votes as folder 1`. The folder is
healthy, and answered all 50,276 of those proposals in my run of seven minutes.

From the first minute on, 21 of 23 reports took 4 s, and said this, just when an operator would be
looking for the folders that have failed:

```text
Position 2 is open
  It needs 2 of its 3 folders, and 0 can vote. The others may hold a decision.
Folders
  a didn't answer in time.
```

Once the clients stop, it reads the same files in 0.1 s, or 0.7 s beside twelve busy loops. With four
clients, it was right throughout 200 s.

**5. In a busy group, `repair` reports copies that it never made.**

```sh
timeout 20 agree propose $(seq -f -cx%g 9000) a b c > out &
strace -f --seccomp-bpf -o calls -e trace=/rename agree repair a b c; grep -c 'rename.*(' calls
```

It should count only the records that it copied. No folder had been away or lost anything, and these
lines are how the owner of a nightly job would learn that one had.

One of eight runs printed `Copied 124 records to a.`, 123 to b and 124 to c, having put no file in
place. Another claimed 187 to each, and wrote six in all. Without strace, 27 of 40 runs reported
copies.

### For the owner to decide
These are known gaps, or look deliberate. I tried each, and each could hurt a user.
- **An abandoned rebuild can finish the group later.** With c unplugged, kill `rebuild --into d a b`
  after its offer, delete d, and plug c back in. Then lose a. b and c are a healthy majority, but
  `propose b c` adopts the rebuild, which takes c's vote away. Nothing can be decided or rebuilt
  again. README.md doesn't warn against discarding the target of an unfinished rebuild.
- **Folders that can be read but not synced show nothing.** If syncs fail with EROFS, as on a disk
  that has gone read-only after an error, `log` and `inspect` print no entry, and say `none of the
  folders has a readable label`. Those are the surviving files that SPEC.md's inspector is for.
- **One foreign folder stops a healthy majority.** After `rm -rf c; agree init c`, `propose`,
  `inspect` and `rebuild` on a, b and c exit with 2, until c is emptied or left off the command line.
- **`repair` doesn't replace a record that can't be read,** as with a bad sector, though the other
  folders have it. `repair`, the prune and that folder's `rebuild` all fail, and name the file.
- **A folder that's slow but not hung sets everybody's pace, and isn't named.** With 200 ms a sync
  in c alone, a proposal took 4 s, which is twice the timeout.
- **Emptying an earlier release's folder can give two commands one position,** as README.md warns.
  After `propose -c one a b`, I stopped `find b -type f -delete` just before the label. In 3 of 12
  groups, `propose -c two b c` then printed `1 "two"`. Nothing says which folders are of that kind.
- **`rebuild` ignores `--number` if its target votes already.** `--into b --number 3`, or even 99,
  exits with 0 and says that b votes as folder 2. A script would take folder 3 for rebuilt.
