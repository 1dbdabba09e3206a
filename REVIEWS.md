# Reviews

## 2027-01-09, at 438fe80
Two bugs. Neither loses data or breaks agreement.

### What I tried
I read all of the code, and ran the built program on real folders of one ext4 disk, with four cores.
- Eight processes at once for six minutes (proposals with and without keys, cancels, readers and two
  prunes), on three folders and on five. For most of that time I froze and killed them, cut their
  timeouts, and unplugged, emptied and rebuilt folders. All that they were told matched the final
  list, no key or command came twice, and `find` never denied a key that had been reported.
- Empty, dashed, control and non-UTF-8 text, odd keys and folder names, timeouts from 1ms to 200000d,
  130 commands of 128 KB, 101 folders, and lists of 1,000,000 and 1,500,000 entries.
- Folders that were linked, nested, replaced or hung, stray files, records cut short, a slow reader
  of the output, a full disk and I/O errors during a prune (by strace), and the last release.

I didn't try a real power cut or a network file system.

### Bugs
**1. Intact records are reported as lost when the folders go away during a run.**

```sh
mkdir g; agree init g/a g/b g/c
agree propose $(seq -f -cx%g 2000) g/a g/b g/c
agree inspect g/a g/b g/c > out & sleep 0.5; mv g away; wait; mv away g
```

It should say that too few folders answered to tell, as it does for an open position. No file was
lost, and `log` prints all 2,000 entries afterward. NOTES.md calls a record lost if none of the
named folders has it, and by README.md that may mean that the entry is gone for good.

It printed `Position N has lost its record` for 1,785 positions, and exited with 0. The report also
contradicts itself:

```text
Position 1999 has lost its record
  Position 2000 has a record, so this one was decided, but these files don't prove how.
Position 2000 is open
```

The end of the report does name the folders as missing. With the folders away for just 50 ms, it
called 1,328 positions lost. `log` likewise stopped with `position 449 has lost its record`.
`repair`, `find`, `cancel` and `propose -k` say it too. It also happens when the folders time out:
`agree -t 1ms repair --prune a b c` on 25 sound entries said `position 1 has lost its record`.

**2. At about 1,500,000 entries, healthy folders are called hung, and `propose` mostly fails.**

Write 1,500,000 records into three folders, as test/long_list.py does, and run
`agree propose -c y a b c` with nothing else using them. At the rate in README.md (4,876 a minute),
a group gets there in about five hours, and pruning doesn't shorten the list.

It should decide the command. Every folder works, `--timeout` is for one that hangs, and no limit on
the list is given. Six of nine tries failed after 6 to 9 s, with exit code 1:

```text
agree: a didn't answer in time
agree: b didn't answer in time
agree: position 1500003 needs 2 of its 3 folders; the proposal won't be decided
```

The other three left one healthy folder out, and took 8 to 10 s. With `-t 20s` it works, in 7 s. At
1,000,000 entries a proposal took 4 s, and one `find` already dropped a folder.

### For the owner to decide
These are known gaps, or look deliberate. I tried each, and each could hurt a user.
- **A restored backup, or files deleted by hand, gives two commands one position.** After
  `propose -c one a b`, put back an older copy of b. `propose -c two b c` then prints `1 "two"` and
  exits with 0, with no warning. `log a b c` reports the contradiction.
- **After a prune, losing every copy of one record cripples the group for good.** If it's the last
  record, nothing more can be decided. If it's an earlier one, `log` stops there and `rebuild`
  fails, so no lost folder can be replaced. New keys are refused too, unless a summary covers it.
  README.md says only that the entry is lost. Should there be a way to go on?
- **One bad file and one lost folder stop a group of three.** With a stray `Thumbs.db` among a's
  ballots for the open position, and c emptied, both `propose` and `rebuild` fail. Only `propose`
  names the file.
- **`rebuild` replaces a healthy folder that wasn't named.** `rebuild --into d a b` takes c's vote
  away, and says only that d votes as folder 3.
- **The first prune fails on a full disk,** just when the space is wanted, and frees nothing. It has
  shut out earlier releases by then. README.md doesn't mention the need for space.
- **An earlier release calls a pruned folder's label damaged,** and the rule for a damaged label is
  to empty the folder. Doing that to a majority finishes the group. Only README.md warns of it.
- **A prune doesn't free what `find b -type f -delete` leaves,** which is one of README.md's ways to
  empty a folder. At 2,000 entries, b took 24 MB after a rebuild and a prune, and a took 8 MB. At
  that rate 50,000 would take about 600 MB, where the ticket asks for under 250 MB.
