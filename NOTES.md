# Notes

## Open questions
- **Is a second removal part of the promise, after one that stopped partway?** We assume so only if
  it takes the directories in the same order, as running the same command again does. Removals that
  each stop early and start somewhere else can take any files at all, so they count as deleting by
  hand.
- **Must a rival with short runs get its fifth on a very long list?** We assume not. Each of its
  runs lists every record, so rivals with long runs would have to slow down to match. README.md says
  where its share falls short.

## Rules that must always hold
1. No two processes ever decide different commands for one position, even while a newly labeled
   folder is being emptied. README.md says which losses are outside this promise.
2. A proposer adopts the highest-ballot value that it finds before offering its own.
3. Without a majority of folders, nothing new is decided.
4. An emptied folder can't vote until it's rebuilt.
5. A frozen process never holds up the others, and nor does a minority of lost or hung folders,
   beyond a timeout.
6. A command that was reported as decided is in the list exactly once, and stays at its position.
7. The inspector never calls an entry decided if it could still change, and it changes no file.
8. A reported decision survives a power cut.

## Other rules
- A command is any UTF-8 text, and other bytes are refused. Proposing the same text twice makes two
  entries. Repeated `-c` options are decided in order, and rivals' commands may come between them.
- A proposer that's outbid pauses at random and tries again for as long as it has a majority. Its
  first round at a position is 1, plus the number of positions that it has lost in a row.
- A run that has met a rival rests before each of its next three commands, for four times as long as
  its last ballot took, and half a second at most. A run that's alone doesn't rest.
- A folder that times out is left out for the rest of the run. It gets one more try if too few
  others answer, not counting those that can't vote.
- A folder that misses any of a run's work counts as failed for that run, even if it comes back. So
  it isn't called up to date until `repair`, or its own `rebuild`, is run again.
- `propose` spends up to one timeout on copying records to returning folders, and leaves the rest
  for later runs. Only `repair` and `rebuild` look for damaged records. Ballot files aren't copied.
- `repair` also finishes a ballot that stopped after its offer. It exits with 1 if any folder that
  it was given has failed or can't vote. `propose` names such folders too.
- Without a majority, `log` prints what it can and exits with 1, while `inspect` exits with 0. That
  fails only if no folder has a label, or if records contradict each other.
- A damaged ballot file costs its folder the vote on that position alone. A folder with a damaged
  label has to be emptied and rebuilt.
- A folder that's partly emptied goes on voting until it loses its label, a marker or a directory of
  the store. After that it's named as failed, and while it has a label, `rebuild` asks for it to be
  emptied first.
- An offer that a folder has just one copy of, after a kill or during a removal, is adopted like any
  other. But `log` and `inspect` don't count that folder as holding it. Damage to either copy
  counts.
- Every command syncs what it builds on, so a folder that can't be synced counts as failed, even for
  `log` and `inspect`. They show nothing from it, even if its files can still be read.
- A rebuild takes a number in the list. Commands are quoted there, and rebuilds aren't.
- Once a majority of the folders are emptied, the group is finished. The survivors can be read, but
  nothing can be decided or rebuilt. So a group of one or two folders survives no loss.
- Folders of different groups, or one folder under two names or as two copies, are refused.
  Another group's folder that turns up during a run is left out. A run that finds no label at its
  start uses no folder that turns up later.
- `rebuild` answers as if its target weren't listed, under whatever name it is, even if it's yet to
  be made. Messages spell it as `--into` did. But a listed name is still reported if it hangs, or
  is a link that leads nowhere when the run ends.
- `init` creates missing folders, and refuses any that has a label. If it's interrupted, rebuild the
  folders that it missed, or empty them all and start again.
- Folders are numbered in the order that `init` was given them. `rebuild` replaces the one that's
  absent, which means that it isn't named or doesn't answer, so name all that are still in use. If
  several are absent it needs `--number`. It's safe to run again.
- Nothing is ever cleaned up, and a killed process may leave a hidden draft, which is ignored. Other
  files in a folder's top are left alone.
