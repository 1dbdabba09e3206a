# Notes

## Open questions
None.

## Rules that must always hold
1. No two processes ever decide different commands for one position, even while a newly labeled
   folder is being emptied, or ballots are being pruned. README.md says which losses are outside
   this promise.
2. A proposer adopts the highest-ballot value that it finds before offering its own.
3. Without a majority of folders, nothing new is decided.
4. An emptied folder can't vote until it's rebuilt.
5. A frozen process never holds up the others, even one with the same key. Nor does a minority of
   lost or hung folders, beyond a timeout.
6. A command that was reported as decided is in the list exactly once, and stays at its position.
7. The inspector never calls an entry decided if it could still change, and it changes no file.
8. A reported decision survives a power cut.
9. No two entries have the same key, whatever is raced, frozen, killed, being emptied or rebuilt. So
   a cancelled command is never decided.
10. Whoever is told a key's entry is told the same one, even after a power cut.
11. `find` changes no file, and never exits with 4 for a key that was decided before it began.
12. An earlier release may refuse a list that has keys, but never alters its entries. It never votes
    in a folder that has been pruned, even if it was running already.
13. `log` and `find` print the same before and after pruning, even if it's killed partway.
14. A position's ballots are removed only once every voting folder has a record of it that would
    survive a power cut.
15. A folder never votes on a position that it has pruned, even if it loses the record.

## Other rules
- A command is any UTF-8 text, and other bytes are refused. Proposing the same text twice without a
  key makes two entries. Repeated `-c` options are decided in order, and rivals' commands may come
  between them. A key that has its entry already keeps that position, whatever its place in the run.
- Tries with one key and text are one proposal. So a try that passes on another's offer of it, and
  then loses its majority, exits with 3.
- `propose`, `cancel` and `find` look for a key beyond a lost record too, where `log` stops. The
  first two recover that record from the ballots if a majority can, as `repair` does. A damaged
  record that no ballot explains counts as lost, even at the end of the list.
- A page's summary stands in for its lost records, unless it has one of the run's keys. So a key can
  be known to be free where `log` stops at a lost record.
- `repair` and `rebuild` write any missing or damaged summary, and don't report it. `propose` with
  keys and `cancel` spend up to one timeout on missing ones. Runs without keys write none.
- `cancel` and `find` take exactly one key, and a key may start with a dash.
- `find` exits with 3 for any offer of its key at the open position, even an outbid one or a cancel.
  If the open offers have other keys, it exits with 4 only if a majority show no offer at the next
  position, and else with 1. With 3 and 4, standard error names only the folders that failed.
  Without a majority it exits with 1, even if it sees an offer of the key.
- A proposer that's outbid pauses at random and tries again for as long as it has a majority. Its
  first round at a position is 1, plus the number of positions that it has lost in a row.
- A run that has met a rival rests before each of its next three commands, for four times as long as
  its last ballot took, and half a second at most. A run that's alone doesn't rest.
- A folder that times out is left out for the rest of the run. It gets one more try if too few
  others answer, not counting those that can't vote.
- A folder that misses any of a run's work counts as failed for that run, even if it comes back. So
  it isn't called up to date until `repair`, or its own `rebuild`, is run again.
- `propose` spends up to one timeout on copying records to returning folders, and leaves the rest
  for later runs. Only `repair` and `rebuild` look for damaged records. Ballot files aren't copied.
- `repair` also finishes a ballot that stopped after its offer. It exits with 1 if any folder that
  it was given has failed or can't vote. `propose` names such folders too.
- Without a majority, `log` prints what it can and exits with 1, while `inspect` exits with 0. That
  fails only if no folder has a label, or if records contradict each other.
- A damaged ballot file costs its folder the vote on that position alone. A folder with a damaged
  label has to be emptied and rebuilt.
- A folder that's partly emptied goes on voting until it loses its label, a marker or a directory of
  the store. After that it's named as failed, and while it has a label, `rebuild` asks for it to be
  emptied first.
- An offer that a folder has just one copy of, after a kill or during a removal, is adopted like any
  other. But `log` and `inspect` don't count that folder as holding it. Damage to either copy
  counts.
- Every command syncs what it builds on, so a folder that can't be synced counts as failed, even for
  `log` and `inspect`. They show nothing from it, even if its files can still be read.
- A rebuild takes a number in the list. Commands are quoted there, and rebuilds aren't.
- Once a majority of the folders are emptied, the group is finished. The survivors can be read, but
  nothing can be decided or rebuilt. So a group of one or two folders survives no loss.
- Folders of different groups, or one folder under two names or as two copies, are refused.
  Another group's folder that turns up during a run is left out. A run that finds no label at its
  start uses no folder that turns up later.
- `rebuild` answers as if its target weren't listed, under whatever name it is, even if it's yet to
  be made. Messages spell it as `--into` did. But a listed name is still reported if it hangs, or
  is a link that leads nowhere when the run ends.
- `init` creates missing folders, and refuses any that has a label. If it's interrupted, rebuild the
  folders that it missed, or empty them all and start again.
- Folders are numbered in the order that `init` was given them. `rebuild` replaces the one that's
  absent, which means that it isn't named or doesn't answer, so name all that are still in use. If
  several are absent it needs `--number`. It's safe to run again.
- `repair --prune` goes by the voters at the end of the list, so it needs no folder that has been
  replaced. It names each absent one on a line of its own, even on an empty list.
- If a folder fails during the removal, the others are still pruned.
- A position counts as pruned in a folder from before its first file is removed. So `inspect` shows
  none of the ballot files that a killed prune or a late proposer left there. The next prune removes
  them.
- If none of the named folders has a pruned position's record, the position has lost its record,
  even at the end of the list. Only a majority that hasn't pruned it can recover it. A proposer that
  gets there names the record as damaged.
- Only `repair --prune` cleans up. It removes all that's in a pruned position's directories, even
  damaged and hidden files. Elsewhere a killed process may leave a hidden draft, which is ignored.
  Other files in a folder's top are left alone.
