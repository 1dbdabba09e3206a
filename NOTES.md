# Notes

## Open questions
- **What about a folder that loses only some of its files?** The spec speaks of lost and emptied
  folders. One that keeps its label while ballot files silently vanish, or that's restored from an
  old copy, looks like a folder that was merely away, and would vote as if it had never seen them.
  We assume that this doesn't happen. To empty a folder that's in use, remove `label` first, as
  `rm -r FOLDER/*` does. Empty a restored folder and rebuild it.

## Rules that must always hold
1. No two processes ever decide different commands for one position.
2. A proposer adopts the highest-ballot value that it finds before offering its own.
3. Without a majority of folders, nothing new is decided.
4. An emptied folder can't vote until it's rebuilt.
5. A frozen process never holds up the others, and nor does a minority of lost or hung folders.
6. A command that was reported as decided is in the list exactly once, and stays at its position.
7. The inspector never calls an entry decided if it could still change, and it changes no file.
