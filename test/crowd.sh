#!/bin/sh
# Runs 32 proposers at once, then takes the long list that they made through every other command.
set -eu

agree() { "$PROGRAM" --timeout 20s "$@"; }

agree init a b c > /dev/null
pids=
for proposer in $(seq 32); do
  agree propose $(seq -f "--command=p$proposer-%g" 10) a b c > "told-$proposer" &
  pids="$pids $!"
done
for pid in $pids; do wait "$pid"; done
agree propose -c "$(head -c 100000 /dev/zero | tr '\0' x)" a b > told-long

sort -n told-* > expected
[ "$(wc -l < expected)" = 321 ]
agree log a c | cmp - expected

agree repair a b c | grep -q 'with 321 entries'
rm -r a/*
agree rebuild --into a b c > /dev/null
echo '322 rebuild of folder 1' >> expected
agree log a c | cmp - expected
[ "$(agree inspect a b c | grep -c 'is decided')" = 322 ]

# Two prunes at once both finish.
agree repair --prune a b c > pruned-1 &
agree repair --prune c b a > pruned-2
wait $!
[ "$(cat pruned-* | grep -c '^Pruned the ballots up to position 322\.$')" = 2 ]
[ "$(find a b c -name '*.claim' -o -name '*.offer')" = '' ]
agree log a c | cmp - expected
