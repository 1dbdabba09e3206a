#!/bin/sh
# Runs the commands after a long outage, in which a proposer was retried 100,000 times with one
# folder. Each try leaves a claim. A command gets 30 seconds, and should need about one.
set -eu

agree() { timeout 30 "$PROGRAM" --timeout 20s "$@"; }

agree init a b c > /dev/null
agree propose -c x a 2> /dev/null || [ $? = 1 ]
for box in ballots mirror; do
  (cd a/store-*/$box/1 && seq -f '1-%.0f.claim' 2 100000 | xargs touch)
done

agree inspect a b c > report
[ "$(grep -c 'was claimed in a\.$' report)" = 100000 ]
[ "$(agree log a b c)" = '' ]
[ "$(agree repair a b c)" = 'Every folder is up to date, with 0 entries.' ]
[ "$(agree rebuild --into new a b)" = 'new is up to date, and votes as folder 3.' ]

# The same claims again, now that position 1 has an offer and nothing but its ballots to go by.
rm ./*/store-*/decided/1
[ "$(agree log a b)" = '1 rebuild of folder 3' ]
agree inspect a b > report
grep -q '^Position 1 is decided' report
[ "$(agree propose -c y a b)" = '2 "y"' ]

# Removing them can take longer.
timeout 120 "$PROGRAM" --timeout 20s repair --prune a b new > report
grep -q '^Pruned the ballots up to position 2\.$' report
[ "$(find a -name '*.claim')" = '' ]
