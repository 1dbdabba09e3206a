#!/bin/sh
# Tries each command of the built program, $PROGRAM, on real folders. It runs in an empty folder.
set -eu

# Runs the program, and checks its exit code and all that it prints on standard output.
check() {
  expected_code=$1
  expected_output=$2
  shift 2
  code=0
  output=$("$PROGRAM" --timeout 1m "$@" 2> err) || code=$?
  if [ "$code" != "$expected_code" ] || [ "$output" != "$expected_output" ]; then
    echo "$*: got exit code $code and this output: $output $(cat err)"
    exit 1
  fi
}

check 0 'Made a group of 3 folders.' init a b c
check 2 '' init a b c
check 0 '1 "open valve"' propose -c 'open valve' a b c
check 0 '1 "open valve"' log b c
check 1 '1 "open valve"' log c
mv c away
check 0 '2 "close valve"' propose -c 'close valve' a b c
mv away c
check 0 'Copied 1 record to c.
Every folder is up to date, with 2 entries.' repair a b c
rm -r b/*
check 1 '' propose -c 'vent' a b
check 0 'b is up to date, and votes as folder 2.' rebuild --into b a b c
check 0 '4 "vent"' propose -c 'vent' a b
