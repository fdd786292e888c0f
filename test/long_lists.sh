#!/bin/sh
# No command may cost a list's length for each row or each file. These take seconds, and would
# otherwise take minutes.
set -eu

table() { timeout 60 "$PROGRAM" t "$@"; }

# Checks that the command after the count $1 prints that many lines below its header.
expect_count() {
  count=$1
  shift
  table "$@" > found
  [ "$(wc -l < found)" -eq $((count + 1)) ]
}

awk 'BEGIN { print "id,who"; for (i = 0; i < 1000000; i++) printf "%d,%d\n", i, i }' > in.csv
ids=$(seq -s, 15000)
names=$(seq -s, -f "'%g'" 15000)

table create id:int,who:text --rule 'bucket(id, 100), bucket(who, 101)'
table append in.csv

expect_count 15000 scan --where "id in ($ids)"
expect_count 985000 scan --where "who not in ($names)"
expect_count 10100 files --where "id not in ($ids)"
table explain --where "who in ($names)" > found
table tidy --where "id in ($ids)"
table delete "id in ($ids)"

# The conflict check has to apply both the winner's list and this job's.
table set-rule '' --base 2 --read "who not in ($names)"
table scan > rest.csv
table overwrite "id not in ($ids)" rest.csv
expect_count 985000 scan
