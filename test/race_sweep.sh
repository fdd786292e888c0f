#!/bin/sh
# Races real jobs and readers against processes that expire and sweep as much as they can.
set -eu

rounds=30
table() { "$PROGRAM" t "$@"; }

# Runs a command until it has succeeded `rounds` times. Only a conflict is a reason to start over.
repeat() {
  for _ in $(seq "$rounds"); do
    until "$@"; do [ $? = 3 ]; done
  done
}

append_row() { printf 'who,n\n%s,1\n' "$1" | table append; }
replace_row() { printf 'who,n\nc,1\n' | table overwrite "who = 'c'"; }

# A scan may only fail because its manifest expired, and one of the pinned manifest never does.
read_rows() {
  if table scan > rows 2> errors; then
    [ "$(grep -c '^c,' rows)" = 1 ] || return 1
  else
    [ $? = 2 ] && grep -q expired errors || return 1
  fi

  table scan --at 2 | diff first.csv -
}

reclaim() { table expire --days 0 && table sweep --leftovers 0; }

printf 'who,n\nc,0\n' > first.csv
{
  table create who:text,n:int --rule who
  table append first.csv
  table pin first 2
} > jobs.log

pids=
for job in 'append_row a' 'append_row b' replace_row 'table tidy' read_rows reclaim reclaim; do
  repeat $job >> jobs.log 2>&1 &
  pids="$pids $!"
done

failed=0
for pid in $pids; do wait "$pid" || failed=1; done
[ "$failed" = 0 ] || { cat jobs.log; exit 1; }

# Just the files of the latest manifest and the pinned one are left, and no row was lost.
reclaim >> jobs.log
{ table files; table files --at 2; } | grep -v '^file,' | cut -d, -f1 | sort > expected
ls t/rows | sort | diff expected -
table scan > rows
[ "$(grep -c '^a,1$' rows) $(grep -c '^b,1$' rows) $(grep -c '^c,1$' rows)" = "$rounds $rounds 1" ]
