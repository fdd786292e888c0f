#!/bin/sh
# Races real rollbacks against loads, tidies, and processes that expire and sweep all that they can.
set -eu

rounds=30
table() { "$PROGRAM" t "$@"; }

# Runs a command until it has succeeded `rounds` times. Only a conflict is a reason to start over.
repeat() {
  for _ in $(seq "$rounds"); do
    until "$@"; do [ $? = 3 ]; done
  done
}

load() { printf 'who,n\na,1\n' | table overwrite "who = 'a'"; }
reclaim() { table expire --days 0 && table sweep; }

# Goes back by one commit, which a rollback may only refuse because it has expired.
undo() {
  code=0
  table rollback $(($(table latest) - 1)) 2> undo.errors || code=$?
  cat undo.errors
  if [ "$code" = 2 ]; then grep -q expired undo.errors; else return "$code"; fi
}

# Every manifest from the second on has the same rows, so none may be missing a file.
read_rows() {
  if table scan > rows 2> errors; then
    sort rows | diff expected -
  else
    [ $? = 2 ] && grep -q expired errors
  fi
}

printf 'who,n\na,1\nb,1\n' > first.csv
sort first.csv > expected
{
  table create who:text,n:int
  table append first.csv
  table pin first 2
} > jobs.log

pids=
for job in load 'table tidy' undo 'table rollback 2' read_rows reclaim; do
  repeat $job >> jobs.log 2>&1 &
  pids="$pids $!"
done

failed=0
for pid in $pids; do wait "$pid" || failed=1; done
[ "$failed" = 0 ] || { cat jobs.log; exit 1; }

reclaim >> jobs.log
table scan | sort | diff expected -
{ table files; table files --at 2; } | grep -v '^file,' | cut -d, -f1 | sort -u > listed
ls t/rows | sort | diff listed -
