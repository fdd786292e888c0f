#!/bin/sh
# Races real processes on a real disk: appenders, counters, a tidier and a job that changes the rule.
set -eu

rounds=30
table() { "$PROGRAM" t "$@"; }

append_rows() {
  for id in $(seq "$rounds"); do printf 'who,n\n%s,%s\n' "$1" "$id" | table append; done
}

increment() {
  base=$(table latest)
  count=$(table scan --at "$base" --where "who = 'counter'" | sed -n 's/^counter,//p')
  printf 'who,n\ncounter,%s\n' $((count + 1)) | table overwrite "who = 'counter'" --base "$base"
}

# Runs a command until it has succeeded `rounds` times. Only a conflict is a reason to start over.
repeat() {
  for _ in $(seq "$rounds"); do
    until "$@"; do [ $? = 3 ]; done
  done
}

change_rules() {
  for count in $(seq "$rounds"); do table set-rule "bucket(who, $((count % 3 + 1)))"; done
}

table create who:text,n:int > jobs.log
printf 'who,n\ncounter,0\n' | table append >> jobs.log

pids=
for job in 'append_rows a' 'append_rows b' 'repeat increment' 'repeat increment' \
  'repeat increment' 'repeat table tidy --regroup' change_rules; do
  $job >> jobs.log 2>&1 &
  pids="$pids $!"
done

failed=0
for pid in $pids; do wait "$pid" || failed=1; done
[ "$failed" = 0 ] || { cat jobs.log; exit 1; }

{
  echo who,n
  echo "counter,$((3 * rounds))"
  seq -f 'a,%g' "$rounds"
  seq -f 'b,%g' "$rounds"
} | sort > expected
table scan | sort | diff expected -

# No two jobs were given the same number.
[ -z "$(grep '^committed' jobs.log | sort | uniq -d)" ]
