#!/bin/sh
# Tries the built program, $PROGRAM, on a real disk. It runs in an empty folder.
set -eu

printf 'id,who,day\n1,ann,2027-01-05\n2,bo,2027-02-11\n' > orders.csv
"$PROGRAM" orders create id:int,who:text,day:date --rule 'month(day)'
"$PROGRAM" orders append orders.csv
"$PROGRAM" orders scan | diff orders.csv -

# Every reader exits with 1 if its output can't be written.
for reader in scan files log explain show latest; do
  code=0
  "$PROGRAM" orders "$reader" > /dev/full || code=$?
  [ "$code" = 1 ]
done
