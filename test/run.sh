#!/bin/sh
# Tries the built program, $PROGRAM, on a real disk. It runs in an empty folder.
set -eu

printf 'id,who,day\n1,ann,2027-01-05\n2,bo,2027-02-11\n' > orders.csv
"$PROGRAM" orders create id:int,who:text,day:date --rule 'month(day)'
"$PROGRAM" orders append orders.csv
"$PROGRAM" orders scan | diff orders.csv -
