#!/bin/sh
# Takes a large table through each kind of job, and compares its rows with awk's.
set -eu
export LC_ALL=C

table() { "$PROGRAM" t "$@"; }

# Checks that the filter $1 gives the input rows for which the awk condition $2 holds.
expect_rows() {
  table scan --where "$1" > found
  [ "$(sort found | cksum)" = "$(awk -F, "NR == 1 || ($2)" in.csv | sort | cksum)" ]
}

rows=${ROWS:-1000000}
awk -v rows="$rows" 'BEGIN {
  print "id,who,day"
  for (i = 0; i < rows; i++)
    printf "%d,customer%d,%d-%02d-%02d\n", i, i % 9973, 2023 + i % 5, 1 + i % 12, 1 + i % 23
}' > in.csv

table create id:int,who:text,day:date --rule 'month(day)' --file-size 200000

# Input that's cut short leaves nothing behind, though most of its files had been written.
code=0
sed '$d' in.csv | table append --rows "$rows" || code=$?
[ "$code" = 2 ]
[ -z "$(ls t/rows)" ]

table append in.csv --rows "$rows"
expect_rows 'day >= 2027-11-15' '$3 >= "2027-11-15"'

# A long list takes about as long as one value.
timeout 30 "$PROGRAM" t scan --where "id in ($(seq -s, 7 100 1000000))" > found
[ "$(wc -l < found)" = "$(awk -F, 'NR == 1 || ($1 % 100 == 7 && $1 < 1000000)' in.csv | wc -l)" ]

table delete "who = 'customer7'"
table tidy
table set-rule 'bucket(who, 32)'
table tidy --regroup
expect_rows "who in ('customer7', 'customer8')" '$2 == "customer8"'
expect_rows true '$2 != "customer7"'

# A drop takes just as many rows as its file had.
table files | sed -n 2p > lost
IFS=, read -r name lost_rows _ < lost
rm "t/rows/$name"
table drop "$name"
[ "$(table scan | wc -l)" -eq $(($(wc -l < found) - lost_rows)) ]

# A sweep leaves just the files of the latest manifest and the pinned one.
table pin loaded 2
table expire --days 0
table sweep
{ table files; table files --at 2; } | grep -v '^file,' | cut -d, -f1 | sort -u > expected
ls t/rows | diff expected -
[ "$(table scan --at 2 | sort | cksum)" = "$(sort in.csv | cksum)" ]

# A rollback to the pinned manifest gives all of its rows back, with no change to the row files.
ls t/rows > stored
table rollback 2
ls t/rows | diff stored -
expect_rows true 1
