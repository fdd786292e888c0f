#!/bin/sh
# Repairs a table that a build from before `drop` wrote, whose file for January is damaged.
set -eu

# Runs a command on the input $3. It has to exit with $1, and print $2 among its output or errors.
check() {
  wanted=$1 words=$2 input=$3 code=0
  shift 3
  printf "$input" | "$PROGRAM" t "$@" > found 2>&1 || code=$?
  [ "$code" = "$wanted" ]
  grep -q -- "$words" found
}

january=d3e22121-97b7-4505-a055-df8406aabce8-0
mkdir -p t/manifests t/rows
echo damaged > "t/rows/$january"
cat > t/manifests/0000000001 <<'END'
{"number":1,"job":{"id":"a3d23db5-c62b-4bc9-b50e-7e758f0f2f1d","label":""},"time":"2027-01-06T15:38:34.262077Z","change":{"action":"create","inserted":[],"removed":[],"rewritten":[]},"checkpoint":{"number":1,"schema":{"columns":[{"name":"id","kind":"int"},{"name":"who","kind":"text"},{"name":"day","kind":"date"}]},"rule":{"terms":[{"column":2,"transform":"month"}]},"full_size":16777216,"files":[]}}
1860186512
END
cat > t/manifests/0000000002 <<'END'
{"number":2,"job":{"id":"d3e22121-97b7-4505-a055-df8406aabce8","label":""},"time":"2027-01-06T15:38:34.265466Z","change":{"action":"append","inserted":[{"name":"d3e22121-97b7-4505-a055-df8406aabce8-0","group":{"rule":{"terms":[{"column":2,"transform":"month"}]},"key":[{"int":202701}]},"row_count":2,"size":35,"checksum":2240875773,"fingerprint":13704563250698957777}],"removed":[],"rewritten":[]}}
2831140870
END

check 0 'committed manifest 3' 'id,who,day\n3,"c\ny",2027-02-20\n\n4,di,2027-02-21\n' \
  append --rows 2
check 2 'expected 2 rows, found 1' 'id,who,day\n3,ann,2027-02-20\n' \
  overwrite 'day >= 2027-02-01' --rows 2
check 2 'cut short' 'who,day,id\nann,2027-03-05,12' append --rows 1
check 2 --where '' scan --where "who = 'ann'" --where 'day >= 2027-02-01'

check 0 'committed manifest 4' '' drop "$january" --label 'lost January'
check 3 conflict 'id,who,day\n5,ann,2027-03-01\n' append --base 3 --read "who = 'zed'"
check 0 'committed manifest 5' 'id,who,day\n1,ann,2027-01-05\n2,bo,2027-01-11\n' \
  append --base 3 --read 'day >= 2027-02-01' --read 'day is null' --rows 2
"$PROGRAM" t scan --where "who = 'ann'" > found
printf 'id,who,day\n1,ann,2027-01-05\n' | diff - found
