#!/bin/sh
# Pins, expires and sweeps a table that a build from before `expire` wrote. Its row files are
# stand-ins, since none of this reads a row.
set -eu

# Runs a command on the input $3. It has to exit with $1, and print just $2.
check() {
  wanted=$1 output=$2 input=$3 code=0
  shift 3
  printf "$input" | "$PROGRAM" t "$@" > found 2> errors || code=$?
  [ "$code" = "$wanted" ]
  printf "$output" | diff - found
}

mkdir -p t/manifests t/rows
cat > t/manifests/0000000001 <<'END'
{"number":1,"job":{"id":"ed9c94d9-bbb4-4b59-8a5e-444a50bd0a58","label":""},"time":"2027-01-06T16:56:55.215036Z","change":{"action":"create","inserted":[],"removed":[],"rewritten":[]},"checkpoint":{"number":1,"schema":{"columns":[{"name":"id","kind":"int"},{"name":"who","kind":"text"}]},"rule":{"terms":[{"column":1,"transform":"identity"}]},"full_size":16777216,"files":[]}}
2516049733
END
cat > t/manifests/0000000002 <<'END'
{"number":2,"job":{"id":"2507afc0-e8f1-4bdc-9e5f-621761eb12f4","label":""},"time":"2027-01-06T16:56:55.220093Z","change":{"action":"append","inserted":[{"name":"2507afc0-e8f1-4bdc-9e5f-621761eb12f4-0","group":{"rule":{"terms":[{"column":1,"transform":"identity"}]},"key":[{"text":"ann"}]},"row_count":1,"size":12,"checksum":3631567164,"fingerprint":57745814736631564}],"removed":[],"rewritten":[]}}
935081039
END
cat > t/manifests/0000000003 <<'END'
{"number":3,"job":{"id":"316e475e-0e16-405b-b449-751ea3ced64b","label":""},"time":"2027-01-06T16:56:55.224170Z","change":{"action":"overwrite","inserted":[{"name":"316e475e-0e16-405b-b449-751ea3ced64b-0","group":{"rule":{"terms":[{"column":1,"transform":"identity"}]},"key":[{"text":"ann"}]},"row_count":2,"size":24,"checksum":915242887,"fingerprint":3029973167250989299}],"removed":[{"name":"2507afc0-e8f1-4bdc-9e5f-621761eb12f4-0","group":{"rule":{"terms":[{"column":1,"transform":"identity"}]},"key":[{"text":"ann"}]},"row_count":1,"size":12,"checksum":3631567164,"fingerprint":57745814736631564}],"deleted":"who = 'ann'","rewritten":[]}}
389617942
END
cat > t/manifests/0000000004 <<'END'
{"number":4,"job":{"id":"ec99cdd2-5fec-4736-b23a-c715ef0c04ef","label":""},"time":"2027-01-06T16:56:55.228605Z","change":{"action":"overwrite","inserted":[{"name":"ec99cdd2-5fec-4736-b23a-c715ef0c04ef-0","group":{"rule":{"terms":[{"column":1,"transform":"identity"}]},"key":[{"text":"ann"}]},"row_count":1,"size":12,"checksum":2958339702,"fingerprint":7015527145542452793}],"removed":[{"name":"316e475e-0e16-405b-b449-751ea3ced64b-0","group":{"rule":{"terms":[{"column":1,"transform":"identity"}]},"key":[{"text":"ann"}]},"row_count":2,"size":24,"checksum":915242887,"fingerprint":3029973167250989299}],"deleted":"who = 'ann'","rewritten":[]}}
182645990
END
echo 'xxxxxxxxxxx' > t/rows/2507afc0-e8f1-4bdc-9e5f-621761eb12f4-0
echo 'xxxxxxxxxxx' > t/rows/ec99cdd2-5fec-4736-b23a-c715ef0c04ef-0
echo 'xxxxxxxxxxxxxxxxxxxxxxx' > t/rows/316e475e-0e16-405b-b449-751ea3ced64b-0
echo 'left over' > t/rows/7f0f71cf-f841-469d-8d68-b6b9f40395dc-0
echo 'draft' > t/manifests/draft-7f0f71cf-f841-469d-8d68-b6b9f40395dc-4
echo 'keep me' > t/rows/notes.txt

check 0 'committed manifest 5\n' '' pin year-end 2
check 0 'committed manifest 6\n' '' expire --before 4 --label nightly
check 2 '' '' scan --at 3
grep -q expired errors

check 0 'removed 1 file, 24 bytes\n' '' sweep
check 0 "file,rows,bytes,group\n2507afc0-e8f1-4bdc-9e5f-621761eb12f4-0,1,12,who='ann'\n" '' \
  files --at 2
check 3 '' 'id,who\n5,bo\n' append --base 2 --read "who = 'zed'"
grep -q expired errors

check 0 'committed manifest 7\nremoved 2 files, 16 bytes\n' '' sweep --leftovers 0
sizes='manifest: 7\ncolumns: id:int, who:text\nrule: who\nfiles: 1\nrows: 1\n'
check 0 "${sizes}cutoff: 4\npin: year-end 2\n" '' show

ls t/rows > found
diff - found <<'END'
2507afc0-e8f1-4bdc-9e5f-621761eb12f4-0
ec99cdd2-5fec-4736-b23a-c715ef0c04ef-0
notes.txt
END
