#!/bin/sh
# Rolls back a table that a build from before `rollback` wrote, whose first row file is damaged.
set -eu

# Runs a command on the input $3. It has to exit with $1, and print just $2.
check() {
  wanted=$1 output=$2 input=$3 code=0
  shift 3
  printf "$input" | "$PROGRAM" t "$@" > found 2> errors || code=$?
  [ "$code" = "$wanted" ]
  printf "$output" | diff - found
}

damaged=03105e51-9cbd-424f-bf4f-92b362e81ac0-0
mkdir -p t/manifests t/rows
echo xxxxxxxxxx > "t/rows/$damaged"
cat > t/manifests/0000000001 <<'END'
{"number":1,"job":{"id":"764920e7-1e3c-40e8-9060-f8683414f718","label":""},"time":"2027-01-07T07:54:05.246635Z","change":{"action":"create","inserted":[],"removed":[],"rewritten":[]},"checkpoint":{"number":1,"schema":{"columns":[{"name":"id","kind":"int"},{"name":"who","kind":"text"}]},"rule":{"terms":[{"column":1,"transform":"identity"}]},"full_size":16777216,"files":[]}}
806270703
END
cat > t/manifests/0000000002 <<'END'
{"number":2,"job":{"id":"03105e51-9cbd-424f-bf4f-92b362e81ac0","label":""},"time":"2027-01-07T07:54:05.250291Z","change":{"action":"append","inserted":[{"name":"03105e51-9cbd-424f-bf4f-92b362e81ac0-0","group":{"rule":{"terms":[{"column":1,"transform":"identity"}]},"key":[{"text":"bo"}]},"row_count":1,"size":11,"checksum":1653686802,"fingerprint":10378270060495068444}],"removed":[],"rewritten":[]}}
1770392535
END
cat > t/manifests/0000000003 <<'END'
{"number":3,"job":{"id":"f77519ad-1675-438b-8d47-67f938a1ced3","label":""},"time":"2027-01-07T07:54:05.252620Z","change":{"action":"delete","inserted":[],"removed":[{"name":"03105e51-9cbd-424f-bf4f-92b362e81ac0-0","group":{"rule":{"terms":[{"column":1,"transform":"identity"}]},"key":[{"text":"bo"}]},"row_count":1,"size":11,"checksum":1653686802,"fingerprint":10378270060495068444}],"deleted":"who = 'bo'","rewritten":[]}}
4185782927
END
cat > t/manifests/0000000004 <<'END'
{"number":4,"job":{"id":"91810a89-f27f-47a4-bc1e-2a58c81726e3","label":""},"time":"2027-01-07T07:54:05.255259Z","change":{"action":"pin","inserted":[],"removed":[],"rewritten":[],"upkeep":{"pin":{"name":"first-load","number":2}}}}
320105759
END
cat > t/manifests/0000000005 <<'END'
{"number":5,"job":{"id":"d551a5f0-a60c-425b-8dde-416fb6417912","label":""},"time":"2027-01-07T07:54:05.257601Z","change":{"action":"pin","inserted":[],"removed":[],"rewritten":[],"upkeep":{"pin":{"name":"empty","number":3}}}}
2083807006
END
cat > t/manifests/0000000006 <<'END'
{"number":6,"job":{"id":"9e8a2ad7-b662-4634-97c5-dad70607dd43","label":""},"time":"2027-01-07T07:54:05.259821Z","change":{"action":"set_rule","inserted":[],"removed":[],"rewritten":[],"new_rule":{"terms":[{"column":0,"transform":{"range":100}}]}}}
65217262
END
cat > t/manifests/0000000007 <<'END'
{"number":7,"job":{"id":"0426fed8-f6a0-4861-b5ab-e4247c2f329b","label":""},"time":"2027-01-07T07:54:05.262487Z","change":{"action":"expire","inserted":[],"removed":[],"rewritten":[],"upkeep":{"expire":6}}}
2382395533
END

check 0 'committed manifest 8\n' 'id,who\n1,ann\n' append
check 0 'committed manifest 9\n' 'id,who\n8,ann\n900,ann\n' overwrite "who = 'ann'"
check 0 'committed manifest 10\n' '' rollback 8 --label 'bad load'
check 0 'id,who\n1,ann\n' '' scan
check 0 'nothing to change in manifest 10\n' '' rollback 8

check 1 '' '' rollback 2
grep -q "$damaged" errors

check 0 'committed manifest 11\n' '' rollback 3 --base 10
sizes='manifest: 11\ncolumns: id:int, who:text\nrule: range(id, 100)\nfiles: 0\nrows: 0\n'
check 0 "${sizes}cutoff: 6\npin: empty 3\npin: first-load 2\n" '' show
