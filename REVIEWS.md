# Reviews

## 2027-01-07, at e5cdb5b (issue 21)

One minor bug. Nothing that I tried lost a commit or gave a manifest the wrong rows, apart from the
known gaps below.

### Bug: one damaged manifest makes readers overlook an intact `expire`

```sh
filetable t create id:int
for i in 1 2; do printf 'id\n1\n' | filetable t overwrite true; done
filetable t expire --before 3                                        # manifest 4
for i in $(seq 5 101); do printf 'id\n2\n' | filetable t append; done
filetable t scan --at 2                                              # exit 2, expired
echo x > t/manifests/0000000101
filetable t scan --at 2
```

- **Right answer:** exit 2, `manifest 2 has expired`. Manifests 1 to 100 are intact, and NOTES.md
  says that a reader "goes by the manifests that it can read". README.md only excuses a damaged
  manifest that was itself the `expire`. On the same table, `rollback 2 --base 100` does say that 2
  has expired.
- **What it did:** it warned that `the commits after manifest 2 can't be checked for expiry`,
  printed the expired rows and exited with 0. `files --at 2` exited with 0 too. If a sweep had run
  before the damage, the scan exited with 1 and named the swept file as missing, as if it were lost.
- A shorter table does the same when the damaged manifest lies between the one that's read and an
  intact `expire`.

### Known gaps, for the owner to decide

README.md or NOTES.md names each of these. I tried them, and each could hurt a user. Worst first:

1. **A failed scan that's piped into an overwrite loses rows.** With one of a's two row files
   missing, `filetable a scan | filetable b overwrite true` replaced b's rows with half of a's, and
   committed. Only `--rows` prevents it, and only if the count is known.
2. **One damaged manifest stops every job, and a rollback can't get past it.** With manifest 3 of 3
   damaged, `append`, `scan` and `rollback 2 --base 2` exit with 1, though `scan --at 2` works.
   README.md's Limits only say that a sweep and `expire --days` stop.
3. **A lost newest manifest isn't noticed.** Its rows vanished with no warning, and
   `sweep --leftovers 0` then removed their file for good.
4. **A large commit can lose for as long as another job keeps committing.** An append of 50,000
   files takes 2 s alone. Beside a loop of 50 small appends a second, it printed nothing and only
   committed when the loop stopped, after 90 s. Beside a loop of 11 a second, it took 2 s.
5. **A rollback can succeed and leave a table that can't be scanned,** since it doesn't check the
   files that stay. With one of those missing, `rollback 2` exited with 0, and `scan` with 1.
6. **A rollback with no `--base` also undoes good jobs that came after the bad load,** and says
   nothing of them. Likewise, a job that leaves out a `--read` commits though those rows changed.
7. **Erasing a customer can leave traces.** After README.md's steps, Ann's name was still in two
   manifests, as a group key and in the filter. `sweep --leftovers 0` also kept a leftover that was
   dated an hour ahead, as one from a machine with a fast clock would be.
8. **A drop can take out a file that's restored while it runs.** A rollback brought it back.
9. **Undoing a tidy gives other jobs a conflict, though no row changed.** This is the open question
   in NOTES.md. Nothing is lost, but the job has to start over.

### What I tried, with no other finding

- About 200 random histories (30,000 commands) against a separate model, with SQLite judging the
  filters. They had rollbacks, stale bases, `--read`, pins, sweeps, checkpoints, every kind of rule,
  extreme numbers and dates, and texts with quotes, line breaks and byte-order marks.
- Eight real jobs at once for two minutes, paused and killed at random: 7,750 commits, and 1,905
  scans that all agreed with a replay of `log`.
- 2,653 runs with a kill or an error injected at one system call of a rollback, an append, an
  overwrite, a sweep, a scan, a tidy with nothing to merge or a refused drop.
- Malformed CSV, a table piped into itself, full and closed outputs, links, odd entries in `rows/`,
  huge option values and README.md's examples. A `rows/` that links out of the table is refused.
- 6 million rows in 48,000 or more files, a 100 MB cell and 80,000 `--read`s. No command took over
  10 s. A list of 15,000 values from a base 5,000 commits old took 3 s, and a short list 0.1 s.

## 2027-01-07, at 5a4e3bf (issue 24)

Three bugs. The first two need the table's folder to be replaced while a command runs, and the third
needs rare characters. The code is as it was in the review above, whose findings are still open.

### Bug 1: a running sweep empties a backup that's put in the table's place

```sh
filetable t create id:int --rule id
(echo id; seq 50000) | filetable t append
cp -a t backup                                  # at manifest 2
filetable t delete true; filetable t expire --before 3
first=$(ls t/rows | head -1)
filetable t sweep &
while [ -e "t/rows/$first" ]; do :; done        # it has begun to remove files
mv t old; mv backup t; wait $!
filetable t scan
```

- **Right answer:** the restored table keeps its rows, and the sweep has a conflict. Rule 11 in
  NOTES.md says that a sweep never removes a file that an unexpired manifest lists, "whatever the
  races". NOTES.md also gives a job a conflict if its table is restored to before a manifest that it
  has seen.
- **What it did:** it went on to remove over 49,000 of the backup's 50,000 files, printed
  `removed 50000 files` and exited with 0. The scan exited with 1. That happened in four runs of
  four, and also when `t` was a link that was pointed at the backup. Those rows were then left only
  in `old`, where they had expired, and which an owner would throw away.

### Bug 2: an append can commit a file that the table doesn't have

```sh
printf 'id\n1\n' > in.csv
filetable t create id:int; filetable t append in.csv
cp -a t copy                                    # as when a table is moved to a new place
# This only pauses the job, once it has synced its row file.
strace -o /dev/null -e inject=getdents64:delay_enter=2s:when=3 filetable t append in.csv &
sleep 1; mv t old; mv copy t; wait $!
filetable t scan
```

- **Right answer:** the append fails, and commits nothing. README.md says that of a job "whose new
  files were removed" or "whose table was replaced".
- **What it did:** it printed `committed manifest 3` and exited with 0, but its row file was in
  `old`. The scan exited with 1, and named that file as missing. A small job is only open to this
  for a moment, which is why the input pauses it.

### Bug 3 (minor): a filter can't match a text that has a character from U+10FE80 to U+10FEFF

```sh
c=$(printf '\364\217\273\251')                  # U+10FEE9, for private use, and valid UTF-8
filetable t create who:text
printf 'who\n%s\n' "$c" | filetable t append
filetable t scan --where "who = '$c'"
filetable t delete "who != '$c'"
```

- **Right answer:** the scan prints the row, and the delete has nothing to change. NOTES.md says
  that texts are compared by their bytes, and these are the same. U+10FE7F and U+10FF00 do match.
- **What it did:** the scan printed no row, and the delete deleted it. Both exited with 0.

### More gaps, for the owner to decide

The documents allow these, or don't speak of them. Each could hurt a user. Worst first:

1. **Putting lost manifests back can mix two histories, unnoticed.** This follows from gap 3 above.
   Manifests 4 and 5 (a tidy) were lost, and a delete became the new 4. After `cp -an backup/. t/`,
   the deleted row was back. `log` listed both commits, and nothing warned.
2. **A filter that isn't UTF-8 is accepted,** though CSV that isn't is refused. From a script in
   Latin-1, `delete "who = 'José'"` had nothing to change, and `delete "who != 'José'"` deleted José.
3. **One manifest that's dated in the future stalls `expire --days` until that date.** I dated
   manifest 3 in 2037, and nine others a year ago. `--days 30` stopped at 2. Even after
   `expire --before 6`, `--days 30` and `--days 0` said `nothing to change`, with no warning.
4. **Manifests can outgrow the rows, and no sweep reclaims them.** On a table of 30,720 files and
   71 MiB, 2,000 one-row overwrites took `manifests/` from 9 MiB to 170 MiB, even after an expire and
   a sweep. At a commit a minute, that would be about 40 GiB a year.
5. **A long `or` takes minutes,** and it's the only way to list keys of two columns. On 3 million
   rows, 4,000 parts like `(id=7 and who='c1')` took 173 s. An `in` of 4,000 ids took 0.3 s.
6. **`log` stops at a damaged manifest, even one that has long expired.** With manifest 3 of 106
   damaged, scans and sweeps worked, but `log` only listed 1 and 2. README.md sends users to `log`
   after exit code 4, and to find a bad load.

### What I tried, with no other finding

- 1,324 runs with a kill or an error injected at one system call after a lost race, for a tidy, a
  regroup, a delete, a drop, a change of rule, both kinds of expire, a pin, an unpin and a sweep of
  leftovers. Each committed all or nothing, as its exit code said, and the next sweep worked.
- Seven signals while a job's input was still open, and inputs and an output that stalled for over
  five minutes. Input from named pipes and `/dev/stdin`, and eight errors from making a hard link.
- Tables named like commands, or with odd or non-UTF-8 names. Empty option values, filters in other
  dialects, 45 odd CSV inputs, stray names in `manifests/`, and a umask for a shared group.
- A 4.6 GB row file, a 90 MB group key, a cell of 5 million lines, 14,000 columns, and a limit of 20
  open files. None of those commands took over 12 s.
