# filetable

A table in a shared folder, which several batch jobs can append to, overwrite and tidy at once,
with no server and no locks. Rows are kept in immutable files, grouped by a rule that can change
without rewriting them. Each commit is a numbered manifest, and readers can choose any of them
that hasn't expired.

Build it with `stet build -o tmp/filetable`, and put that file on your PATH.

```sh
printf 'id,who,day\n1,ann,2027-01-05\n2,bo,2027-02-11\n' > first.csv
printf 'id,who,day\n3,ann,2027-02-20\n4,cy,2027-03-02\n' > second.csv

filetable orders create id:int,who:text,day:date --rule 'month(day)'
filetable orders append first.csv
filetable orders set-rule 'bucket(who, 16)'
filetable orders append second.csv

filetable orders scan --where "who = 'ann' and day >= 2027-02-01"
filetable orders explain --where "who = 'ann' and day >= 2027-02-01"

filetable orders delete 'day < 2027-02-01' --label retention
filetable orders tidy --regroup
filetable orders scan --at 2    # January is still there
filetable orders log
```

`filetable --help` lists the commands, and each has its own `--help`. An option that takes a value
may be given only once, except `--read`.

- **Rows** come and go as CSV with a header. A column is an `int`, a `text` or a `date`. An empty
  cell is a null, and `""` is an empty text.
- **Filters** are as in SQL, with `= != < <= > >=`, `[not] in (…)`, `is [not] null`, `and`, `or`,
  `not`, `true`, `false` and parentheses.
- **A rule** lists any of `COLUMN`, `year(COLUMN)`, `month(COLUMN)`, `range(COLUMN, WIDTH)` and
  `bucket(COLUMN, COUNT)`, with commas between them. `explain` shows a filter's translation for
  each rule that's in use.
- **`tidy`** merges each group's small files. With `--regroup`, it also rewrites the files of
  earlier rules by the current one.

## When jobs race

A job writes its files in `rows/`, and then claims the next number in `manifests/` by a hard link,
which can't replace anything. NFS and most local disks have those.
If other commits got there first, the job tries again by itself, unless one of them added or
deleted a row that it read or replaces. A job that computes its rows from the table says which
manifest it worked from, and what it read there:

```sh
base=$(filetable orders latest)
filetable orders scan --at "$base" --where "who = 'ann'" | sed s/ann/di/ > copies.csv

filetable orders delete "who = 'bo'"    # another job gets there first
filetable orders overwrite "who = 'di'" copies.csv --base "$base" --read "who = 'ann'"
```

That commits. Had the other job deleted one of Ann's rows, it would have exited with 3.

Go through a file like that, and check that the scan succeeded. Or, if you know how many rows there
should be, give `append` or `overwrite` `--rows N`. It then exits with 2 unless its input has just
N rows and ends with a line ending. Without that, a job can't tell that its input was cut short, so
`scan | overwrite` would commit just the rows that a failed scan had printed.

| Exit code | Meaning |
|-|-|
| 0 | Done. |
| 1 | A file is damaged, or couldn't be read, written or removed. Nothing was committed, unless a sweep says so. |
| 2 | An argument or an input row is wrong, or the manifest has expired. Nothing was committed. |
| 3 | A conflict. Nothing was committed, so start the job over from the latest manifest. |
| 4 | The disk failed during the commit. As after a kill, look in `log` before you run it again. |

## Undoing a bad load

`rollback N` commits a new manifest that lists just the row files of manifest N. It writes no row
file and removes none, so it only takes the space of that manifest.

```sh
printf 'id,who,day\n9,oops,2027-03-02\n' > march.csv
filetable orders overwrite 'day >= 2027-03-01' march.csv --label march

filetable orders log    # find the bad load's number
bad=$(filetable orders log | grep ',march,' | cut -d, -f1)
filetable orders scan --at $((bad - 1))    # look at what you'd get back
filetable orders rollback $((bad - 1)) --base "$bad" --label 'undo march'
```

**A rollback undoes every change of rows since N,** and not just the bad load. With `--base` as
above, it exits with 3 if another job has changed any row since that load. Without it, the rollback
starts from the latest manifest, and undoes such jobs too.

- N can be any manifest up to the job's base that `scan --at` accepts, such as a pinned month's end.
  Any other exits with 2, as does one that expires while the rollback runs.
- The rule, the cutoff and the pins stay as they are now, and each file keeps its own rule.
- The manifests in between read as before, so `rollback "$bad"` would undo that rollback.
- If a file that would come back is missing or damaged, it's named, nothing is committed and the
  exit code is 1. A dropped file that you've restored comes back like any other.
- `log` counts all the rows of the files that come back as added, and all those of the files that
  leave as deleted. So does the conflict check of a job that the rollback beat.

Builds from before `rollback` can't read its manifest, so update every job and reader first.

## Reclaiming space

Old manifests keep their row files on the disk until you expire them and then sweep. Neither needs
other jobs to stop. This nightly routine keeps 30 days of history, and every month's end:

```sh
set -e
filetable orders overwrite "day = $(date +%F)" today.csv
filetable orders tidy

if [ "$(date -d tomorrow +%d)" = 01 ]; then
  filetable orders pin "$(date +%Y-%m)" "$(filetable orders latest)"
fi

filetable orders expire --days 30 --label nightly
filetable orders sweep --leftovers 48
```

- **`expire --before N`** moves the table's cutoff up to N. With `--days D`, N is the manifest
  before the first one committed in the last D×24 hours, or else the latest. A manifest before the
  cutoff has expired for good, unless it's pinned. `scan`, `explain` and `files` then exit with 2,
  though `log` still lists it.
- **`pin NAME N`** keeps manifest N readable until `unpin NAME`. A name is ASCII letters, digits,
  `-` and `_`. `show` lists the cutoff and the pins.
- **`sweep`** removes the row files that only expired manifests list. `--dry-run` just counts them.
  If it can't remove one, it names that, removes the rest and exits with 1. The next sweep finishes
  what a failed or killed one left.
- **`sweep --leftovers HOURS`** also removes what killed jobs left, if it was last written at least
  that long ago. It first commits a manifest that names those files, so a job that was only slow
  has a conflict, and never commits a missing file. Choose more hours than your longest job takes.

An overwrite, a delete, a tidy, a rollback or a job with `--read` has a conflict once the cutoff has
passed its base, even a pinned one. A scan whose manifest is swept as it runs exits with 2, and may
already have printed some rows. Both say `expired`.

To erase a customer's rows, delete them, expire the manifests before that commit, remove any pins on
those, and run `sweep --leftovers 0`. **Filters, labels and group keys stay in the manifests,**
which are never removed. So `delete "who = 'ann'"` keeps Ann's name for good, and so does a rule of
`who`.

Builds from before `expire` can't read a table once it has a commit by `expire`, `pin`, `unpin` or
`sweep`, so update every job and reader first.

## When a row file is lost

A command that needs a missing or damaged row file exits with 1, and names it. Restore it if you
can. If you can't, `drop FILE` gives up its rows, by committing a manifest without it. FILE is a
name as `files` prints it, beside the group that you may want to load again.

A drop exits with 2 if the file is sound or the latest manifest doesn't list it, and with 1 if it
can't be read for another reason, such as permissions. Nothing is removed from the disk. Earlier
manifests still report the damage, and read as before if the file is restored. Builds from before
`drop` can't read its manifest, so update every job and reader first.

Nobody can know which rows a dropped file held. So a job that a drop beat has a conflict, unless
every filter that it read or replaces skips that file, as `files --where` would. A tidy has one if
it was moving that file's rows. A job that meets the damage first exits with 1. A drop that loses a
race tries again, unless a winner took its file out of the table, which is a conflict.

## Limits

- An overwrite refuses rows outside its filter, with exit code 2.
- A job has to declare what it read, by `--base` and `--read`. Nothing checks a read that it leaves
  out, though the rows that it replaces always count.
- On a disk without hard links, such as FAT or some shared folders, a table can be read, but a
  commit is refused with exit code 1.
- Removing the newest manifests by hand isn't noticed. The table just looks older, and their numbers
  are used again. `sweep --leftovers` then takes their row files for leftovers.
- If a manifest is damaged, earlier ones can still be read, with a warning, even if it had expired
  them. A sweep or an `expire --days` that needs it exits with 1 until you restore it.

## What's proved and what's tested

The proofs cover one step of one command at a time. They suppose that a file gives back the bytes
that were written to it, and that earlier jobs kept the same rules (`is_on_disk` and `fits` in
src/stored.stet, and `is_history` in src/history.stet). A job's *winners* are the commits since its
base, which is the manifest that it started from.

These are only tested, for every rule:
- That the steps add up, within a command and over a whole history of jobs.
- Reading the command line, filters, rules and CSV, and handing them to the proved steps.
- Writing CSV, messages and the manifests' JSON, and choosing the exit code.
- That a job which may commit does, and says "nothing to change" only when that's so.
- That only one job can win each number, and that no two jobs get the same random id.
- Syncing, and so everything about power cuts.

**Reading and writing rows**

| Proved | Only tested |
|-|-|
| A row matches a filter just when SQL's logic says so, with nulls, lists and `not`. | |
| Each row that a job writes goes once into a file of its own group, and reads back the same. | |
| A scan that succeeds prints each matching row as often as it's stored, and no other row. Skipping files never hides one. | That it skips any file at all. |
| A manifest loads as the same table, whichever checkpoint (a saved list of all its files) it's built from. | Finding the latest manifest. |
| A tidy neither loses nor doubles a row, and changes nothing else. | Which files it chooses. |
| A delete or an overwrite takes every matching row out of the files that it's given, and keeps each of their other rows. | That it's given all the table's files, and misses no match that a winner has moved. |
| A job with `--rows N` commits only if its new rows come to N. | Noticing a cut in the last line. |
| Changing the rule writes no row file. No command rewrites or replaces any existing file. | |

**Racing and committing**

| Proved | Only tested |
|-|-|
| Before a job commits, or says that there's nothing to change, every winner has passed its conflict check. That covers each `--read`, and the filter that it replaces. | |
| The check refuses a winner that added or deleted a row which matches those filters, or that deleted from a file which this job is tidying. It finds no other conflict, except with a drop. | Telling the check which files are being tidied. |
| The check refuses a winning drop just when the job's filters can't skip that file, or the job is tidying it. So a job passes only if the file couldn't have held a matching row. | Telling the check which files are being tidied, and that it skips just what `files --where` would. |
| A commit only takes out files that are still in the table after the last winner. | |
| A commit changes just the files, the rule, the cutoff and the pins that it names, and its checkpoint agrees. If its new files have new names, the table gains and loses just the rows of the files that it names. | That the names are new. |
| A job stops trying once it has won a number, and only reports a commit if its manifest got that number. | |
| Just before it commits, a job stops if the manifest before its own isn't by the job that it's told to expect. | That it's told which to expect, and so notices a table that was replaced while it ran. |
| Apart from a sweep, a job removes only its own draft manifest and row files. It removes no row file once it may have committed. | That it cleans up at all. |

**Drops and rollbacks**

| Proved | Only tested |
|-|-|
| A drop takes out only the file that you named, and only after finding it missing, or of the wrong size or checksum. | That it stops if a rollback has brought the file back. |
| A rollback's manifest has just the files of manifest N, and so just its rows, whichever jobs beat it. The rule, the cutoff and the pins don't change. | |
| A rollback only commits while N hasn't expired. | Refusing an N that's after its base. |
| A rollback writes no row file. It only brings back files that it has found to have the right size and checksum. | That it removes no row file, and that no sweep takes one that came back. |
| A rollback's conflict check covers every row. In another job's check, it counts as adding or deleting all the rows of the files that come back or leave. | |

**Expiry and sweeps**

| Proved | Only tested |
|-|-|
| No commit expires the latest manifest, or one that stays pinned. A pin stays until it's unpinned, and an expired manifest stays expired. | That `expire`, `pin` and `unpin` record the cutoff or the pin that you asked for, and that readers refuse just the expired manifests. |
| Before a job commits, every winner has been through the check for an expired base and for swept files. | That the check gives the right answer. So it's only tested that an expired base is a conflict, and that no job commits a file which was swept as a leftover. |
| A sweep removes no file that an unexpired manifest lists, as of the manifest that it loaded. It only removes files that a commit took out of the table, or named as leftovers. | That it loads the latest manifest. Choosing the leftovers, by their names and ages, so that it spares any other file. |
| A sweep only succeeds if it has removed each file that it found and that only expired manifests list. | Finding the files on the disk. |
| A sweep with `--dry-run` removes and commits nothing. One without `--leftovers` commits nothing. | |

Checked at run time:
- Before any commit but a rollback, its new files must be just those that the job wrote and hasn't
  removed, with none added twice. A rollback must have written none. No file may be removed twice.
- Once a job has synced its new files, each must still be there, with the size that it wrote.
- Before a tidy commits, its new files must also have the same number of rows as the old ones, and
  the same sum of the rows' hashes.
- Each manifest and row file must match its checksum before it's used.

Tested:
- Random histories of jobs, many from old manifests and some past two checkpoints, give the rows and
  conflicts of a plain model. From the listed files, the model also says just when a drop is a
  conflict, when a tidy is refused, which files it replaces, and what a rollback adds and deletes.
- Other histories mix in expiry, pins and sweeps. After each sweep, just the files of the readable
  manifests are left, and each of those gives the model's rows.
- A sweep is killed, loses power or meets a disk failure at each step, and the next one finishes.
  Jobs, rollbacks and scans lose files to sweeps as they run, in simulation and as real processes.
- Jobs race in simulation and as real processes on a local disk. No network disk has been tried.
- A job commits all or nothing through a simulated kill, power cut or disk failure at each step,
  both alone and as it retries after losing a number. Retries are also tried on a simulated disk
  that has hard links but no exclusive rename. The retries of a drop, an expire, a pin, an unpin
  and a sweep are only tried without faults.
- A job that meets a damaged row file or a damaged winner commits nothing. Nor does one whose new
  files were removed, whose table was replaced, or whose disk has no hard links.
- With `--rows`, input that's cut at any byte is refused, and leaves no files.
- Every command refuses a second value for an option other than `--read`.
- Lists of 15,000 values take seconds on a million rows in 10,000 files.
