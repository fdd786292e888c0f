# filetable

A table in a shared folder, which several batch jobs can append to, overwrite and tidy at once,
with no server and no locks. Rows are kept in immutable files, grouped by a rule that can change
without rewriting them. Each commit is a numbered manifest, and readers can choose any of them.

Build it with `stet build -o tmp/filetable`, and put that file on your PATH.

```sh
printf 'id,who,day\n1,ann,2027-01-05\n2,bo,2027-02-11\n' > first.csv
printf 'id,who,day\n3,ann,2027-02-20\n4,cy,2027-03-02\n' > second.csv

filetable orders create id:int,who:text,day:date --rule 'month(day)'
filetable orders append first.csv
filetable orders set-rule 'bucket(who, 16)'
filetable orders append second.csv

filetable orders scan --where "who = 'ann' and day >= 2027-02-01"
filetable orders explain --where "who = 'ann' and day >= 2027-02-01"

filetable orders delete 'day < 2027-02-01' --label retention
filetable orders tidy --regroup
filetable orders scan --at 2    # January is still there
filetable orders log
```

`filetable --help` lists the commands, and each has its own `--help`.

- **Rows** come and go as CSV with a header. A column is an `int`, a `text` or a `date`. An empty
  cell is a null, and `""` is an empty text.
- **Filters** are as in SQL, with `= != < <= > >=`, `[not] in (…)`, `is [not] null`, `and`, `or`,
  `not`, `true`, `false` and parentheses.
- **A rule** lists any of `COLUMN`, `year(COLUMN)`, `month(COLUMN)`, `range(COLUMN, WIDTH)` and
  `bucket(COLUMN, COUNT)`, with commas between them. `explain` shows a filter's translation for
  each rule that's in use.
- **`tidy`** merges each group's small files. With `--regroup`, it also rewrites the files of
  earlier rules by the current one.

## When jobs race

A job writes its files in `rows/`, and then claims the next number in `manifests/` by a rename that
can't replace anything. The disk has to have such a rename or hard links, as local disks and NFS do.
If other commits got there first, the job tries again by itself, unless one of them added or
deleted a row that it read or replaces. A job that computes its rows from the table says which
manifest it worked from, and what it read there:

```sh
base=$(filetable orders latest)
filetable orders scan --at "$base" --where "who = 'ann'" | sed s/ann/di/ > copies.csv

filetable orders delete "who = 'bo'"    # another job gets there first
filetable orders overwrite "who = 'di'" copies.csv --base "$base" --read "who = 'ann'"
```

That commits. Had the other job deleted one of Ann's rows, it would have exited with 3.

| Exit code | Meaning |
|-|-|
| 0 | Done. |
| 1 | A file is damaged, or couldn't be read or written. Nothing was committed. |
| 2 | An argument or an input row is wrong. Nothing was committed. |
| 3 | A conflict. Nothing was committed, so start the job over from the latest manifest. |
| 4 | The disk failed during the commit. As after a kill, look in `log` before you run it again. |

## What's proved and what's tested

Proved:
- A file isn't skipped if its group could hold a row that matches the filter, for every filter and
  every rule. Parsing filters, and putting each row in a file of its own group, are only tested.
- A job doesn't claim a number until every commit since its base has passed the conflict check.
  That the check finds the conflicts is only tested.
- A job stops trying once it has won a number, and doesn't report a commit otherwise. That only one
  job can win each number is only tested.
- Applying a commit adds and removes just the files that it names.
- Changing the rule writes no row file, and no command rewrites or replaces any existing file.
  That a job removes only its own uncommitted files is only tested.

Checked at run time:
- Before a tidy commits, its new files must have the same number of rows as the old ones, and the
  same sum of the rows' hashes.
- Each manifest and row file must match its checksum before it's used.

Tested:
- Random histories of jobs, many from old manifests, give the rows and conflicts of a plain model.
- Jobs race in simulation and as real processes on a local disk. No network disk has been tried.
- A job commits all or nothing through a simulated kill, power cut or disk failure at each step.
