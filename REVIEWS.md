# Reviews

## 2027-01-07, at e5cdb5b (issue 21)

One minor bug. Nothing that I tried lost a commit or gave a manifest the wrong rows, apart from the
known gaps below.

### Bug: one damaged manifest makes readers overlook an intact `expire`

```sh
filetable t create id:int
for i in 1 2; do printf 'id\n1\n' | filetable t overwrite true; done
filetable t expire --before 3                                        # manifest 4
for i in $(seq 5 101); do printf 'id\n2\n' | filetable t append; done
filetable t scan --at 2                                              # exit 2, expired
echo x > t/manifests/0000000101
filetable t scan --at 2
```

- **Right answer:** exit 2, `manifest 2 has expired`. Manifests 1 to 100 are intact, and NOTES.md
  says that a reader "goes by the manifests that it can read". README.md only excuses a damaged
  manifest that was itself the `expire`. On the same table, `rollback 2 --base 100` does say that 2
  has expired.
- **What it did:** it warned that `the commits after manifest 2 can't be checked for expiry`,
  printed the expired rows and exited with 0. `files --at 2` exited with 0 too. If a sweep had run
  before the damage, the scan exited with 1 and named the swept file as missing, as if it were lost.
- A shorter table does the same when the damaged manifest lies between the one that's read and an
  intact `expire`.

### Known gaps, for the owner to decide

README.md or NOTES.md names each of these. I tried them, and each could hurt a user. Worst first:

1. **A failed scan that's piped into an overwrite loses rows.** With one of a's two row files
   missing, `filetable a scan | filetable b overwrite true` replaced b's rows with half of a's, and
   committed. Only `--rows` prevents it, and only if the count is known.
2. **One damaged manifest stops every job, and a rollback can't get past it.** With manifest 3 of 3
   damaged, `append`, `scan` and `rollback 2 --base 2` exit with 1, though `scan --at 2` works.
   README.md's Limits only say that a sweep and `expire --days` stop.
3. **A lost newest manifest isn't noticed.** Its rows vanished with no warning, and
   `sweep --leftovers 0` then removed their file for good.
4. **A large commit can lose for as long as another job keeps committing.** An append of 50,000
   files takes 2 s alone. Beside a loop of 50 small appends a second, it printed nothing and only
   committed when the loop stopped, after 90 s. Beside a loop of 11 a second, it took 2 s.
5. **A rollback can succeed and leave a table that can't be scanned,** since it doesn't check the
   files that stay. With one of those missing, `rollback 2` exited with 0, and `scan` with 1.
6. **A rollback with no `--base` also undoes good jobs that came after the bad load,** and says
   nothing of them. Likewise, a job that leaves out a `--read` commits though those rows changed.
7. **Erasing a customer can leave traces.** After README.md's steps, Ann's name was still in two
   manifests, as a group key and in the filter. `sweep --leftovers 0` also kept a leftover that was
   dated an hour ahead, as one from a machine with a fast clock would be.
8. **A drop can take out a file that's restored while it runs.** A rollback brought it back.
9. **Undoing a tidy gives other jobs a conflict, though no row changed.** This is the open question
   in NOTES.md. Nothing is lost, but the job has to start over.

### What I tried, with no other finding

- About 200 random histories (30,000 commands) against a separate model, with SQLite judging the
  filters. They had rollbacks, stale bases, `--read`, pins, sweeps, checkpoints, every kind of rule,
  extreme numbers and dates, and texts with quotes, line breaks and byte-order marks.
- Eight real jobs at once for two minutes, paused and killed at random: 7,750 commits, and 1,905
  scans that all agreed with a replay of `log`.
- 2,653 runs with a kill or an error injected at one system call of a rollback, an append, an
  overwrite, a sweep, a scan, a tidy with nothing to merge or a refused drop.
- Malformed CSV, a table piped into itself, full and closed outputs, links, odd entries in `rows/`,
  huge option values and README.md's examples. A `rows/` that links out of the table is refused.
- 6 million rows in 48,000 or more files, a 100 MB cell and 80,000 `--read`s. No command took over
  10 s. A list of 15,000 values from a base 5,000 commits old took 3 s, and a short list 0.1 s.
