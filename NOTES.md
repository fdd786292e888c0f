# Notes

## Open questions
- **Which rows does a rollback change, for a job that it beat?** Here it's all the rows of the files
  that come back or leave, as `log` counts them. So a job can have a conflict over a row that only
  moved to another file, as when a rollback undoes a tidy.

## Rules that must always hold
1. Skipping files never hides a row that matches my filter, whichever rule grouped them.
2. Tidying never changes the table's rows.
3. If a commit that beat my job changed rows that it read or replaced, my job commits nothing.
4. Once I'm told that my job committed, no other job, crash or power cut loses that commit.
5. Readers see all of a job's change or none of it.
6. A manifest gives the same rows whenever I read it, or I'm told that it's damaged or expired. A
   pinned one never expires, nor does the latest.
7. Changing the grouping rule rewrites no row file.
8. A job that I gave `--rows N` adds exactly N rows, or commits nothing.
9. A drop takes out only the one file that I named, and never a file that it found sound.
10. If a drop may have taken rows that my job read or replaces, my job commits nothing.
11. A sweep never removes a file that an unexpired manifest lists, or that a later commit will list,
    whatever the races, clocks, kills or power cuts.
12. If only expired manifests list a row file, it's gone after my next successful sweep.
13. The manifest that a rollback commits gives exactly the rows of manifest N.
14. A rollback writes no row file, and removes none from the disk.

## Other rules
- A table's columns never change. Any cell may be null, rows may repeat, and a scan's order isn't
  fixed. Texts are compared by their bytes.
- A column's name is ASCII letters, digits and underscores, and can't be a filter's keyword.
- A filter's parentheses nest less than 1,000 deep.
- A long `in` list is as quick as a short one, but each part of a long `or` is tried on every row.
- An option that takes a value may be given only once, even with the same value, except `--read`.
  A flag may be repeated.
- Input has to name every column in its header, in any order. One bad row refuses the whole job.
- Blank input lines are skipped, except in a table of one column, where each is a null.
- With `--rows N`, the input has to hold N rows and end with LF or CR LF. The header and skipped
  lines don't count, and a row that spans lines counts once. Input that's empty or has no last line
  ending is reported as cut short, even if its count or its last row is wrong too.
- An overwrite refuses rows outside its filter, since running it twice would add those twice.
- A job declares what it read, by `--base` and `--read`. The rows that an overwrite, a delete, a
  tidy or a rollback replaces always count.
- A job with no rows to add, delete or move commits nothing, but is still checked for conflicts.
- With no `--base`, a job is based on the latest manifest when it starts.
- If a table is created again, or restored to before a manifest that a running job has seen, that
  job has a conflict.
- A row that a winner overwrote with an identical one counts as changed.
- Losing to a change of rule is never a conflict, and losing to a tidy is one only for a drop. A
  job's new rows keep the rule of its base, and of two changes of rule, the later commit stands.
- A tidy is refused if a winner dropped, rolled back or deleted rows from one of its files, or any
  that another tidy wrote when it replaced those. Its `--where` doesn't count as a filter that it
  read.
- A drop takes a file that the latest manifest lists, and that's missing or fails its size or
  checksum. It exits with 2 for one that's sound or isn't listed, and with 1 for any other failed
  read. It removes nothing from the disk, and earlier manifests still list the file.
- A job that a drop beat has a conflict, unless every filter that it read or replaces skips that
  file. If it meets the damage first, in its base or in an earlier winner, it exits with 1.
- A drop that loses a race retries, unless a winner took its file out of the table, which is a
  conflict even if a rollback has brought it back. It reads the file once, so one that's restored
  after that is still dropped.
- Retries have no limit, and jobs don't queue. So a commit of very many files may keep losing for as
  long as others commit many times a second.
- A row file is closed once it has `create --file-size` bytes, by default 16 MiB, and tidying merges
  only smaller ones. A job closes all its files early once it holds 128 MiB of rows (or the file
  size, if that's more), so a large append or regroup can leave work for the next tidy.
- A disk without hard links takes no commits, since two jobs might both win one number there.
- Removing the newest manifests by hand isn't noticed. The table looks older, and their numbers are
  used again.
- A scan that meets a damaged file exits with 1, but may already have printed other files' rows.
- A command syncs the list of manifests before it reads one, for rule 6. If the disk fails that
  sync, it warns and reads on.
- A job that has committed exits with 0, even if it can't print that it did.
- A manifest's number is at least 1, so `expire --before 0` exits with 2, as `--at 0` does.
- `expire --days` works out its N once, when it starts. It goes through the manifests in order from
  the first, and one that's dated in the future counts as recent. It exits with 1 if it meets a
  damaged one, even before the cutoff.
- An `expire` that loses to one that went as far has nothing to change.
- A job reads or replaces rows if it's an overwrite, a delete, a tidy or a rollback, or has a
  `--read`. If its base is before the cutoff, it has a conflict even if it had nothing to change.
  That's reported in place of any other conflict or damage, but not of a wrong argument or input
  row.
- A cutoff that moves while such a job runs is only a conflict if it moves past the job's base.
- A drop doesn't count as a job that reads or replaces rows.
- A damaged manifest doesn't make earlier ones unreadable, though it may have been an `expire`. A
  reader warns, and goes by the manifests that it can read. A sweep never guesses, nor does a
  rollback.
- A manifest before the cutoff can get another pin while it has one. Once it has none, it has
  expired for good. `show` sorts pins by their names' bytes.
- An `unpin` has a conflict if winners removed its pin, or gave the name to another manifest.
- A sweep needs the unexpired manifests, and goes back through the expired ones until it has
  accounted for every file. That's all the way if there's a leftover or a running job's file.
- A `sweep` manifest names its leftovers, and any later sweep removes those that are still there,
  with or without `--leftovers`.
- A job that only loses its draft to a sweep tries again, as after any lost race.
- The names that the program writes are `ID-N` in rows/ and `draft-ID-N` in manifests/, where ID is
  a version 4 UUID in lower case, and N has no leading zero.
- A sweep counts files by their sizes on the disk, and prints its count even if some couldn't be
  removed. Sweeps that overlap may both count a file.
- A sweep removes nothing if it can't sync the list of manifests.
- A file that's dated in the future isn't a leftover yet, even with `--leftovers 0`.
- A rollback replaces the whole table, so it has a conflict if a winner added, deleted or dropped
  any row, even by the same rollback. After any other winner, such as a tidy, it works out its files
  again.
- A rollback exits with 2 if manifest N has expired by the time that it would commit, even if N
  hadn't at its base, unless it meets a conflict first.
- A rollback only checks the files that come back, once each, and syncs them in case they were just
  restored. It names the first that's missing or damaged. Files that stay or leave aren't read.
- A rollback goes by files and not by rows, so one that only undoes a tidy still commits.
