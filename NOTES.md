# Notes

## Open questions
- **May an overwrite add rows outside the filter that it replaces?** It's refused, since running
  that job twice would add those rows twice.
- **Should old files ever be deleted?** The spec lets readers choose any manifest, so nothing that
  was committed is deleted. Nor are the files of a job that was killed, since they look just like
  those of a job that's still running. No reader sees them. Only clear them away when no job is
  running: a job checks that its files are there when it syncs them, but not after that.
- **How does the engine know what a job read?** The job says so, with `--base` and `--read`. The
  rows that an overwrite, a delete or a tidy replaces always count.
- **Does a table have to be writable on a disk with no hard links?** Commits are refused there. A few
  such disks could claim a number safely by a rename, but the program can't tell them from those
  where two jobs would both win.
- **How is a table repaired once a row file is damaged?** Only by restoring that file. Even
  `overwrite true` reads the rows that it replaces, so it fails too.
- **Should a job check that its input is whole?** It can't tell that a CSV was cut short, as when the
  program that feeds it dies. It would need to be told how many rows to expect.
- **Should losing the newest manifests be noticed?** If someone removes them, the table just looks
  older, and their numbers are used again. Noticing would need a record outside the folder.
- **Should a repeated option be refused?** `--read` adds up, but of two `--where`s, the last is used.

## Rules that must always hold
1. Skipping files never hides a row that matches my filter, whichever rule grouped them.
2. Tidying never changes the table's rows.
3. If a commit that beat my job changed rows that it read or replaced, my job commits nothing.
4. Once I'm told that my job committed, no other job, crash or power cut loses that commit.
5. Readers see all of a job's change or none of it.
6. A manifest gives the same rows whenever I read it. If its files are damaged, I'm told so.
7. Changing the grouping rule rewrites no row file.

## Other rules
- A table's columns never change. Any cell may be null, rows may repeat, and a scan's order isn't
  fixed. Texts are compared by their bytes.
- A column's name is ASCII letters, digits and underscores, and can't be a filter's keyword.
- A filter's parentheses nest less than 1,000 deep.
- A long `in` list is as quick as a short one, but each part of a long `or` is tried on every row.
- Input has to name every column in its header, in any order. One bad row refuses the whole job.
- Blank input lines are skipped, except in a table of one column, where each is a null.
- A job with no rows to add, delete or move commits nothing, but is still checked for conflicts.
- With no `--base`, a job is based on the latest manifest when it starts.
- If a table is created again, or restored to before a manifest that a running job has seen, that
  job has a conflict.
- A row that a winner overwrote with an identical one counts as changed.
- Losing to a tidy or to a change of rule is never a conflict. A job's new rows keep the rule of its
  base, and of two changes of rule, the later commit stands.
- A tidy is refused if a winner deleted rows from its files, or from any that another tidy wrote
  when it replaced those.
- Retries have no limit, and jobs don't queue. So a commit of very many files may keep losing for as
  long as others commit many times a second.
- A row file is closed once it has `create --file-size` bytes, by default 16 MiB, and tidying merges
  only smaller ones. A job closes all its files early once it holds 128 MiB of rows (or the file
  size, if that's more), so a large append or regroup can leave work for the next tidy.
- A scan that meets a damaged file exits with 1, but may already have printed other files' rows.
- A command syncs the list of manifests before it reads one, for rule 6. If the disk fails that sync,
  it warns and reads on.
- A job that has committed exits with 0, even if it can't print that it did.
