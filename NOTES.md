# Notes

## Open questions
- **May an overwrite add rows outside the filter that it replaces?** It's refused, since running
  that job twice would add those rows twice.
- **Should old files ever be deleted?** The spec lets readers choose any manifest, so nothing that
  was committed is deleted. Nor are the files of a job that was killed, since they look just like
  those of a job that's still running. No reader sees them.
- **How does the engine know what a job read?** The job says so, with `--base` and `--read`. The
  rows that an overwrite, a delete or a tidy replaces always count.

## Rules that must always hold
1. Skipping files never hides a row that matches my filter, whichever rule grouped them.
2. Tidying never changes the table's rows.
3. If a commit that beat my job changed rows that it read or replaced, my job commits nothing.
4. Once I'm told that my job committed, no other job, crash or power cut loses that commit.
5. Readers see all of a job's change or none of it.
6. A manifest gives the same rows whenever I read it. If its files are damaged, I'm told so.
7. Changing the grouping rule rewrites no row file.
