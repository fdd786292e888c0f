// Sweeping, which is the only way that a committed row file leaves the disk. It needs no lock,
// since a manifest that has expired never comes back.
import io
import ./commit
import ./garbage { Entry }
import ./history { Loaded }
import ./manifest { Change }
import ./problem { Problem }
import ./reports

// With a `leftover_age`, it also removes the files of that age that no manifest lists.
pub fn sweep(folder: Path, leftover_age: Duration?, is_dry_run: Bool) {
  // It removes only what its last look at the manifests found removable, and only once those
  // manifests are safe from a power cut.
  claim before remove(_, entry) {
    last garbage.find(_, _, _) returned found and found.removable().has(entry)
  }

  claim before remove(_, _) {
    after history.latest_listed(_) returned _ { history.sync returned _ }
  }

  // It only succeeds if it has removed all of those.
  claim if succeeds and not is_dry_run {
    last garbage.find(_, _, _) returned found
      and every entry in found.removable() { remove(_, entry) returned _ }
  }

  claim if is_dry_run { remove never called }
  claim if is_dry_run or leftover_age is none { history.try_claim never called }

  entries = garbage.list_entries(folder)
  now = Clock.now()
  latest = history.load(folder, none)
  found = garbage.find(folder, latest.snapshot, entries)
  if is_dry_run {
    doomed = found.removable() + old_entries(found.unknown, leftover_age, now)
    io.write_stdout("would remove {describe(doomed)}\n")
    return
  }

  leftovers = old_entries(found.abandoned + found.unknown, leftover_age, now)
  if leftovers.is_empty() { return remove_all(folder, latest, found.removable()) }

  // A file's age can't show that its job is dead. So this looks again after its commit, when each
  // leftover either has been listed by a winner or never will be.
  abandon(folder, latest, leftovers)
  later = history.load(folder, none)
  remove_all(folder, later, garbage.find(folder, later.snapshot, entries).removable())
}

fn old_entries(entries: [Entry], min_age: Duration?, now: Moment) -> List<Entry> {
  entries.filter(entry => min_age is some(age) and now - entry.modified >= age)
}

// Commits a manifest that's a conflict for any job that hasn't yet committed one of these files.
fn abandon(folder: Path, latest: Loaded, leftovers: [Entry]) {
  change = Change { action: :sweep, upkeep: :sweep(leftovers.map(entry => entry.name)) }
  reports.print_outcome(commit.run(folder, latest, "", (edit job) => job.commit((_, _) => change)))
}

fn remove_all(folder: Path, latest: Loaded, doomed: [Entry]) {
  claim if succeeds {
    every entry in doomed { remove(_, entry) returned _ }
  }

  // If a power cut could undo an expire, it would bring back manifests without their files.
  history.sync(folder)
  history.confirm(folder, latest.snapshot.number, latest.job_id)

  var removed = List<Entry>()
  for at, entry in doomed {
    invariant removed.size < at or every done in doomed[..at] { remove(_, done) returned _ }

    remove(folder, entry) catch e {
      Log.line("couldn't remove {e}")
      continue
    }

    removed.push(entry)
  }

  // These are needed even if nothing was removed, since a killed sweep may not have got this far.
  io.sync("{folder}/rows")
  history.sync(folder)
  reports.print_done("removed {describe(removed)}")
  if removed.size < doomed.size {
    fail Problem.unfinished("the sweep left {count_files(doomed.size - removed.size)}")
  }
}

fn remove(folder: Path, entry: Entry) {
  claim never uses files except [io.remove]
  claim before io.remove(path, _) { path == entry.path(folder) }
  claim if succeeds { io.remove returned _ }

  io.remove(entry.path(folder), durable: false)
}

fn describe(entries: [Entry]) -> Text {
  "{count_files(entries.size)}, {entries.sum(entry => entry.size)} bytes"
}

fn count_files(count: Int) -> Text {
  if count == 1 { "1 file" } else { "{count} files" }
}
