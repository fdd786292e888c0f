// Sweeping, which is the only way that a committed row file leaves the disk. It needs no lock,
// since a manifest that has expired never comes back.
import io
import ./garbage { Entry }
import ./history { Loaded }
import ./problem { Problem }
import ./reports

pub fn sweep(folder: Path, is_dry_run: Bool) {
  entries = garbage.list_entries(folder)
  latest = history.load(folder, none)
  doomed = garbage.find(folder, latest.snapshot, entries)
  if is_dry_run {
    io.write_stdout("would remove {describe(doomed)}\n")
  } else {
    remove_all(folder, latest, doomed)
  }
}

fn remove_all(folder: Path, latest: Loaded, doomed: [Entry]) {
  // If a power cut could undo an expire, it would bring back manifests without their files.
  history.sync(folder)
  history.confirm(folder, latest.snapshot.number, latest.job_id)

  var removed = List<Entry>()
  for entry in doomed {
    remove(folder, entry) catch e {
      Log.line("couldn't remove {e}")
      continue
    }

    removed.push(entry)
  }

  // This is needed even if nothing was removed, since a killed sweep may not have got this far.
  io.sync("{folder}/rows")
  reports.print_done("removed {describe(removed)}")
  if removed.size < doomed.size {
    fail Problem.unfinished("the sweep left {count_files(doomed.size - removed.size)}")
  }
}

fn remove(folder: Path, entry: Entry) { io.remove(entry.path(folder), durable: false) }

fn describe(entries: [Entry]) -> Text {
  "{count_files(entries.size)}, {entries.sum(entry => entry.size)} bytes"
}

fn count_files(count: Int) -> Text {
  if count == 1 { "1 file" } else { "{count} files" }
}
