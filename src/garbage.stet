// Finds the files that no unexpired manifest lists. This reads no rows, and changes nothing.
import io
import uuid
import ./history { is_history }
import ./manifest { Snapshot }
import ./row_files { lists, names_of }

// A row file or a draft manifest on the disk, with a name that a job could have given it.
pub data Entry { name: Text, is_draft: Bool, size: Int, modified: Moment }

pub fn Entry.path(self, folder: Path) -> Path {
  if @is_draft { "{folder}/manifests/{@name}" } else { row_files.path_of(folder, @name) }
}

pub fn list_entries(folder: Path) -> List<Entry> {
  entries =
    entries_in("{folder}/rows", is_draft: false) + entries_in("{folder}/manifests", is_draft: true)
  entries.filter(entry => entry.has_job_name())
}

fn entries_in(subfolder: Path, is_draft: Bool) -> List<Entry> {
  listed = io.list(subfolder) catch io.Error { reason: :missing, .. } { [] }
  listed.map(file => Entry {
    name: file.name,
    is_draft,
    size: file.stat.size,
    modified: file.stat.modified.moment(),
  })
}

fn Entry.has_job_name(self) -> Bool {
  if not @is_draft { return job_number(@name) is not none }
  @name.strip_prefix("draft-") is some(rest) and job_number(rest) is some(number) and number >= 1
}

// Returns the N of a name `ID-N`, if it's spelled just as a job would have spelled it.
fn job_number(name: Str) -> Int? {
  (id_text, some(digits)) = name.cut_last('-') else return none
  (id, number) = (try uuid.parse(id_text), try digits.to_int())
  if name == "{uuid.v4(id.bytes())}-{number}" { number } else { none }
}

// The entries that no unexpired manifest lists.
pub data Garbage {
  expired: List<Entry>,    // An expired manifest lists them.
  abandoned: List<Entry>,  // A sweep manifest names them, so no job can commit them any more.
  unknown: List<Entry>,    // No manifest names them, but a running job may still commit them.
}

pub fn Garbage.removable(self) -> List<Entry> { @expired + @abandoned }

// Whether a manifest before `end` lists the file, and hasn't expired as of `latest`.
spec fn is_kept(name: Text, snapshots: [Snapshot], end: Int, latest: Snapshot) -> Bool {
  any at, snapshot in snapshots {
    at + 1 < end and not latest.has_expired(at + 1) and lists(snapshot.files, name)
  }
}

spec fn are_kept(names: Set<Text>, snapshots: [Snapshot], end: Int, latest: Snapshot) -> Bool {
  every name: Text { names.has(name) == is_kept(name, snapshots, end, latest) }
}

// Whether any manifest from `first` to `last` lists the file.
spec fn is_listed(name: Text, snapshots: [Snapshot], first: Int, last: Int) -> Bool {
  any at, snapshot in snapshots { first <= at + 1 <= last and lists(snapshot.files, name) }
}

// Whether a manifest that has been read took the file out of the table, or named it as a leftover.
spec fn was_given_up(name: Text) -> Bool {
  any history.read_manifest(_, _) returned manifest {
    lists(manifest.change.removed, name) or manifest.change.leftovers().has(name)
  }
}

// Sorts out the entries as of the snapshot `latest`.
pub fn find(folder: Path, latest: Snapshot, entries: [Entry]) -> Garbage {
  // Nothing that an unexpired manifest lists is removable.
  claim every snapshots: List<Snapshot> {
    if succeeds and is_history(snapshots) {
      every entry in result.removable() {
        not is_kept(entry.name, snapshots, latest.number + 1, latest)
      }
    }
  }

  // Nor is a file that no manifest has spoken of, since its job may still be running.
  claim if succeeds {
    every entry in result.removable() { entries.has(entry) and was_given_up(entry.name) }
  }

  // Every entry that only expired manifests list is removable.
  claim every snapshots: List<Snapshot> {
    if succeeds
        and is_history(snapshots)
        and latest.is_in(snapshots)
        and latest.cutoff <= latest.number {
      every entry in entries {
        result.removable().has(entry)
          or is_kept(entry.name, snapshots, latest.number + 1, latest)
          or not is_listed(entry.name, snapshots, 1, latest.number)
      }
    }
  }

  needed = needed_names(folder, latest)
  unneeded = entries.filter(entry => not needed.has(entry.name))
  var unknown = Set.of(unneeded.map(entry => entry.name)), abandoned = Set<Text>()

  // A file that was ever in the table, and isn't now, is named by the commit that removed it.
  for earlier in reverse 1..latest.number {
    invariant every snapshots: List<Snapshot> {
      if is_history(snapshots) and latest.cutoff <= latest.number {
        every name in unknown { not is_listed(name, snapshots, earlier, latest.number) }
      }
    }

    invariant every entry in unneeded { unknown.has(entry.name) or was_given_up(entry.name) }
    invariant every name in abandoned { was_given_up(name) }

    if unknown.is_empty() { break }
    change = history.read_manifest(folder, earlier + 1).change
    for file in change.removed { _ = unknown.swap_remove(file.name) }
    for name in change.leftovers() {
      if unknown.has(name) { abandoned.add(name) }
      _ = unknown.swap_remove(name)
    }
  }

  Garbage {
    expired: unneeded.filter(
      entry => not unknown.has(entry.name) and not abandoned.has(entry.name)
    ),
    abandoned: unneeded.filter(entry => abandoned.has(entry.name)),
    unknown: unneeded.filter(entry => unknown.has(entry.name)),
  }
}

// The files that the unexpired manifests list.
fn needed_names(folder: Path, latest: Snapshot) -> Set<Text> {
  claim every snapshots: List<Snapshot> {
    if succeeds and is_history(snapshots) {
      are_kept(result, snapshots, max(latest.number, latest.cutoff) + 1, latest)
    }
  }

  var snapshot = history.load(folder, latest.oldest_kept()).snapshot, needed = Set<Text>()
  for number in snapshot.number..(latest.cutoff + 1) {
    invariant snapshot.number <= number
    invariant every snapshots: List<Snapshot> {
      if is_history(snapshots) {
        snapshot.is_in(snapshots) and are_kept(needed, snapshots, number, latest)
      }
    }

    if latest.has_expired(number) { continue }
    history.advance(folder, edit snapshot, number)
    needed.add_all(names_of(snapshot.files))
  }

  for number in latest.cutoff..latest.number {
    invariant every snapshots: List<Snapshot> {
      if is_history(snapshots) { are_kept(needed, snapshots, number + 1, latest) }
    }

    needed.add_all(names_of(history.read_manifest(folder, number + 1).change.new_files()))
  }

  needed
}
