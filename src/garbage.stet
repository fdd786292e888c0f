// Finds the files that no unexpired manifest lists. This reads no rows, and changes nothing.
import io
import uuid
import ./history
import ./manifest { Snapshot }
import ./row_files { names_of }

// A file on the disk, with a name that a job could have given it.
pub data Entry { name: Text, size: Int }

pub fn Entry.path(self, folder: Path) -> Path { row_files.path_of(folder, @name) }

pub fn list_entries(folder: Path) -> List<Entry> {
  listed = io.list("{folder}/rows") catch io.Error { reason: :missing, .. } { [] }
  listed
    .filter(file => job_number(file.name) is not none)
    .map(file => Entry { name: file.name, size: file.stat.size })
}

// Returns the N of a name `ID-N`, if it's spelled just as a job would have spelled it.
fn job_number(name: Str) -> Int? {
  (id_text, some(digits)) = name.cut_last('-') else return none
  (id, number) = (try uuid.parse(id_text), try digits.to_int())
  if name == "{uuid.v4(id.bytes())}-{number}" { number } else { none }
}

// Returns the entries that only expired manifests list, as of the snapshot `latest`.
pub fn find(folder: Path, latest: Snapshot, entries: [Entry]) -> List<Entry> {
  needed = needed_names(folder, latest)
  var unknown = Set.of(entries.map(entry => entry.name)).difference(needed)

  // A file that was ever in the table, and isn't now, is named by the commit that removed it.
  for earlier in reverse 1..latest.number {
    if unknown.is_empty() { break }
    change = history.read_manifest(folder, earlier + 1).change
    for file in change.removed { _ = unknown.swap_remove(file.name) }
  }

  entries.filter(entry => not needed.has(entry.name) and not unknown.has(entry.name))
}

// The files that the unexpired manifests list.
fn needed_names(folder: Path, latest: Snapshot) -> Set<Text> {
  retention = latest.retention
  var snapshot = history.load(folder, retention.oldest_kept()).snapshot, needed = Set<Text>()
  for number in snapshot.number..(retention.cutoff + 1) {
    if retention.has_expired(number) { continue }
    history.advance(folder, edit snapshot, number)
    needed.add_all(names_of(snapshot.files))
  }

  for number in retention.cutoff..latest.number {
    needed.add_all(names_of(history.read_manifest(folder, number + 1).change.new_files()))
  }

  needed
}
