// What a commit's change to the list of files means for the whole table.
part of manifest

// A commit whose new files have new names lists no file twice.
pub proof fn files_stay_distinct(files: [RowFile], change: Change) {
  require files.all_distinct(file => file.name)
  require (change.rewritten + change.inserted).all_distinct(file => file.name)
  require every file in change.rewritten + change.inserted { not lists(files, file.name) }
  claim change.applied_to(files).all_distinct(file => file.name)
}

// The table loses just the rows of the files that a commit removes, and gains just those of its new
// ones. So a change that only moves rows leaves the table's rows as they were.
pub proof fn rows_add_up(previous: Snapshot, manifest: Manifest, stored: Stored, row: Row) {
  require previous.files.all_distinct(file => file.name), manifest.can_follow(previous)

  change = manifest.change
  claim stored.count(change.applied_to(previous.files), row)
    == stored.count(previous.files, row)
      - stored.count(change.removed, row)
      + stored.count(change.rewritten, row)
      + stored.count(change.inserted, row)

  removing_subtracts(previous.files, change.removed, stored, row)
}

proof fn removing_subtracts(files: [RowFile], removed: [RowFile], stored: Stored, row: Row) {
  require files.all_distinct(file => file.name), removed.all_distinct(file => file.name)
  require every gone in removed { lists(files, gone.name) }
  claim stored.count(without(files, removed), row)
    == stored.count(files, row) - stored.count(removed, row)

  if removed.last() is some(gone) {
    earlier = removed[..removed.size - 1]
    removing_subtracts(files, earlier, stored, row)
    removing_one_subtracts(files, earlier, gone, stored, row)
  }
}

proof fn removing_one_subtracts(
  files: [RowFile],
  removed: [RowFile],
  gone: RowFile,
  stored: Stored,
  row: Row,
) {
  require files.all_distinct(file => file.name), not lists(removed, gone.name)
  claim stored.count(without(files, removed + [gone]), row)
    == stored.count(without(files, removed), row)
      - if lists(files, gone.name) { stored.rows(gone).count_of(row) } else { 0 }

  if files.size > 0 {
    removing_one_subtracts(files[..files.size - 1], removed, gone, stored, row)
  }
}

// A rollback leaves the table with just the wanted files, each listed once, and so with their rows.
pub proof fn rollback_is_exact(
  current: [RowFile],
  wanted: [RowFile],
  change: Change,
  stored: Stored,
  row: Row,
) {
  require current.all_distinct(file => file.name), wanted.all_distinct(file => file.name)
  require change.rolls_back(current, wanted)

  next = change.applied_to(current)
  claim every name: Text { lists(next, name) == lists(wanted, name) }
  claim next.all_distinct(file => file.name)
  claim stored.count(next, row) == stored.count(wanted, row)

  files_stay_distinct(current, change)
  removing_subtracts(next, wanted, stored, row)
}

// No commit expires the latest manifest, or one that's pinned, unless it removes that very pin.
pub proof fn kept_manifests_stay(previous: Snapshot, manifest: Manifest, next: Snapshot) {
  require manifest.can_follow(previous), next.follows(previous, manifest.change)
  require previous.cutoff <= previous.number
  claim next.cutoff <= next.number and not next.has_expired(next.number)
  claim every pin in previous.pins {
    manifest.change.upkeep == :unpin(pin)
      or (next.pins.has(pin) and not next.has_expired(pin.number))
  }
}

// No commit brings back an expired manifest, whose files a sweep may be removing.
pub proof fn expiry_is_final(previous: Snapshot, manifest: Manifest, next: Snapshot, number: Int) {
  require manifest.can_follow(previous), next.follows(previous, manifest.change)
  require previous.has_expired(number)
  claim next.has_expired(number)
}
