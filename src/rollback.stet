// Rolling back, which lists an earlier manifest's row files again. No rows are copied.
import io
import ./commit { Outcome, Transaction }
import ./history
import ./manifest { Change, Snapshot }
import ./problem { Problem }
import ./row_files { RowFile, names_of }
import ./rule { Positive }

// Commits a manifest with just the files of the one with this number.
pub fn rollback(edit transaction: Transaction, number: Positive) -> Outcome {
  folder = transaction.folder
  if number > transaction.base {
    fail Problem.invalid("manifest {number} is after this job's base, manifest {transaction.base}")
  }

  history.refuse_expired(folder, transaction.snapshot, number)
  target = history.load(folder, number).snapshot
  return_to(edit transaction, target) catch io.Error(e) {
    // A sweep may have taken a file meanwhile.
    history.refuse_expired(folder, transaction.snapshot, number)
    fail e
  }
}

fn return_to(edit transaction: Transaction, target: Snapshot) -> Outcome {
  transaction.depend_on(:constant(true))
  folder = transaction.folder
  var secured = List<RowFile>()  // A retry only reads the files that are new to it.
  transaction.commit((snapshot, _) => {
    // Once the target has expired, a sweep may remove its files at any time.
    if snapshot.has_expired(target.number) { fail history.expired(target.number) }

    change = change_between(snapshot.files, target.files)
    unchecked = all_except(change.inserted, secured)
    secure(folder, unchecked)
    secured.append(unchecked)
    change
  })
}

// Fails unless the files are sound. Someone may have just restored one, so they're also synced.
fn secure(folder: Path, files: [RowFile]) {
  if files.is_empty() { return }
  for file in files { file.verify(folder) }
  io.sync_all(files.map(file => row_files.path_of(folder, file.name)))
  io.sync("{folder}/rows")
}

// To the log and to other jobs, this deletes and adds whole files of rows, as an overwrite might.
fn change_between(current: [RowFile], wanted: [RowFile]) -> Change {
  Change {
    action: :rollback,
    inserted: all_except(wanted, current),
    removed: all_except(current, wanted),
    deleted: "true",
  }
}

fn all_except(files: [RowFile], others: [RowFile]) -> List<RowFile> {
  names = names_of(others)
  files.filter(file => not names.has(file.name))
}
