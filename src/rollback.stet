// Rolling back, which lists an earlier manifest's row files again. No rows are copied.
import io
import ./commit { Outcome, Transaction }
import ./history { is_history }
import ./manifest { Change, Snapshot }
import ./problem { Problem }
import ./row_files { RowFile, Writer, lists, names_of }
import ./rule { Positive }

// Commits a manifest with just the files of the one with this number.
pub fn rollback(edit transaction: Transaction, number: Positive) -> Outcome {
  claim Writer.save never called

  // Its target is the table as of that number.
  claim before return_to(job, target) {
    target.number == number
      and job.snapshot == old transaction.snapshot
      and every snapshots: List<Snapshot> {
        if is_history(snapshots) { target.is_in(snapshots) }
      }
  }

  folder = transaction.folder
  if number > transaction.base {
    fail Problem.invalid("manifest {number} is after this job's base, manifest {transaction.base}")
  }

  history.refuse_expired(folder, transaction.snapshot, number)
  target = history.load(folder, number).snapshot
  return_to(edit transaction, target) catch io.Error(e) {
    // A sweep may have taken a file meanwhile.
    history.refuse_expired(folder, transaction.snapshot, number)
    fail e
  }
}

fn return_to(edit transaction: Transaction, target: Snapshot) -> Outcome {
  // What it commits was planned from one of the table's snapshots.
  claim before history.try_claim(_, manifest) {
    every snapshots: List<Snapshot> {
      if is_history(snapshots) and (old transaction.snapshot).is_in(snapshots) {
        manifest.change.only_after is some(number)
          and snapshots.get(number - 1) is some(previous)
          and is_way_back(manifest.change, previous, target)
      }
    }
  }

  // Whichever jobs beat it, it goes from the last winner's files to the target's, and only while
  // the target hasn't expired.
  claim before history.try_claim(_, manifest) {
    every snapshots: List<Snapshot> {
      if is_history(snapshots) and (old transaction.snapshot).is_in(snapshots) {
        snapshots.get(manifest.number - 2) is some(previous)
          and is_way_back(manifest.change, previous, target)
      }
    }
  }

  // With the claims on `plan`, these say that each file that comes back has been found sound.
  claim before plan(_, _, _, secured) { were_verified(secured) }
  claim before history.try_claim(_, manifest) {
    any plan(_, _, _, _) returned change { manifest.change.inserted == change.inserted }
  }

  // Any row that a winner changed is a conflict.
  claim before Transaction.commit(job, _) {
    job.depends_on_every_row() and job.snapshot == old transaction.snapshot
  }

  transaction.depend_on(:constant(true))
  folder = transaction.folder
  var secured = List<RowFile>()  // A retry only reads the files that are new to it.
  transaction.commit((snapshot, _) => plan(folder, snapshot, target, edit secured))
}

spec fn is_way_back(change: Change, current: Snapshot, target: Snapshot) -> Bool {
  change.rolls_back(current.files, target.files) and not current.has_expired(target.number)
}

// To the log and to other jobs, this deletes and adds whole files of rows, as an overwrite might.
fn plan(folder: Path, current: Snapshot, target: Snapshot, edit secured: List<RowFile>) -> Change {
  claim if succeeds {
    is_way_back(result, current, target) and result.only_after == current.number
  }

  // Each file that comes back is checked in this attempt, or was in an earlier one.
  claim if succeeds {
    every file in result.inserted { lists(old secured, file.name) or was_verified(file.name) }
  }

  claim every file in secured { (old secured).has(file) or was_verified(file.name) }

  // Once the target has expired, a sweep may remove its files at any time.
  if current.has_expired(target.number) { fail history.expired(target.number) }

  inserted = all_except(target.files, current.files)
  unchecked = all_except(inserted, secured)
  secure(folder, unchecked)
  secured.append(unchecked)
  removed = all_except(current.files, target.files)
  Change { action: :rollback, inserted, removed, deleted: "true", only_after: current.number }
}

// Fails unless the files are sound. Someone may have just restored one, so they're also synced.
fn secure(folder: Path, files: [RowFile]) {
  claim if succeeds {
    every file in files { RowFile.verify(file, _) returned _ }
  }

  if files.is_empty() { return }
  for file in files { file.verify(folder) }
  io.sync_all(files.map(file => row_files.path_of(folder, file.name)))
  io.sync("{folder}/rows")
}

fn all_except(files: [RowFile], others: [RowFile]) -> List<RowFile> {
  names = names_of(others)
  files.filter(file => not names.has(file.name))
}

spec fn was_verified(name: Text) -> Bool {
  any RowFile.verify(file, _) returned _ { file.name == name }
}

spec fn were_verified(files: [RowFile]) -> Bool {
  every file in files { was_verified(file.name) }
}
