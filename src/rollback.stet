// Rolling back, which lists an earlier manifest's row files again. No rows are copied.
import ./commit { Outcome, Transaction }
import ./history
import ./manifest { Change }
import ./problem { Problem }
import ./row_files { RowFile, names_of }
import ./rule { Positive }

// Commits a manifest with just the files of the one with this number.
pub fn rollback(edit transaction: Transaction, number: Positive) -> Outcome {
  folder = transaction.folder
  if number > transaction.base {
    fail Problem.invalid("manifest {number} is after this job's base, manifest {transaction.base}")
  }

  history.refuse_expired(folder, transaction.snapshot, number)
  target = history.load(folder, number).snapshot

  transaction.depend_on(:constant(true))
  transaction.commit((snapshot, _) => change_between(snapshot.files, target.files))
}

// To the log and to other jobs, this deletes and adds whole files of rows, as an overwrite might.
fn change_between(current: [RowFile], wanted: [RowFile]) -> Change {
  Change {
    action: :rollback,
    inserted: all_except(wanted, current),
    removed: all_except(current, wanted),
    deleted: "true",
  }
}

fn all_except(files: [RowFile], others: [RowFile]) -> List<RowFile> {
  names = names_of(others)
  files.filter(file => not names.has(file.name))
}
