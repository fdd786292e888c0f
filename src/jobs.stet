// The jobs that change a table's rows or its rule.
import ./batch { Batch }
import ./commit { Outcome, Transaction }
import ./csv_rows
import ./deletion { Deletion, Rewrite }
import ./filter { Filter }
import ./history
import ./manifest { Change }
import ./problem { Problem }
import ./row_files { RowFile, Writer, total_rows }
import ./rule { Rule }

// The rows to replace. The manifest records the filter's text, for other jobs' conflict checks.
pub data Target { filter: Filter, text: Text }

// The rows to add, which come from a CSV file, or else from standard input.
pub data Input { file: Path?, expected_rows: Size? }

pub fn append(edit transaction: Transaction, input: Input) -> Outcome {
  inserted = write_input(edit transaction, input, allowed: :constant(true))
  transaction.commit((_, _) => Change { action: :append, inserted })
}

pub fn overwrite(edit transaction: Transaction, target: Target, input: Input) -> Outcome {
  inserted = write_input(edit transaction, input, allowed: target.filter)
  replace_rows(edit transaction, target, Change { action: :overwrite, inserted })
}

pub fn delete(edit transaction: Transaction, target: Target) -> Outcome {
  replace_rows(edit transaction, target, Change { action: :delete })
}

// Takes a missing or damaged file out of the table, with all of its rows.
pub fn drop(edit transaction: Transaction, name: Str) -> Outcome {
  claim before history.try_claim(_, manifest) { manifest.change.only_drops(name) }

  // It only takes out a file that it found lost, and never goes on after finding one sound.
  claim before history.try_claim(_, manifest) {
    any RowFile.is_lost(file, folder) returned true {
      manifest.change.removed == [file] and folder == old transaction.folder
    }
  }

  claim before history.try_claim(_, _) { RowFile.is_lost never returned false }

  file = transaction.snapshot.files.first_where(listed => listed.name == name)
    else fail Problem.invalid("manifest {transaction.snapshot.number} has no row file {name}")

  if not file.is_lost(transaction.folder) {
    fail Problem.invalid("row file {name} is sound, so it can't be dropped")
  }

  transaction.depend_on_loss(name)
  base = transaction.base
  transaction.commit((snapshot, _) => {
    if not snapshot.files.any(listed => listed.name == name) {
      // The file may only have been missing because a sweep took it.
      if base < snapshot.cutoff { fail commit.expired_base(base, snapshot.cutoff) }
      fail Problem.conflict("conflict: another job has taken row file {name} out of the table")
    }

    Change { action: :drop, removed: [file], deleted: "true" }
  })
}

// Files that are already written keep their own rule, even those of a job that's still running.
pub fn set_rule(edit transaction: Transaction, rule: Rule) -> Outcome {
  claim Writer.save never called

  transaction.commit((_, _) => Change { action: :set_rule, new_rule: rule })
}

fn write_input(edit transaction: Transaction, input: Input, allowed: Filter) -> List<RowFile> {
  claim if succeeds and input.expected_rows is some(count) {
    result.sum(file => file.row_count) == count
  }

  var batch = Batch.new(transaction.snapshot.rule)
  needs_ending = input.expected_rows is not none
  csv_rows.each_row(input.file, transaction.snapshot.schema, needs_ending, (row, line) => {
    if not allowed.matches(row) {
      fail csv_rows.invalid_line(line, "the row doesn't match the filter that's being overwritten")
    }

    batch.add(row, edit transaction.writer)
  })

  files = batch.finish(edit transaction.writer)
  found = total_rows(files)
  if input.expected_rows is some(expected) and found != expected {
    noun = if expected == 1 { "row" } else { "rows" }
    fail Problem.invalid("expected {expected} {noun}, found {found}")
  }

  files
}

// Commits `addition` together with the deletion of the target's rows.
fn replace_rows(edit transaction: Transaction, target: Target, addition: Change) -> Outcome {
  // It commits just what the deletion planned.
  claim before history.try_claim(_, manifest) {
    any Deletion.plan(deletion, _, _) returned planned {
      deletion.filter == target.filter
        and manifest.change.action == addition.action
        and manifest.change.deleted == target.text
        and manifest.change.removed == planned.removed
        and manifest.change.rewritten == planned.rewritten
        and manifest.change.inserted == addition.inserted
    }
  }

  transaction.depend_on(target.filter)
  var deletion = Deletion.new(transaction.folder, target.filter)
  transaction.commit((snapshot, edit writer) => {
    Rewrite { removed, rewritten } = deletion.plan(snapshot.files, edit writer)
    Change { ..addition, deleted: target.text, removed, rewritten }
  })
}
