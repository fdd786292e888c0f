// The jobs that change a table's rows or its rule.
import ./batch { Batch }
import ./commit { Outcome, Transaction }
import ./csv_rows
import ./deletion { Deletion, Rewrite }
import ./filter { Filter }
import ./history
import ./manifest { Change }
import ./row_files { RowFile, Writer }
import ./rule { Rule }

// The rows to replace. The manifest records the filter's text, for other jobs' conflict checks.
pub data Target { filter: Filter, text: Text }

// Here and in `overwrite`, the rows come from a CSV file, or else from standard input.
pub fn append(edit transaction: Transaction, source: Path?) -> Outcome {
  inserted = write_input(edit transaction, source, allowed: :constant(true))
  transaction.commit((_, _) => Change { action: :append, inserted })
}

pub fn overwrite(edit transaction: Transaction, target: Target, source: Path?) -> Outcome {
  inserted = write_input(edit transaction, source, allowed: target.filter)
  replace_rows(edit transaction, target, Change { action: :overwrite, inserted })
}

pub fn delete(edit transaction: Transaction, target: Target) -> Outcome {
  replace_rows(edit transaction, target, Change { action: :delete })
}

// Files that are already written keep their own rule, even those of a job that's still running.
pub fn set_rule(edit transaction: Transaction, rule: Rule) -> Outcome {
  claim Writer.save never called

  transaction.commit((_, _) => Change { action: :set_rule, new_rule: rule })
}

fn write_input(edit transaction: Transaction, source: Path?, allowed: Filter) -> List<RowFile> {
  var batch = Batch.new(transaction.snapshot.rule)
  csv_rows.each_row(source, transaction.snapshot.schema, (row, line) => {
    if not allowed.matches(row) {
      fail csv_rows.invalid_line(line, "the row doesn't match the filter that's being overwritten")
    }

    batch.add(row, edit transaction.writer)
  })

  batch.finish(edit transaction.writer)
}

// Commits `addition` together with the deletion of the target's rows.
fn replace_rows(edit transaction: Transaction, target: Target, addition: Change) -> Outcome {
  // It commits just what the deletion planned.
  claim before history.try_claim(_, manifest) {
    any Deletion.plan(deletion, _, _) returned planned {
      deletion.filter == target.filter
        and manifest.change.deleted == target.text
        and manifest.change.removed == planned.removed
        and manifest.change.rewritten == planned.rewritten
        and manifest.change.inserted == addition.inserted
    }
  }

  transaction.depend_on(target.filter)
  var deletion = Deletion.new(transaction.folder, target.filter)
  transaction.commit((snapshot, edit writer) => {
    Rewrite { removed, rewritten } = deletion.plan(snapshot.files, edit writer)
    Change { ..addition, deleted: target.text, removed, rewritten }
  })
}
