// The jobs that change a table's rows or its rule.
import ./batch { Batch }
import ./commit { Outcome, Transaction }
import ./csv_rows
import ./filter { Filter }
import ./manifest { Change }
import ./row_files { RowFile, Writer }
import ./rule { Rule }

// The rows to replace. The manifest records the filter's text, for other jobs' conflict checks.
pub data Target { filter: Filter, text: Text }

// Here and in `overwrite`, the rows come from a CSV file, or else from standard input.
pub fn append(edit transaction: Transaction, source: Path?) -> Outcome {
  inserted = write_input(edit transaction, source, allowed: :constant(true))
  transaction.commit((_, _) => Change { action: :append, inserted })
}

pub fn overwrite(edit transaction: Transaction, target: Target, source: Path?) -> Outcome {
  inserted = write_input(edit transaction, source, allowed: target.filter)
  replace_rows(edit transaction, target, Change { action: :overwrite, inserted })
}

pub fn delete(edit transaction: Transaction, target: Target) -> Outcome {
  replace_rows(edit transaction, target, Change { action: :delete })
}

// Files that are already written keep their own rule, even those of a job that's still running.
pub fn set_rule(edit transaction: Transaction, rule: Rule) -> Outcome {
  claim Writer.save never called

  transaction.commit((_, _) => Change { action: :set_rule, new_rule: rule })
}

fn write_input(edit transaction: Transaction, source: Path?, allowed: Filter) -> List<RowFile> {
  var batch = Batch.new(transaction.snapshot.rule)
  csv_rows.each_row(source, transaction.snapshot.schema, (row, line) => {
    if not allowed.matches(row) {
      fail csv_rows.invalid_line(line, "the row doesn't match the filter that's being overwritten")
    }

    batch.add(row, edit transaction.writer)
  })

  batch.finish(edit transaction.writer)
}

// Commits `addition` together with the deletion of the target's rows.
fn replace_rows(edit transaction: Transaction, target: Target, addition: Change) -> Outcome {
  folder = transaction.folder
  transaction.depend_on(target.filter)

  // These are kept between attempts, so that a retry only works on the files that are new to it.
  var replacements = Map<Text, Replacement>()
  transaction.commit((snapshot, edit writer) => {
    var change = Change { ..addition, deleted: target.text }
    for file in row_files.to_read(snapshot.files, target.filter) {
      if not replacements.has(file.name) {
        replacements[file.name] = without_matches(folder, file, target.filter, edit writer)
      }

      if replacements.get(file.name) is some(:files(survivors)) {
        change.removed.push(file)
        change.rewritten.extend(survivors)
      }
    }

    change
  })
}

type Replacement = not_needed | files(List<RowFile>)

// The rows that are left stay under the file's own rule, so one file never becomes many.
fn without_matches(
  folder: Path,
  file: RowFile,
  filter: Filter,
  edit writer: Writer,
) -> Replacement {
  count = file.count_matches(folder, filter)
  if count == 0 { return :not_needed }
  if count == file.row_count { return :files([]) }

  var reader = file.open(folder), batch = Batch.new(file.group.rule)
  while reader.next() is some(row) {
    if not filter.matches(row) { batch.add(row, edit writer) }
  }

  :files(batch.finish(edit writer))
}
