// The jobs that change a table.
import ./commit { Outcome, Transaction }
import ./csv_rows
import ./manifest { Change }
import ./rule { Rule }

// Adds the rows of a CSV file, or else of standard input.
pub fn append(edit transaction: Transaction, source: Path?) -> Outcome {
  schema = transaction.snapshot.schema
  inserted = transaction.writer.write(transaction.snapshot.rule, add => {
    csv_rows.each_row(source, schema, (row, _) => add(row))
  })

  transaction.commit(Change { action: :append, inserted })
}

// Files that are already written keep their own rule, even those of a job that's still running.
pub fn set_rule(edit transaction: Transaction, take rule: Rule) -> Outcome {
  transaction.commit(Change { action: :set_rule, new_rule: rule })
}
