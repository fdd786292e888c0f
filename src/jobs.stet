// The jobs that change a table.
import ./commit { Outcome, Transaction }
import ./csv_rows
import ./manifest { Change }

// Adds the rows of a CSV file, or else of standard input.
pub fn append(edit transaction: Transaction, source: Path?) -> Outcome {
  schema = transaction.snapshot.schema
  inserted = transaction.writer.write(transaction.snapshot.rule, add => {
    csv_rows.each_row(source, schema, (row, _) => add(row))
  })

  transaction.commit(Change { action: :append, inserted })
}
