// What the commands print.
import io
import ./commit { Outcome }
import ./csv_rows
import ./filter { Filter }
import ./manifest { Snapshot }
import ./row_files

// A job that has committed exits with 0 even if it can't say so, or its caller might run it again.
pub fn print_outcome(outcome: Outcome) {
  message = match outcome {
    :committed(number) => "committed manifest {number}"
    :unchanged(number) => "nothing to change in manifest {number}"
  }

  io.write_stdout("{message}\n") catch e { Log.line("warning: couldn't print {message}: {e}") }
}

pub fn print_rows(folder: Path, snapshot: Snapshot, filter: Filter) {
  io.with_stdout(print => {
    print(csv_rows.header_line(snapshot.schema))
    for file in row_files.to_read(snapshot.files, filter) {
      file.each_row(folder, row => if filter.matches(row) { print(csv_rows.line(row)) })
    }
  })
}
