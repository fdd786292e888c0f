// What the commands print.
import io
import ./commit { Outcome }
import ./csv_rows
import ./filter { Filter }
import ./history
import ./manifest { Snapshot }
import ./row_files { RowFile, total_rows }
import ./rule { Rule }
import ./schema { Schema }
import ./skipping { Group, Skipper }
import ./stored { Stored }
import ./value { Row }

pub fn print_outcome(outcome: Outcome) {
  print_done(match outcome {
    :committed(number) => "committed manifest {number}"
    :unchanged(number) => "nothing to change in manifest {number}"
  })
}

// A job that has committed exits with 0 even if it can't say so, or its caller might run it again.
pub fn print_done(message: Str) {
  io.write_stdout("{message}\n") catch e { Log.line("warning: couldn't print {message}: {e}") }
}

pub fn print_rows(folder: Path, snapshot: Snapshot, filter: Filter) {
  io.with_stdout(print => {
    print(csv_rows.header_line(snapshot.schema))
    print_matches(folder, snapshot.files, filter, print)
  })
}

fn print_matches(folder: Path, files: [RowFile], filter: Filter, print: fn([u8]) fails io.Error) {
  // Whatever is skipped, each matching row is printed as often as it's stored, and no other row is.
  claim every stored: Stored {
    if succeeds and stored.is_on_disk() and stored.fits_all(files) {
      has_printed(files, filter, stored)
    }
  }

  var skipper = Skipper.new(filter)
  for file in files {
    if not skipper.skips(file.group) { print_file(folder, file, filter, print) }
  }
}

spec fn has_printed(files: [RowFile], filter: Filter, stored: Stored) -> Bool {
  every row: Row {
    times_printed(row) == if filter.matches(row) { stored.count(files, row) } else { 0 }
  }
}

spec fn times_printed(row: Row) -> Int { print_row(row).calls.size }

fn print_file(folder: Path, file: RowFile, filter: Filter, print: fn([u8]) fails io.Error) {
  claim every stored: Stored {
    if succeeds and stored.is_on_disk() { has_printed([file], filter, stored) }
  }

  var reader = file.open(folder)
  while reader.next() is some(row) {
    invariant every stored: Stored {
      if stored.is_on_disk() { reader.is_reading(stored.rows(file)) }
    }

    invariant every other: Row {
      times_printed(other) == if filter.matches(other) { reader.done.count_of(other) } else { 0 }
    }

    if filter.matches(row) { print_row(row, print) }
  }
}

// Claims can count this function's calls, but not a closure's.
fn print_row(row: Row, print: fn([u8]) fails io.Error) { print(csv_rows.line(row)) }

pub fn print_translations(snapshot: Snapshot, filter: Filter) {
  io.with_stdout(print => {
    for rule, files in snapshot.files.group_by(file => file.group.rule) {
      on_keys = skipping.translate(filter, rule.terms)
      print("rule: {describe_rule(rule, snapshot.schema)}\n")
      print("  filter: {on_keys.to_text(rule.term_names(snapshot.schema))}\n")
      print("  files to read: {row_files.to_read(files, filter).size} of {files.size}\n")
    }
  })
}

pub fn print_files(snapshot: Snapshot, filter: Filter) {
  io.with_stdout(print => {
    print("file,rows,bytes,group\n")
    for file in row_files.to_read(snapshot.files, filter) {
      group = describe_group(file.group, snapshot.schema)
      print(csv_rows.line([:text(file.name), :int(file.row_count), :int(file.size), :text(group)]))
    }
  })
}

pub fn print_summary(snapshot: Snapshot) {
  io.with_stdout(print => {
    print("manifest: {snapshot.number}\n")
    print("columns: {snapshot.schema.to_text()}\n")
    print("rule: {describe_rule(snapshot.rule, snapshot.schema)}\n")
    print("files: {snapshot.files.size}\n")
    print("rows: {total_rows(snapshot.files)}\n")
    if snapshot.cutoff > 1 { print("cutoff: {snapshot.cutoff}\n") }
    for pin in snapshot.pins.sorted_by(each_pin => each_pin.name[..]) {
      print("pin: {pin.name} {pin.number}\n")
    }
  })
}

pub fn print_log(folder: Path) {
  latest = history.latest_number(folder)
  io.with_stdout(print => {
    print("manifest,action,label,rows_added,rows_deleted,time,job\n")
    for number in 1..=latest {
      manifest = history.read_manifest(folder, number)
      print(csv_rows.line([
        :int(number),
        :text(manifest.change.action.name),
        :text(manifest.job.label),
        :int(total_rows(manifest.change.inserted)),
        :int(manifest.change.deleted_count()),
        :text("{manifest.time}"),
        :text("{manifest.job.id}"),
      ]))
    }
  })
}

fn describe_rule(rule: Rule, schema: Schema) -> Text {
  if rule.terms.is_empty() { "(ungrouped)" } else { rule.to_text(schema) }
}

fn describe_group(group: Group, schema: Schema) -> Text {
  names = group.rule.term_names(schema)
  List.filled_by(names.size, at => "{names[at]}={group.key[at].literal()}").join(" ")
}
