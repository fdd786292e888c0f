// Rows as CSV with a header. As in Postgres, an empty cell is a null, and "" is an empty text.
import csv
import io
import streams
import system
import ./problem { Problem }
import ./schema { Schema }
import ./value { Row, Value }

// Reads the file, or else standard input, and passes on each row with its line number. With
// `needs_ending`, the input has to end with a line ending, since a cell that's cut may look whole.
pub fn each_row<E>(source: Path?, schema: Schema, needs_ending: Bool, visit: fn(Row, Int) fails E) {
  var input = io.reader_or_stdin(source), lines = streams.LineReader.new(system.no_limit)
  var reader = csv.line_reader(','), header: List<Size>? = none
  var nulls = List<Bool>(), row: Row = []
  reader.max_row_bytes = system.no_limit

  while next_line(edit lines, edit input) {
    if needs_ending and not lines.line_with_ending().ends_with("\n") { fail cut_short() }

    match reader.add_line(lines.line_with_ending()) {
      :invalid(reason) => fail invalid_line(reader.error_line(), "{reason.message()}")
      :row => if header is some(positions) {
        reader.find_nulls(edit nulls)
        read_cells(reader, nulls, positions, schema, edit row)
        visit(row, reader.line)
      } else {
        header = read_header(reader, schema)
      }
      // The reader skips blank lines, but with just one column, that's how a null is written.
      :need_input => if schema.columns.size == 1
          and header is not none
          and not reader.is_mid_row() {
        visit([:null], lines.number)
      }
    }
  }

  if reader.end() is :invalid(reason) {
    fail invalid_line(reader.error_line(), "{reason.message()}")
  }

  if needs_ending and lines.number == 0 { fail cut_short() }
  if header is none { fail Problem.invalid("the input has no header line") }
}

fn next_line(edit lines: streams.LineReader, edit input: io.Reader) -> Bool {
  lines.next(() => input.next()) catch streams.LineTooLong(_) { panic("lines have no limit") }
}

// Returns where each of the schema's columns is in the input.
fn read_header(reader: csv.LineReader, schema: Schema) -> List<Size> {
  for at, name in reader.row {
    if schema.find(name) is none { fail invalid_line(reader.line, "there's no column {name}") }
    if reader.row[..at].has(name) { fail invalid_line(reader.line, "{name} is listed twice") }
  }

  schema.columns.map(column => {
    reader.row.find(column.name) else fail invalid_line(reader.line, "{column.name} is missing")
  })
}

fn read_cells(
  reader: csv.LineReader,
  nulls: [Bool],
  positions: [Size],
  schema: Schema,
  edit row: Row,
) {
  if reader.row.size != positions.size {
    fail invalid_line(reader.line, "expected {positions.size.with_noun("cell", "cells")}")
  }

  row.clear()
  for index, column in schema.columns {
    at = positions[index]
    row.push(
      if nulls[at] {
        :null
      } else {
        column.kind.parse(reader.row[at])
          else fail invalid_line(reader.line, "{column.name} has to be {column.kind.description()}")
      }
    )
  }
}

pub fn invalid_line(line_number: Int, reason: Str) -> Problem {
  :invalid("line {line_number}: {reason}")
}

fn cut_short() -> Problem {
  :invalid("the input doesn't end with a line ending, so it may be cut short")
}

pub fn header_line(schema: Schema) -> Text {
  line(schema.columns.map(column => Value.text(column.name)))
}

pub fn line(row: [Value]) -> Text {
  var text = ""
  cells = row.map(value => value.to_text())
  csv.add_row_with_nulls(edit text, cells, row.map(value => value is :null), ',')
  text
}
