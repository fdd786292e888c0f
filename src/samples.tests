// A sample table that the tests share.
import io
import ./batch { Batch }
import ./row_files { RowFile, Writer }
import ./rule { Rule }
import ./schema { Schema }
import ./value { Kind, Row, Value }

pub fn orders() -> Schema { Schema.parse("id:int, who:text, day:date") }
pub fn date(text: Str) -> Value { Kind.date.parse(text) else panic("that's a date") }

// The writer's folder has to be t.
pub fn write_rows(edit writer: Writer, rule: Str, rows: [Row]) -> List<RowFile> {
  io.make_folders("t/rows")
  var batch = Batch.new(Rule.parse(rule, orders()))
  for row in rows { batch.add(row, edit writer) }
  batch.finish(edit writer)
}
