import system { FakeDisk }
import ./samples { date, orders }

with Fs, Disk, FileInfo, FileControl = FakeDisk.new()

fn rows_in(text: Str, schema: Schema) -> List<Row> {
  var rows = List<Row>()
  path: Path = "in.csv"
  io.save(path, text)
  each_row(path, schema, needs_ending: false, (row, _) => rows.push(row))
  rows
}

test "columns are found by name" {
  expect rows_in("day,id,who\r\n2027-01-06,1,\"a,\nb\"\r\n\r\n,2,\"\"", orders())
    == [[:int(1), :text("a,\nb"), date("2027-01-06")], [:int(2), :text(""), :null]]
}

test "what's written reads back, even with one column" (texts: List<Text?>) {
  schema = Schema.parse("note:text")
  var rows: List<Row> = [[:null], [:text("")], [:text("a\r\n\n\"")]]
  for text in texts {
    rows.push([if text is some(note) { :text(note) } else { :null }])
  }

  expect rows_in(header_line(schema) + rows.map(row => line(row)).join(""), schema) == rows
}

fn refusal(text: Str) -> Text {
  _ = rows_in(text, orders()) catch Problem.invalid(message) { return message }
  "accepted"
}

test refusal {
  ""                         => "the input has no header line"
  "id,who\n"                 => "line 1: day is missing"
  "id,who,day,id\n"          => "line 1: id is listed twice"
  "id,who,day,size\n"        => "line 1: there's no column size"
  "id,who,day\n1,a\n"        => "line 2: expected 3 cells"
  "id,who,day\n1,a,\nx,a,\n" => "line 3: id has to be a 64-bit integer"
  "id,who,day\n1,\"a,\n"     => "line 2: a quote isn't closed"
  "id,who,day\n1,a\"b,\n"    => "line 2: an unquoted cell contains a quote"
}
