// A table's columns, which are fixed when it's created.
import scan
import ./value { Kind }

pub data Column { name: Text, kind: Kind }
pub data Schema { columns: List<Column> }

pub const name_chars = ascii_set_where(c => c is 'a'..='z' | 'A'..='Z' | '0'..='9' | '_')

// A column with one of these names would make a filter ambiguous.
const keywords: List<Text> = ["and", "or", "not", "in", "is", "null", "true", "false"]

// Reads a list such as "id:int, day:date".
pub fn Schema.parse(text: Str) -> Schema {
  var input = scan.new(text), columns = List<Column>()
  loop {
    name = input.eat_word(name_chars)
    if name.is_empty() { fail input.error("expected a column's name") }
    if keywords.has(name.lower_ascii()) { fail input.error("{name} is a reserved word") }
    if columns.any(column => column.name == name) { fail input.error("{name} is listed twice") }

    input.expect_token(":")
    kind =
      Kind.from_name(input.eat_word(name_chars)) else fail input.error("expected int, text or date")
    columns.push(Column { name, kind })
    if not input.eat_token(",") { break }
  }

  input.expect_end()
  Schema { columns }
}

pub fn Schema.find(self, name: Str) -> Size? { @columns.find_where(column => column.name == name) }

// Reads a column's name from a filter or a rule, and returns its position.
pub fn Schema.eat_column(self, edit input: scan.Scanner) -> Size {
  name = input.eat_word(name_chars)
  if name.is_empty() { fail input.error("expected a column's name") }
  @find(name) else fail input.error_at(input.offset() - name.size, "there's no column {name}")
}

pub fn Schema.to_text(self) -> Text {
  @columns.map(column => "{column.name}:{column.kind.name}").join(", ")
}

expect Schema.parse(" id : int,who:text, day:date").to_text() == "id:int, who:text, day:date"

test "a malformed list of columns is refused" {
  text = each("", "id", "id:float", "id:int,", "id:int, id:text", "NOT:int", "id:int day:date")
  expect Schema.parse(text) fails scan.ParseError { .. }
}
