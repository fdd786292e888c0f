// The values in a table's cells.
import bytes { Bytes }
import time

pub type Kind = int | text | date

pub type Value = null | int(Int) | text(Text) | date(time.Date)
pub Value is Bytes { is_saved = true }

// A row has one value for each column, in the schema's order.
pub type Row = List<Value>

// Returns none if the text isn't a value of this kind.
pub fn Kind.parse(self, text: Str) -> Value? {
  match self {
    :int => :int(try text.to_int())
    :text => :text(text)
    :date => :date(try time.Date.parse(text))
  }
}

pub fn Kind.description(self) -> Str {
  match self {
    :int => "a 64-bit integer"
    :text => "a text"
    :date => "a date such as 2027-01-31"
  }
}

// Only values of the same kind have an order. Texts are ordered by their bytes.
pub fn Value.is_before(self, other: Value) -> Bool {
  match self {
    :null => false
    :int(left) => other is :int(right) and left < right
    :text(left) => other is :text(right) and left < right
    :date(left) => other is :date(right) and left < right
  }
}

// A null has no text of its own, so it's written as an empty one.
pub fn Value.to_text(self) -> Text {
  match self {
    :null => ""
    :int(number) => "{number}"
    :text(text) => text
    :date(date) => "{date}"
  }
}

// The value as it's written in a filter.
pub fn Value.literal(self) -> Text {
  match self {
    :null => "null"
    :text(text) => "'{text.replace("'", "''")}'"
    :int(_) | :date(_) => @to_text()
  }
}

test "a value's text reads back" (value: Value) {
  kind: Kind = match value {
    :null => return
    :int(_) => :int
    :text(_) => :text
    :date(_) => :date
  }

  expect kind.parse(value.to_text()) == value
}

expect Kind.int.parse("9223372036854775808") is none
expect Kind.int.parse("1.5") is none
expect Kind.date.parse("2027-02-29") is none
expect Value.int(-10).is_before(:int(2))
