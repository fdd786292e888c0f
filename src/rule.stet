// Grouping rules, such as "month(day), bucket(customer, 16)". A rule gives each row a key, and all
// the rows in a file have the same one.
import scan
import xxh
import ./schema { Schema, name_chars }
import ./value { Kind, Value }

pub type Positive = Int where it >= 1

pub type Transform = identity | year | month | range(width: Positive) | bucket(count: Positive)
pub data Term { column: Size, transform: Transform }

// With no terms, all rows are in one group.
pub data Rule { terms: List<Term> }

// A key has one value for each term of its rule.
pub type GroupKey = List<Value>

pub spec fn is_key_of(key: [Value], terms: [Term], row: [Value]) -> Bool {
  key.size == terms.size and every at, term in terms {
    term.column < row.size and key[at] == term.transform.apply(row[term.column])
  }
}

pub fn Rule.key_of(self, row: [Value]) -> GroupKey {
  claim is_key_of(result, @terms, row)

  @terms.map(term => term.transform.apply(row[term.column]))
}

// Saved keys depend on these results, so they must never change. A null stays null.
pub fn Transform.apply(self, value: Value) -> Value {
  match (self, value) {
    (:year, :date(date)) => :int(date.year)
    (:month, :date(date)) => :int(date.year * 100 + date.month)
    (:range(width), :int(number)) => :int(number.floor_div(width))
    (:bucket(count), :int(_) | :text(_) | :date(_)) => :int(hash(value) % count)
    else => value
  }
}

// The top 63 bits of the XXH64 of the value's text.
fn hash(value: Value) -> Int { Int(xxh.xxh64(value.to_text()) >> 1) }

table suits(transform: Transform, kind: Kind) -> Bool {
  :identity or :bucket(_) | _     => true
  :year or :month         | :date => true
  :range(_)               | :int  => true
  _                       | _     => false
}

// An empty text is the rule with no terms.
pub fn Rule.parse(text: Str, schema: Schema) -> Rule {
  var input = scan.new(text), terms = List<Term>()
  while input.skip_to_token() is not none {
    if not terms.is_empty() { input.expect_token(",") }
    terms.push(parse_term(edit input, schema))
  }

  Rule { terms }
}

fn parse_term(edit input: scan.Scanner, schema: Schema) -> Term {
  // Only a parenthesis tells the function `month` from a column of that name.
  var ahead = copy input
  function = ahead.eat_word(name_chars)
  if not ahead.eat_token("(") {
    return Term { column: schema.eat_column(edit input), transform: :identity }
  }

  input = ahead
  column = schema.eat_column(edit input)
  transform: Transform = match function {
    "year" => :year
    "month" => :month
    "range" => :range(parse_argument(edit input))
    "bucket" => :bucket(parse_argument(edit input))
    else => fail input.error("the function has to be year, month, range or bucket")
  }

  kind = schema.columns[column].kind
  if not suits(transform, kind) {
    fail input.error("{function} can't be used on a column of type {kind.name}")
  }

  input.expect_token(")")
  Term { column, transform }
}

fn parse_argument(edit input: scan.Scanner) -> Positive {
  input.expect_token(",")
  if input.eat_word(name_chars).to_int() is some(number) and number >= 1 { return number }
  fail input.error("expected a positive integer")
}

pub fn Term.to_text(self, schema: Schema) -> Text {
  name = schema.columns[@column].name
  match @transform {
    :identity => name
    :year => "year({name})"
    :month => "month({name})"
    :range(width) => "range({name}, {width})"
    :bucket(count) => "bucket({name}, {count})"
  }
}

pub fn Rule.term_names(self, schema: Schema) -> List<Text> {
  @terms.map(term => term.to_text(schema))
}

pub fn Rule.to_text(self, schema: Schema) -> Text { @term_names(schema).join(", ") }
