// Reads filters that are written like SQL's `where` clauses.
import scan
import ./filter { Comparison, Filter }
import ./schema { Schema, name_chars }
import ./value { Kind, Value }

const literal_chars = ascii_set("0123456789+-")

pub fn parse(text: Str, schema: Schema) -> Filter {
  var input = scan.new(text)
  filter = parse_alternatives(edit input, schema) catch TooDeep {} {
    fail input.error("too many nested parentheses")
  }

  input.expect_end()
  filter
}

pub fn try_parse(text: Str, schema: Schema) -> Filter? {
  parse(text, schema) catch _ { return none }
}

fn parse_alternatives(edit input: scan.Scanner, schema: Schema) -> Filter {
  max_depth 1000  // This keeps the parser within its stack.

  var alternatives = List<Filter>()
  loop {
    var conditions: List<Filter> = [parse_condition(edit input, schema)]
    while eat_keyword(edit input, "and") { conditions.push(parse_condition(edit input, schema)) }
    alternatives.push(joined(conditions, needs_all: true))
    if not eat_keyword(edit input, "or") { return joined(alternatives, needs_all: false) }
  }
}

fn parse_condition(edit input: scan.Scanner, schema: Schema) -> Filter {
  var is_negated = false
  while eat_keyword(edit input, "not") { is_negated = not is_negated }

  condition: Filter = if input.eat_token("(") {
    inner = parse_alternatives(edit input, schema)
    input.expect_token(")")
    inner
  } else if eat_keyword(edit input, "true") {
    :constant(true)
  } else if eat_keyword(edit input, "false") {
    :constant(false)
  } else {
    parse_column_test(edit input, schema)
  }

  if is_negated { condition.negated() } else { condition }
}

fn parse_column_test(edit input: scan.Scanner, schema: Schema) -> Filter {
  column = schema.eat_column(edit input)
  kind = schema.columns[column].kind
  for comparison in Comparison.all {
    if input.eat_token(comparison.symbol) {
      return :compare(column, comparison, parse_literal(edit input, kind))
    }
  }

  if eat_keyword(edit input, "is") {
    wants_value = eat_keyword(edit input, "not")
    if not eat_keyword(edit input, "null") { fail input.error("expected null") }
    return if wants_value { :is_not_null(column) } else { :is_null(column) }
  }

  is_negated = eat_keyword(edit input, "not")
  if not eat_keyword(edit input, "in") { fail input.error("expected a comparison") }
  listed = parse_list(edit input, column, kind)
  if is_negated { listed.negated() } else { listed }
}

fn parse_list(edit input: scan.Scanner, column: Size, kind: Kind) -> Filter {
  input.expect_token("(")
  var values = Set<Value>()
  loop {
    values.add(parse_literal(edit input, kind))
    if not input.eat_token(",") { break }
  }

  input.expect_token(")")
  :is_in(column, values)
}

// A text needs single quotes, and a number or a date may have them.
fn parse_literal(edit input: scan.Scanner, kind: Kind) -> Value {
  is_quoted = input.skip_to_token() == '\''
  if kind is :text and not is_quoted { fail input.error("expected a text in single quotes") }

  start = input.offset()
  text: Text = if is_quoted { parse_quoted(edit input) } else { input.eat_while(literal_chars) }
  kind.parse(text) else fail input.error_at(start, "expected {kind.description()}")
}

// Two quotes in a row stand for one.
fn parse_quoted(edit input: scan.Scanner) -> Text {
  var pieces = List<Text>()
  while input.eat("'") {
    pieces.push(input.eat_until('\''))
    if not input.eat("'") { fail input.error("a quote isn't closed") }
  }

  pieces.join("'")
}

// A keyword may be in either case.
fn eat_keyword(edit input: scan.Scanner, keyword: Str) -> Bool {
  var ahead = copy input
  if not ahead.eat_word(name_chars).equals_no_case_ascii(keyword) { return false }
  input = ahead
  true
}

// Builds a balanced tree, so that a long chain doesn't make a deep filter.
fn joined(parts: [Filter], needs_all: Bool) -> Filter {
  require not parts.is_empty()

  if parts.size == 1 { return parts[0] }
  middle = parts.size / 2
  left = joined(parts[..middle], needs_all)
  right = joined(parts[middle..], needs_all)
  if needs_all { :both(left, right) } else { :either(left, right) }
}
