// Filters, which choose rows.
import ./value { Value }

pub table Comparison | symbol: Str {
  at_most            | "<="  // A symbol is listed before any that it starts with.
  at_least           | ">="
  less               | "<"
  greater            | ">"
  equal              | "="
  not_equal          | "!="
}

// There's no case for `not`, which `negated` pushes down to the comparisons. So making any part of
// a filter match more makes the whole match more, and translating one for a group relies on that.
pub type Filter =
  | constant(Bool)
  | compare(column: Size, Comparison, Value)
  | is_in(column: Size, Set<Value>)
  | is_not_in(column: Size, Set<Value>)
  | is_null(column: Size)
  | is_not_null(column: Size)
  | both(Filter, Filter)
  | either(Filter, Filter)

// As in SQL, no comparison with a null holds.
pub fn Comparison.holds(self, left: Value, right: Value) -> Bool {
  if left is :null or right is :null { return false }
  match self {
    :equal => left == right
    :not_equal => left != right
    :less => left.is_before(right)
    :greater => right.is_before(left)
    :at_most => left.is_before(right) or left == right
    :at_least => right.is_before(left) or left == right
  }
}

table opposite(comparison: Comparison) -> Comparison {
  :equal     => :not_equal
  :not_equal => :equal
  :less      => :at_least
  :at_least  => :less
  :greater   => :at_most
  :at_most   => :greater
}

// No test of a column that the row doesn't have is true.
pub fn Filter.matches(self, row: [Value]) -> Bool {
  match self {
    :constant(answer) => answer
    :compare(column, comparison, value) =>
      column < row.size and comparison.holds(row[column], value)
    :is_in(column, values) =>
      column < row.size and row[column] is not :null and values.has(row[column])
    :is_not_in(column, values) =>
      column < row.size and row[column] is not :null and not values.has(row[column])
    :is_null(column) => column < row.size and row[column] is :null
    :is_not_null(column) => column < row.size and row[column] is not :null
    :both(left, right) => left.matches(row) and right.matches(row)
    :either(left, right) => left.matches(row) or right.matches(row)
  }
}

// SQL's logic, where 1 is true, 0 is unknown and -1 is false.
pub spec fn Filter.truth(self, row: [Value]) -> Int {
  claim -1 <= result <= 1

  match self {
    :constant(answer) => known(answer)
    :compare(column, comparison, value) => if row.get(column) is some(cell) {
      comparison.truth(cell, value)
    } else {
      0
    }
    :is_in(column, values) => truth_of_in(row.get(column) else :null, values)
    :is_not_in(column, values) => -truth_of_in(row.get(column) else :null, values)
    :is_null(column) => if row.get(column) is some(cell) { known(cell is :null) } else { 0 }
    :is_not_null(column) => if row.get(column) is some(cell) { -known(cell is :null) } else { 0 }
    :both(left, right) => min(left.truth(row), right.truth(row))
    :either(left, right) => max(left.truth(row), right.truth(row))
  }
}

spec fn Comparison.truth(self, left: Value, right: Value) -> Int {
  match (left, right) {
    (:null, _) | (_, :null) => 0
    (:int(a), :int(b)) => @truth_by_order(a < b, a == b)
    (:text(a), :text(b)) => @truth_by_order(a < b, a == b)
    (:date(a), :date(b)) => @truth_by_order(a < b, a == b)
    // The parser never compares two kinds. They're unequal, and have no order.
    else => if self is :equal | :not_equal { known(self is :not_equal) } else { 0 }
  }
}

spec fn Comparison.truth_by_order(self, is_less: Bool, is_equal: Bool) -> Int {
  if is_equal { return known(self is :equal | :at_most | :at_least) }
  if is_less { return known(self is :less | :at_most | :not_equal) }
  known(self is :greater | :at_least | :not_equal)
}

// The parser never lists a null.
spec fn truth_of_in(cell: Value, values: Set<Value>) -> Int {
  if cell is :null { 0 } else { known(values.has(cell)) }
}

spec fn known(answer: Bool) -> Int {
  if answer { 1 } else { -1 }
}

// A row matches just when SQL says that the filter is true of it.
pub proof fn matching_follows_sql(filter: Filter, row: [Value]) {
  claim filter.matches(row) == (filter.truth(row) == 1)

  if filter is :both(left, right) | :either(left, right) {
    matching_follows_sql(left, row)
    matching_follows_sql(right, row)
  }
}

// As in SQL, a row whose x is null matches neither `x < 5` nor `not x < 5`.
pub fn Filter.negated(self) -> Filter {
  claim every row: List<Value> { result.truth(row) == -@truth(row) }

  match self {
    :constant(answer) => :constant(not answer)
    :compare(column, comparison, value) => :compare(column, opposite(comparison), value)
    :is_in(column, values) => :is_not_in(column, values)
    :is_not_in(column, values) => :is_in(column, values)
    :is_null(column) => :is_not_null(column)
    :is_not_null(column) => :is_null(column)
    :both(left, right) => :either(left.negated(), right.negated())
    :either(left, right) => :both(left.negated(), right.negated())
  }
}

pub fn Filter.to_text(self, names: [Text]) -> Text {
  match self {
    :constant(answer) => "{answer}"
    :compare(column, comparison, value) => "{names[column]} {comparison.symbol} {value.literal()}"
    :is_in(column, values) => "{names[column]} in ({list_text(values)})"
    :is_not_in(column, values) => "{names[column]} not in ({list_text(values)})"
    :is_null(column) => "{names[column]} is null"
    :is_not_null(column) => "{names[column]} is not null"
    :both(left, right) => "{left.to_text(names)} and {right.to_text(names)}"
    :either(left, right) => "({left.to_text(names)} or {right.to_text(names)})"
  }
}

fn list_text(values: Set<Value>) -> Text { values.map(value => value.literal()).join(", ") }
