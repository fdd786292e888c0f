// Filters, which choose rows.
import ./value { Value }

pub table Comparison | symbol: Str {
  at_most            | "<="  // A symbol is listed before any that it starts with.
  at_least           | ">="
  less               | "<"
  greater            | ">"
  equal              | "="
  not_equal          | "!="
}

// There's no case for `not`, which `negated` pushes down to the comparisons. So making any part of
// a filter match more makes the whole match more, and translating one for a group relies on that.
pub type Filter =
  | constant(Bool)
  | compare(column: Size, Comparison, Value)
  | is_null(column: Size)
  | is_not_null(column: Size)
  | both(Filter, Filter)
  | either(Filter, Filter)

// As in SQL, no comparison with a null holds.
pub fn Comparison.holds(self, left: Value, right: Value) -> Bool {
  if left is :null or right is :null { return false }
  match self {
    :equal => left == right
    :not_equal => left != right
    :less => left.is_before(right)
    :greater => right.is_before(left)
    :at_most => left.is_before(right) or left == right
    :at_least => right.is_before(left) or left == right
  }
}

table opposite(comparison: Comparison) -> Comparison {
  :equal     => :not_equal
  :not_equal => :equal
  :less      => :at_least
  :at_least  => :less
  :greater   => :at_most
  :at_most   => :greater
}

// No test of a column that the row doesn't have is true.
pub fn Filter.matches(self, row: [Value]) -> Bool {
  match self {
    :constant(answer) => answer
    :compare(column, comparison, value) =>
      column < row.size and comparison.holds(row[column], value)
    :is_null(column) => column < row.size and row[column] is :null
    :is_not_null(column) => column < row.size and row[column] is not :null
    :both(left, right) => left.matches(row) and right.matches(row)
    :either(left, right) => left.matches(row) or right.matches(row)
  }
}

// As in SQL, a row whose x is null matches neither `x < 5` nor `not x < 5`.
pub fn Filter.negated(self) -> Filter {
  match self {
    :constant(answer) => :constant(not answer)
    :compare(column, comparison, value) => :compare(column, opposite(comparison), value)
    :is_null(column) => :is_not_null(column)
    :is_not_null(column) => :is_null(column)
    :both(left, right) => :either(left.negated(), right.negated())
    :either(left, right) => :both(left.negated(), right.negated())
  }
}

pub fn Filter.to_text(self, names: [Text]) -> Text {
  match self {
    :constant(answer) => "{answer}"
    :compare(column, comparison, value) => "{names[column]} {comparison.symbol} {value.literal()}"
    :is_null(column) => "{names[column]} is null"
    :is_not_null(column) => "{names[column]} is not null"
    :both(left, right) => "{left.to_text(names)} and {right.to_text(names)}"
    :either(left, right) => "({left.to_text(names)} or {right.to_text(names)})"
  }
}
