// A slow and obvious model of the table, with random rows and filters for it. It keeps no files
// or groups, and shares no code with the program.
import random { Rng }

// Each column's values in ascending order, chosen to lie at the edges of groups.
const names: List<Text> = ["id", "who", "day"]

const values: List<List<Text>> = [
  ["-9223372036854775808", "-1", "0", "9", "10", "9223372036854775807"],
  ["Zed", "a", "ann", "bo", "cy", "é"],
  ["0000-01-01", "2026-12-31", "2027-01-01", "2027-01-31", "2027-02-01", "9999-12-31"],
]

pub const rules: List<Text> = [
  "",
  "who",
  "month(day)",
  "year(day), bucket(who, 2)",
  "range(id, 10)",
  "bucket(id, 3), bucket(day, 2)",
]

// Each cell is a position in its column's values, or none for a null.
pub data ModelRow { cells: List<Int?> }

pub fn random_rows(edit rng: Rng) -> List<ModelRow> {
  List.filled_by(rng.below(8), _ => ModelRow {
    cells: List.filled_by(3, _ => random_cell(edit rng)),
  })
}

fn random_cell(edit rng: Rng) -> Int? {
  if rng.below(7) == 0 { none } else { rng.below(6) }
}

pub fn sorted_lines(rows: [ModelRow]) -> List<Text> {
  rows.map(row => List.filled_by(3, column => cell_text(row, column)).join(",")).sorted()
}

pub fn ModelRow.parse(line: Str) -> ModelRow {
  cells = line.trim().split(',').list()
  ModelRow { cells: List.filled_by(3, column => values[column].find(cells[column])) }
}

fn cell_text(row: ModelRow, column: Int) -> Text {
  if row.cells[column] is some(at) { values[column][at] } else { "" }
}

pub type Condition =
  | compare(column: Int, symbol: Text, at: Int)
  | listed(column: Int, List<Int>)
  | missing(column: Int)
  | negation(Condition)
  | all(Condition, Condition)
  | one(Condition, Condition)

pub fn random_condition(edit rng: Rng, depth: Int = 2) -> Condition {
  symbols = ["=", "!=", "<", "<=", ">", ">="]
  match rng.below(if depth == 0 { 6 } else { 10 }) {
    0..=3 => :compare(rng.below(3), symbols[rng.below(6)], rng.below(6))
    4 => :missing(rng.below(3))
    5 => :listed(rng.below(3), [rng.below(6), rng.below(6), rng.below(6)])
    6 => :negation(random_condition(edit rng, depth - 1))
    7 => :one(random_condition(edit rng, depth - 1), random_condition(edit rng, depth - 1))
    else => :all(random_condition(edit rng, depth - 1), random_condition(edit rng, depth - 1))
  }
}

pub fn Condition.sql(self) -> Text {
  match self {
    :compare(column, symbol, at) => "{names[column]} {symbol} '{values[column][at]}'"
    :listed(column, choices) => {
      literals = choices.map(at => "'{values[column][at]}'")
      "{names[column]} in ({literals.join(", ")})"
    }
    :missing(column) => "{names[column]} is null"
    :negation(inner) => "not {inner.sql()}"
    :all(left, right) => "({left.sql()} and {right.sql()})"
    :one(left, right) => "({left.sql()} or {right.sql()})"
  }
}

pub fn Condition.selects(self, row: ModelRow) -> Bool { @truth(row) == 1 }

// SQL's logic, where 1 is true, 0 is unknown and -1 is false.
fn Condition.truth(self, row: ModelRow) -> Int {
  match self {
    :compare(column, symbol, at) => {
      cell = row.cells[column] else return 0
      holds = if cell < at {
        symbol is "<" | "<=" | "!="
      } else if cell > at {
        symbol is ">" | ">=" | "!="
      } else {
        symbol is "=" | "<=" | ">="
      }

      if holds { 1 } else { -1 }
    }
    :listed(column, choices) => {
      cell = row.cells[column] else return 0
      if choices.has(cell) { 1 } else { -1 }
    }
    :missing(column) => if row.cells[column] is none { 1 } else { -1 }
    :negation(inner) => -inner.truth(row)
    :all(left, right) => min(left.truth(row), right.truth(row))
    :one(left, right) => max(left.truth(row), right.truth(row))
  }
}

// The table at one manifest, and the rows that its commit added and deleted.
pub data Version {
  rows: List<ModelRow> = [],
  added: List<ModelRow> = [],
  deleted: List<ModelRow> = [],
  dropped: ListedFile? = none,
  rule: Text = "",
  cutoff: Int = 1,
  pins: Map<Text, Int> = Map(),
}

pub fn Version.can_read(self, number: Int) -> Bool {
  number >= @cutoff or @pins.values().has(number)
}

// The lines that `show` ends with.
pub fn Version.retention_lines(self) -> List<Text> {
  var lines = List<Text>()
  if @cutoff > 1 { lines.push("cutoff: {@cutoff}") }
  lines + @pins.map((name, number) => "pin: {name} {number}").sorted()
}

pub fn Version.next(self, added: [ModelRow] = [], deleting: Condition? = none) -> Version {
  deleted = @rows.filter(row => deleting is some(condition) and condition.selects(row))
  rows = @rows.filter(row => not deleted.has(row)) + added
  Version { ..self, rows, added, deleted, dropped: none }
}

// The model can't tell which rows a file held, so it's told the lines that are left without it.
pub fn Version.without(self, file: ListedFile, take left: List<Text>) -> Version {
  var next = Version { dropped: file, rule: @rule, cutoff: @cutoff, pins: @pins }
  for row in @rows {
    if left.find(sorted_lines([row])[0]) is some(at) {
      _ = left.remove(at)
      next.rows.push(row)
    } else {
      next.deleted.push(row)
    }
  }

  next
}

// Only the rows go back. The model is told those of the files that come back, and that leave.
pub fn Version.back_to(self, earlier: Version, added: [ModelRow], deleted: [ModelRow]) -> Version {
  Version { ..self, rows: earlier.rows, added, deleted, dropped: none }
}

pub fn Version.changes_rows(self) -> Bool { not (@added.is_empty() and @deleted.is_empty()) }

pub fn Version.touches(self, conditions: [Condition]) -> Bool {
  (@added + @deleted).any(row => conditions.any(condition => condition.selects(row)))
}

// A line of the `files` command's output.
pub data ListedFile { name: Text, row_count: Int, size: Int, group: Text }

pub fn ListedFile.parse(line: Str) -> ListedFile {
  cells = line.split(',').list()
  row_count = cells[1].to_int() else panic("that's a number")
  size = cells[2].to_int() else panic("that's a number")
  ListedFile { name: cells[0], row_count, size, group: cells[3..].join(",").replace(`"`, "") }
}

// No two of `rules` have the same first term.
fn ListedFile.has_rule(self, rule: Str) -> Bool {
  if @group.is_empty() { rule.is_empty() } else { rule.starts_with(@group.cut('=').0) }
}

pub data Tidying { full_size: Int, regroups: Bool }

// The files that a tidy replaces, in a table that has this rule.
pub fn Tidying.choose(self, files: [ListedFile], rule: Str) -> List<ListedFile> {
  small = files.filter(file => file.size < @full_size)
  files.filter(file => {
    (@regroups and not file.has_rule(rule))
      or (small.has(file) and small.count(other => other.group == file.group) > 1)
  })
}
