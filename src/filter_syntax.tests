import ./samples { date, orders }
import ./value { Row }

// Returns the ids of the sample rows that match.
fn matching(text: Str) -> Text {
  rows: List<Row> = [
    [:int(1), :text("ann"), date("2026-12-31")],
    [:int(2), :text("o'neil"), date("2027-01-01")],
    [:int(3), :text(""), :null],
    [:int(4), :null, date("2027-02-01")],
  ]

  filter = parse(text, orders())
  rows.filter(row => filter.matches(row)).map(row => row[0].to_text()).join(" ")
}

test matching {
  "true"                                 => "1 2 3 4"
  "false"                                => ""
  "not true"                             => ""
  "id = 2"                               => "2"
  "id != 2"                              => "1 3 4"
  "id<2"                                 => "1"
  "id <= 2"                              => "1 2"
  "id > 2"                               => "3 4"
  "id >= -2"                             => "1 2 3 4"
  "who = 'o''neil'"                      => "2"
  "who = ''"                             => "3"
  "who < 'b'"                            => "1 3"
  "who != 'ann'"                         => "2 3"
  "who is null"                          => "4"
  "day IS NOT NULL"                      => "1 2 4"
  "day >= 2027-01-01"                    => "2 4"
  "not day >= '2027-01-01'"              => "1"
  "not not id = 1"                       => "1"
  "id in (1, 3, 9)"                      => "1 3"
  "who not in ('ann', '')"               => "2"
  "id = 1 or id = 2 and who = ''"        => "1"
  "(id = 1 or id = 3) and who = ''"      => "3"
  "not (who is null or day is not null)" => "3"
  "not (id > 1 and day < 2027-02-01)"    => "1 4"
}

test "not gives the opposite answer where there's no null" {
  filter = Filter.compare(0, each(Comparison.all), :int(1))
  row: Row = [:int(each(0..3))]
  expect filter.negated().matches(row) != filter.matches(row)
}

test "a malformed filter is refused" {
  text = each(
    "",
    "id",
    "size = 1",
    "id = 'x'",
    "id = 1.5",
    "who = ann",
    "who = 'ann",
    "day = 2027-02-30",
    "id in ()",
    "id is 1",
    "id = null",
    "(id = 1",
    "id = 1 id = 2",
  )
  expect parse(text, orders()) fails scan.ParseError { .. }
}

test "a long filter works, and one that's too deep is refused" {
  expect matching("id in ({"7,".repeat(50_000)} 4)") == "4"
  expect parse("(".repeat(50_000), orders()) fails scan.ParseError { .. }
}
