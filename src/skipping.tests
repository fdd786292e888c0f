// The proof shows that no match is skipped. These tests show that other groups are.
import ./filter_syntax
import ./samples { orders }

fn translated(rule_text: Str, filter_text: Str) -> Text {
  schema = orders()
  terms = Rule.parse(rule_text, schema).terms
  filter = filter_syntax.parse(filter_text, schema)
  translate(filter, terms).to_text(terms.map(term => term.to_text(schema)))
}

test translated {
  "month(day)", "day = 2027-02-14"     => "month(day) = 202702"
  "month(day)", "day < 2027-02-01"     => "month(day) < 202702"
  "month(day)", "day < 2027-02-02"     => "month(day) <= 202702"
  "month(day)", "day > 2027-02-28"     => "month(day) > 202702"
  "month(day)", "day > 2028-02-28"     => "month(day) >= 202802"
  "month(day)", "not day = 2027-02-14" => "month(day) is not null"
  "year(day)", "day > 2026-12-31"      => "year(day) > 2026"
  "year(day)", "day < 2027-01-01"      => "year(day) < 2027"
  "year(day)", "day is null"           => "year(day) is null"
  "range(id, 10)", "id < -10"          => "range(id, 10) < -1"
  "range(id, 10)", "id > -1"           => "range(id, 10) > -1"
  "range(id, 10)", "id >= 15"          => "range(id, 10) >= 1"
  "bucket(who, 16)", "who = 'abc'"     => "bucket(who, 16) = 12"
  "bucket(who, 16)", "who < 'abc'"     => "bucket(who, 16) is not null"
  "who", "who != 'o''neil'"            => "who != 'o''neil'"
  "who", "who in ('a', 'b')"           => "who in ('a', 'b')"
  "who", "who not in ('a', 'b')"       => "who not in ('a', 'b')"
  "range(id, 10)", "id in (1, 2, -1)"  => "range(id, 10) in (0, -1)"
  "range(id, 10)", "id not in (1, 2)"  => "range(id, 10) is not null"
  "who", "who = 'a' and id = 1"        => "who = 'a'"
  "who", "who = 'a' or id = 1"         => "true"
  "id, range(id, 10)", "id = 15"       => "id = 15 and range(id, 10) = 1"
  "", "id = 1"                         => "true"
}
