import ./samples { date, orders }

test "a key has a value for each term" {
  rule = Rule.parse("who, year(day), month(day), range(id, 100)", orders())
  expect rule.key_of([:int(-1), :text("ann"), date("2027-03-31")])
    == [:text("ann"), :int(2027), :int(202703), :int(-1)]
}

test "nulls have a group of their own" {
  rule = Rule.parse(each("who", "month(day)", "range(id, 5)", "bucket(who, 4)"), orders())
  expect rule.key_of([:null, :null, :null]) == [:null]
}

// These come from XXH64's published results, ef46db3751d8e999 and 44bc2cf5ad770999.
test "the hash behind saved buckets hasn't changed" {
  expect Transform.bucket(1 << 16).apply(:text("")) == :int(0x74cc)
  expect Transform.bucket(1 << 16).apply(:text("abc")) == :int(0x84cc)
  expect hash(:int(-42)) == hash(:text("-42"))
  expect hash(date("2027-01-06")) == hash(:text("2027-01-06"))
}

test "a rule's text reads back" {
  text = each("", "who", "month(day), bucket(who, 16)", "year(day), range(id, 1000)")
  expect Rule.parse(text, orders()).to_text(orders()) == text
}

test "a column may have a function's name" {
  schema = Schema.parse("month:date")
  expect Rule.parse("month, month(month)", schema).to_text(schema) == "month, month(month)"
}

test "a malformed rule is refused" {
  text = each("size", "month(id)", "range(who, 5)", "bucket(id, 0)", "week(day)", "who,", "id who")
  expect Rule.parse(text, orders()) fails scan.ParseError { .. }
}
