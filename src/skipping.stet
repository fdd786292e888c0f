// Decides which groups of rows a filter can skip.
import time
import ./filter { Comparison, Filter }
import ./rule { GroupKey, Rule, Term, Transform, is_key_of }
import ./value { Row, Value }

// The rows to which a rule gives one key. Each file records its group, rule and all, so it doesn't
// matter what the table's rule has become since.
pub data Group { rule: Rule, key: GroupKey }

pub spec fn Group.has(self, row: [Value]) -> Bool { is_key_of(@key, @rule.terms, row) }

// Tries a filter on many groups, and translates it just once for each rule.
pub type Skipper { pub readonly filter: Filter, translations: Map<Rule, Filter> = Map() }
  claim every rule, on_keys in @translations { keeps_matches(on_keys, @filter, rule.terms) }

spec fn keeps_matches(on_keys: Filter, filter: Filter, terms: [Term]) -> Bool {
  every row: Row {
    every key: GroupKey {
      if is_key_of(key, terms, row) and filter.matches(row) { on_keys.matches(key) }
    }
  }
}

pub fn Skipper.new(filter: Filter) -> Skipper { Skipper { filter } }

pub fn Skipper.skips(edit self, group: Group) -> Bool {
  // A group is never skipped if a row that belongs in it matches.
  claim every row: Row {
    if group.has(row) and @filter.matches(row) { not result }
  }

  if @translations.get(group.rule) is some(on_keys) { return not on_keys.matches(group.key) }

  on_keys = translate(@filter, group.rule.terms)
  prove every row: Row {
    every key: GroupKey {
      if is_key_of(key, group.rule.terms, row) and @filter.matches(row) { on_keys.matches(key) }
    }
  } by {
    translation_keeps_matches(@filter, group.rule.terms, row, key)
  }

  not @translations.get_or_insert(group.rule, on_keys).matches(group.key)
}

// Turns a filter on rows into a filter on keys, whose "columns" are the terms.
pub fn translate(filter: Filter, terms: [Term]) -> Filter {
  match filter {
    :constant(_) => filter
    :both(left, right) => both(translate(left, terms), translate(right, terms))
    :either(left, right) => either(translate(left, terms), translate(right, terms))
    :compare(_, _, _) | :is_in(_, _) | :is_not_in(_, _) | :is_null(_) | :is_not_null(_) =>
      translate_test(filter, terms, terms.size)
  }
}

// Combines what each of the first `count` terms can tell about one test of a column.
fn translate_test(test: Filter, terms: [Term], count: Size) -> Filter {
  require count <= terms.size

  if count == 0 { return :constant(true) }
  last = count - 1
  both(translate_test(test, terms, last), translate_for_term(test, terms[last], last))
}

fn translate_for_term(test: Filter, term: Term, at: Size) -> Filter {
  match test {
    :is_null(column) if column == term.column => :is_null(at)
    :is_not_null(column) if column == term.column => :is_not_null(at)
    :compare(column, comparison, value) if column == term.column => {
      on_keys = key_comparison(term.transform, comparison, value) else return :is_not_null(at)
      :compare(at, on_keys, term.transform.apply(value))
    }
    :is_in(column, values) if column == term.column =>
      :is_in(at, Set.of(values.map(value => term.transform.apply(value))))
    :is_not_in(column, values) if column == term.column => if term.transform is :identity {
      :is_not_in(at, values)
    } else {
      :is_not_null(at)
    }
    else => :constant(true)
  }
}

// If `x comparison value` holds, this is how x's key compares with value's. It's none if they may
// compare in any way.
fn key_comparison(transform: Transform, comparison: Comparison, value: Value) -> Comparison? {
  match (transform, comparison) {
    (:identity, _) | (_, :equal) => comparison
    (:bucket(_), _) | (_, :not_equal) => none
    (_, :at_most | :at_least) => comparison
    (_, :less) => if is_first_in_group(transform, value) { :less } else { :at_most }
    (_, :greater) => if is_last_in_group(transform, value) { :greater } else { :at_least }
  }
}

// This lets `day < 2027-02-01` skip February.
fn is_first_in_group(transform: Transform, value: Value) -> Bool {
  match (transform, value) {
    (:year, :date(date)) => date.month == 1 and date.day == 1
    (:month, :date(date)) => date.day == 1
    (:range(width), :int(number)) => number.floor_mod(width) == 0
    else => false
  }
}

fn is_last_in_group(transform: Transform, value: Value) -> Bool {
  match (transform, value) {
    (:year, :date(date)) => date.month == 12 and date.day == 31
    (:month, :date(date)) => date.day == time.days_in_month(date.year, date.month)
    (:range(width), :int(number)) => number.floor_mod(width) == width - 1
    else => false
  }
}

// These two leave out constants, so that a translation is easy to read when it's explained.
fn both(take left: Filter, take right: Filter) -> Filter {
  if left is :constant(answer) {
    return if answer { right } else { left }
  }

  if right is :constant(answer) {
    return if answer { left } else { right }
  }

  :both(left, right)
}

fn either(take left: Filter, take right: Filter) -> Filter {
  if left is :constant(answer) {
    return if answer { left } else { right }
  }

  if right is :constant(answer) {
    return if answer { right } else { left }
  }

  :either(left, right)
}

proof fn translation_keeps_matches(filter: Filter, terms: [Term], row: [Value], key: [Value]) {
  claim if is_key_of(key, terms, row) and filter.matches(row) {
    translate(filter, terms).matches(key)
  }

  match filter {
    :constant(_) => {}
    :both(left, right) | :either(left, right) => {
      translation_keeps_matches(left, terms, row, key)
      translation_keeps_matches(right, terms, row, key)
    }
    else => test_keeps_matches(filter, terms, terms.size, row, key)
  }
}

proof fn test_keeps_matches(test: Filter, terms: [Term], count: Size, row: [Value], key: [Value]) {
  require count <= terms.size
  claim if is_key_of(key, terms, row) and test.matches(row) {
    translate_test(test, terms, count).matches(key)
  }

  if count > 0 {
    test_keeps_matches(test, terms, count - 1, row, key)
    term_keeps_matches(test, terms[count - 1], count - 1, row, key)
  }
}

proof fn term_keeps_matches(test: Filter, term: Term, at: Size, row: [Value], key: [Value]) {
  claim if at < key.size
      and term.column < row.size
      and key[at] == term.transform.apply(row[term.column])
      and test.matches(row) {
    translate_for_term(test, term, at).matches(key)
  }
}
