// These tests run the real main on a simulated machine.
import random { Rng }
import sim
import tasks
import server/scenarios {
  CommandResult, HostProcess, power_loss, set_disk_fault, wait_for, check_all_or_nothing,
  check_concurrent, main_host, move_clock, read_file_bytes, remove_file, wait, run_command,
  start_command, write_file,
}
import ./csv_rows
import ./encoding { Reader }
import ./model {
  Condition, ListedFile, ModelRow, Tidying, Version, random_condition, random_rows, sorted_lines,
}

const header = "id,who,day\n"

// Runs a command on the table t, which has to succeed, and returns what it prints.
fn tool(command: Str, rows: Str = "") -> Text {
  outcome = run_command("t {command}", input: "{header}{rows}")
  expect outcome.stderr == ""
  expect outcome.exit_code == 0
  outcome.stdout
}

// Runs a command that has to fail, and returns its exit code and message.
fn refusal(command: Str, rows: Str = "") -> Text {
  outcome = run_command("t {command}", input: "{header}{rows}")
  expect outcome.stdout == ""
  "{outcome.exit_code} {outcome.stderr.trim_prefix("filetable: ").trim()}"
}

fn conflict_with(number: Int, verb: Str) -> Text {
  "3 conflict: manifest {number} {verb} rows that this job depends on"
}

// The sorted ids of the rows that a scan prints.
fn ids(arguments: Str = "") -> Text {
  tool("scan {arguments}").lines()[1..].map(line => line.cut(',').0).sorted().join(" ")
}

fn file_count(arguments: Str = "") -> Int { tool("files {arguments}").lines().size - 1 }

// The log's lines, without their times and job ids.
fn log_without_times() -> List<Text> {
  tool("log").lines().map(line => Text(line.cut_last(',').0.cut_last(',').0))
}

fn stored_row_files() -> List<Text> {
  main_host().edit_disk(disk => disk.files.keys().filter(path => path.contains("t/rows/")).sorted())
}

// Starts with a table at manifest 2, which has one file for January and one for February.
fn with_table(scene: fn()) {
  files: [(Str, [u8])] = [("january.csv", "id,who,day\n8,cy,2027-01-08\n")]
  scenarios.run(main, autostart: false, files: files, () => {
    expect tool("create id:int,who:text,day:date --rule 'month(day)'") == "committed manifest 1\n"
    _ = tool("append", "1,ann,2027-01-01\n2,bo,2027-01-31\n3,ann,2027-02-01\n")
    scene()
  })
}

test "readers choose a manifest and a filter" with scenarios {
  with_table(() => {
    expect tool("append january.csv") == "committed manifest 3\n"
    expect tool("append") == "nothing to change in manifest 3\n"
    expect tool("latest") == "3\n"
    expect ids() == "1 2 3 8"
    expect ids("--at 2") == "1 2 3"
    expect ids("--at 1") == ""
    expect tool(`scan --where "who = 'ann' and id > 1"`) == "{header}3,ann,2027-02-01\n"
  })
}

test "mistakes are refused with exit code 2" with scenarios {
  with_table(() => {
    expect refusal("create id:int") == "2 that folder already has a table"
    expect refusal("append --read true").starts_with("2 --read needs --base")
    expect refusal("create id") == "2 in the columns, at 1:3: expected `:`"
    expect refusal("set-rule 'month(id)'")
      == "2 in the rule, at 1:9: month can't be used on a column of type int"
    expect refusal("scan --at 3") == "2 there's no manifest 3: the latest is 2"
    expect refusal("scan --where 'size = 1'") == "2 in --where, at 1:1: there's no column size"
    expect refusal("append", "4,cy,\nx,cy,\n") == "2 line 3: id has to be a 64-bit integer"
    expect run_command("other scan")
      == CommandResult { exit_code: 2, stderr: "filetable: there's no table in that folder\n" }
    expect ids() == "1 2 3"
  })
}

test "a job that fails removes the files that it wrote" with scenarios {
  scenarios.run(main, autostart: false, () => {
    _ = tool("create id:int,who:text,day:date --file-size 1")
    expect refusal("append", "1,a,\n2,b,\nx,c,\n").starts_with("2 line 4")
    expect stored_row_files() == []
  })
}

test "a damaged file fails a scan, unless the filter skips it" with scenarios {
  with_table(() => {
    write_file(stored_row_files()[0], "damaged")
    outcome = run_command("t scan")
    expect outcome.exit_code == 1 and outcome.stderr.contains("doesn't match its checksum")
    expect ids("--where 'day > 2027-01-31'") == "3"
  })
}

test "a job that committed exits with 0 even if its output is closed" with scenarios {
  with_table(() => {
    process = start_command("t append january.csv")
    process.close_output()
    expect process.wait_for_exit(1m) == 0
    expect ids() == "1 2 3 8"
  })
}

test "a new rule rewrites nothing, and a filter is translated for each file's own rule"
    with scenarios {
  with_table(() => {
    (listed, stored) = (tool("files"), stored_row_files())
    expect tool("set-rule 'bucket(who, 16)'") == "committed manifest 3\n"
    expect tool("files") == listed and stored_row_files() == stored

    _ = tool("append", "4,abc,2027-02-04\n5,,2027-02-05\n")
    filter = `--where "day >= 2027-02-01 and who = 'abc'"`
    expect ids(filter) == "4"
    expect tool("explain {filter}").lines() == [
      "rule: month(day)",
      "  filter: month(day) >= 202702",
      "  files to read: 1 of 2",
      "rule: bucket(who, 16)",
      "  filter: bucket(who, 16) = 12",
      "  files to read: 1 of 2",
    ]

    files = tool("files {filter}")
    expect files.lines() is ["file,rows,bytes,group", by_month, by_bucket]
      and by_month.ends_with(",month(day)=202702")
      and by_bucket.ends_with(`,"bucket(who, 16)=12"`)
  })
}

test "show and log describe the table" with scenarios {
  with_table(() => {
    _ = tool("set-rule '' --label flatten")
    expect tool("show")
      == "manifest: 3\ncolumns: id:int, who:text, day:date\nrule: (ungrouped)\nfiles: 2\nrows: 3\n"
    expect log_without_times() == [
      "manifest,action,label,rows_added,rows_deleted",
      `1,create,"",0,0`,
      `2,append,"",3,0`,
      "3,set_rule,flatten,0,0",
    ]
  })
}

test "a job that lost the race commits if the rows that it read are unchanged" with scenarios {
  with_table(() => {
    _ = tool("append", "4,bo,2027-01-04\n")
    _ = tool("set-rule who")

    // The winner's file could hold rows of Ann's, but doesn't.
    expect tool(`append --base 2 --read "who = 'ann'"`, "5,ann,2027-03-05\n")
      == "committed manifest 5\n"
    expect ids() == "1 2 3 4 5"
    expect ids(`--where "who = 'ann'"`) == "1 3 5"
    expect tool("show").contains("rule: who\n")
  })
}

test "a job is refused if any winner added a row that it would have read" with scenarios {
  with_table(() => {
    for row in ["4,bo,", "5,ann,", "6,bo,"] { _ = tool("append", row) }
    stored = stored_row_files()
    expect refusal(`append --base 2 --read "who = 'ann'" --read id=9`, "7,cy,")
      == conflict_with(4, "added")
    expect tool("latest") == "5\n" and stored_row_files() == stored
  })
}

test "delete and overwrite replace just the rows that match" with scenarios {
  with_table(() => {
    february = tool("files --where day=2027-02-01")
    expect tool("delete id=1") == "committed manifest 3\n"
    expect tool("delete id=1") == "nothing to change in manifest 3\n"
    expect ids() == "2 3"
    expect tool("overwrite 'day < 2027-02-01' january.csv") == "committed manifest 4\n"
    expect ids() == "3 8"
    expect ids("--at 2") == "1 2 3"
    expect tool("files --where day=2027-02-01") == february
    expect log_without_times()[3..] == [`3,delete,"",0,1`, `4,overwrite,"",1,1`]
  })
}

test "a delete keeps a row whose null makes the filter unknown" with scenarios {
  with_table(() => {
    _ = tool("append", "4,,2027-03-01\n5,bo,2027-03-01\n")
    _ = tool(`delete "not who = 'ann'"`)
    expect ids() == "1 3 4"
  })
}

test "an overwrite can't add rows outside its filter" with scenarios {
  with_table(() => {
    expect refusal("overwrite id=1", "1,cy,\n2,cy,\n")
      == "2 line 3: the row doesn't match the filter that's being overwritten"
    expect tool("latest") == "2\n"
  })
}

test "a job is refused if a winner changed rows that it read or replaces" with scenarios {
  with_table(() => {
    _ = tool("delete id=1")
    _ = tool("append", "4,cy,")
    expect refusal("append --base 2 --read 'id < 2'", "5,cy,") == conflict_with(3, "deleted")
    expect refusal("overwrite id=1 --base 2", "1,cy,") == conflict_with(3, "deleted")
    expect refusal("delete id=4 --base 2") == conflict_with(4, "added")
    expect ids() == "2 3 4"
  })
}

test "two jobs that replace different rows of one file both commit" with scenarios {
  with_table(() => {
    _ = tool("delete id=1")
    stored = stored_row_files()
    expect tool("overwrite 'id in (2, 3, 4)' --base 2", "4,cy,") == "committed manifest 4\n"
    expect ids() == "4"
    expect stored_row_files().size == stored.size + 1  // Its first attempt's file is gone.
  })
}

// Starts at manifest 3, which has two files for January and two for February.
fn with_untidy_table(scene: fn()) {
  with_table(() => {
    _ = tool("append", "1,ann,2027-01-01\n4,bo,2027-02-04\n")
    scene()
  })
}

test "tidying merges each group's small files, and keeps even repeated rows" with scenarios {
  with_untidy_table(() => {
    expect tool("tidy --where day=2027-01-31") == "committed manifest 4\n"
    expect file_count() == 3
    expect tool("tidy") == "committed manifest 5\n"
    expect file_count() == 2
    expect tool("tidy") == "nothing to change in manifest 5\n"
    for number in 3..=5 { expect ids("--at {number}") == "1 1 2 3 4" }
  })
}

test "tidying moves rows to a new rule only when it's asked to" with scenarios {
  with_table(() => {
    _ = tool("set-rule id")
    expect tool("tidy") == "nothing to change in manifest 3\n"
    expect file_count("--where id=2") == 2
    expect tool("tidy --regroup") == "committed manifest 4\n"
    expect file_count("--where id=2") == 1
    expect ids() == "1 2 3"
  })
}

test "losing to a tidy is never a conflict" with scenarios {
  with_untidy_table(() => {
    _ = tool("tidy")
    stored = stored_row_files()
    expect tool("tidy --base 3") == "nothing to change in manifest 4\n"
    expect stored_row_files() == stored
    expect tool("delete id=1 --base 3 --read true") == "committed manifest 5\n"
    expect ids() == "2 3 4"
  })
}

test "a tidy that loses to an append keeps the new rows" with scenarios {
  with_untidy_table(() => {
    _ = tool("append january.csv")
    expect tool("tidy --base 3") == "committed manifest 5\n"
    expect ids() == "1 1 2 3 4 8"
  })
}

test "a tidy that loses to a delete of its rows is refused, even if they moved first"
    with scenarios {
  with_untidy_table(() => {
    moves_first = each(false, true)
    if moves_first { _ = tool("tidy") }
    _ = tool("delete id=2")
    expect refusal("tidy --base 3") == conflict_with(if moves_first { 5 } else { 4 }, "deleted")
    expect ids() == "1 1 3 4"
  })
}

test "a job that needs a damaged file commits nothing, and removes only its own files"
    with scenarios {
  job = each("tidy", "delete 'id in (2, 4)'", "append january.csv --base 2 --read id=9")
  with_untidy_table(() => {
    write_file("t/rows/{listed_files(3)[3].name}", "damaged")
    stored = stored_row_files()
    expect refusal(job) == "1 row file {listed_files(3)[3].name} doesn't match its checksum"
    expect tool("latest") == "3\n" and stored_row_files() == stored
  })
}

test "a winner that can't be understood never passes the conflict check" with scenarios {
  with_table(() => {
    _ = tool("delete id=1")
    job = "append january.csv --base 2 --read id=3"
    var winner = stored_manifest(3)
    write_file("t/manifests/0000000003", winner.encode().first_bytes(100))
    expect refusal(job).starts_with("1 manifest 3 is damaged")

    winner.change.deleted = "id like 1"
    write_file("t/manifests/0000000003", winner.encode())
    expect refusal(job) == "1 manifest 3 has a filter that can't be read"
    expect tool("latest") == "3\n"
  })
}

test "jobs that start from old manifests agree with the model" (seed: u32) with scenarios {
  scenarios.run(main, autostart: false, () => {
    var rng = random.new(seed), versions: List<Version> = [Version {}]
    full_size = create_random_table(edit rng)
    for _ in 0..24 { try_random_job(edit rng, edit versions, full_size) }
  })
}

// Manifests 101 and 201 are checkpoints. Cheap commits fill most of the way to each.
test "histories that pass checkpoints agree with the model" with scenarios {
  set_time_limit(120s)
  seed = u32(each(0..12))
  scenarios.run(main, autostart: false, () => {
    var rng = random.new(seed), versions: List<Version> = [Version {}]
    full_size = create_random_table(edit rng)
    for checkpoint in [101, 201] {
      while versions.size < checkpoint - 10 {
        set_random_rule(edit rng, edit versions, base: versions.size)
      }

      while versions.size < checkpoint + 6 { try_random_job(edit rng, edit versions, full_size) }
      expect stored_manifest(checkpoint).checkpoint is not none
    }
  })
}

fn stored_manifest(number: Int) -> Manifest {
  contents = read_file_bytes("t/manifests/{number.zero_pad(10)}") else panic("it was committed")
  Manifest.decode(contents) else panic("it isn't damaged")
}

// Returns the table's file size.
fn create_random_table(edit rng: Rng) -> Int {
  full_size = 40 + rng.below(200)
  _ = tool("create id:int,who:text,day:date --file-size {full_size}")
  full_size
}

fn try_random_job(edit rng: Rng, edit versions: List<Version>, full_size: Int) {
  base = versions.size - rng.below(min(versions.size, 4))
  match rng.below(8) {
    0 => set_random_rule(edit rng, edit versions, base)
    1 => try_tidy(edit versions, base, Tidying { full_size, regroups: rng.below(2) == 0 })
    2 => drop_random_file(edit rng, edit versions)
    3 => try_rollback(edit versions, base, number: base + 1 - rng.below(min(base + 1, 8)))
    else => try_random_write(edit rng, edit versions, base)
  }

  expect scanned_lines("") == sorted_lines(versions[versions.size - 1].rows)
  (at, condition) = (rng.below(versions.size), random_condition(edit rng))
  if not versions[versions.size - 1].can_read(at + 1) {
    expect refusal("scan --at {at + 1}") == expired(at + 1)
    return
  }

  expect scanned_lines("--at {at + 1} --where \"{condition.sql()}\"")
    == sorted_lines(versions[at].rows.filter(row => condition.selects(row)))
}

fn set_random_rule(edit rng: Rng, edit versions: List<Version>, base: Int) {
  rule = model.rules[rng.below(model.rules.size)]
  versions.push(Version { ..versions[versions.size - 1].next(), rule })
  expect tool("set-rule '{rule}' --base {base}") == "committed manifest {versions.size}\n"
}

// The file is restored afterward, so earlier manifests have to read as before.
fn drop_random_file(edit rng: Rng, edit versions: List<Version>) {
  files = listed_files(versions.size)
  file = rng.choice(files) else return
  expect refusal("drop {file.name}").starts_with("2 row file {file.name} is sound")

  contents = damage_file(file.name, Damage.all[rng.below(Damage.all.size)])
  expect tool("drop {file.name}") == "committed manifest {versions.size + 1}\n"
  write_file("t/rows/{file.name}", contents)

  next = versions[versions.size - 1].without(file, left: scanned_lines(""))
  expect next.deleted.size == file.row_count
  versions.push(next)
  expect listed_files(versions.size) == missing_from([file], files)
}

fn scanned_lines(arguments: Str) -> List<Text> {
  tool("scan {arguments}").lines()[1..].map(line => Text(line)).sorted()
}

// Whether the winner touched rows that a job needs, or dropped a file that it would have read.
fn is_conflict(versions: [Version], winner: Int, needed: [Condition]) -> Bool {
  if versions[winner - 1].touches(needed) { return true }
  file = versions[winner - 1].dropped else return false
  needed.any(condition => {
    tool("files --at {winner - 1} --where \"{condition.sql()}\"").contains(file.name)
  })
}

fn is_expiry_conflict(message: Str) -> Bool {
  message.starts_with("3 ") and message.contains("expired")
}

// An append, a delete or an overwrite is refused exactly when it needs rows from before the cutoff,
// or a winner is a conflict.
fn try_random_write(edit rng: Rng, edit versions: List<Version>, base: Int) {
  var command = "append", added = random_rows(edit rng), deleting: Condition? = none
  var needed = List<Condition>()
  if rng.below(2) == 0 {
    target = random_condition(edit rng)
    added.retain(row => target.selects(row))
    command = "{if added.is_empty() { "delete" } else { "overwrite" }} \"{target.sql()}\""
    deleting = target
    needed.push(target)
  }

  if rng.below(3) == 0 {
    condition = random_condition(edit rng)
    command += " --read \"{condition.sql()}\""
    needed.push(condition)
  }

  command += " --base {base}"
  input = sorted_lines(added).join("\n")
  next = versions[versions.size - 1].next(added, deleting)
  winners = List.filled_by(versions.size - base, at => base + at + 1)
  if not needed.is_empty() and base < next.cutoff {
    expect is_expiry_conflict(refusal(command, input))
  } else if winners.first_where(number => is_conflict(versions, number, needed)) is some(winner) {
    expect refusal(command, input).starts_with("3 conflict: manifest {winner} ")
  } else if next.added.is_empty() and next.deleted.is_empty() {
    expect tool(command, input) == "nothing to change in manifest {versions.size}\n"
  } else {
    versions.push(next)
    expect tool(command, input) == "committed manifest {versions.size}\n"
  }
}

// The model has no files of its own, so it works from the listings of earlier manifests. They
// settle whether a tidy is refused, by which winner, and otherwise just which files it replaces.
fn try_tidy(edit versions: List<Version>, base: Int, tidying: Tidying) {
  command = "tidy --base {base} {if tidying.regroups { "--regroup" } else { "" }}"
  if base < versions[versions.size - 1].cutoff {
    expect is_expiry_conflict(refusal(command))
    return
  }

  var files = listed_files(base), chosen = tidying.choose(files, versions[base - 1].rule)
  var followed = copy chosen
  for winner in (base + 1)..=versions.size {
    before = replace(edit files, listed_files(winner))
    if not missing_from(files, before).any(file => followed.has(file)) { continue }
    if not versions[winner - 1].deleted.is_empty() {
      verb = if versions[winner - 1].dropped is none { "deleted" } else { "may have dropped" }
      expect refusal(command) == conflict_with(winner, verb)
      return
    }

    followed.append(missing_from(before, files))
  }

  next = versions[versions.size - 1].next()
  if not missing_from(files, chosen).is_empty() { chosen = tidying.choose(files, next.rule) }
  if chosen.is_empty() {
    expect tool(command) == "nothing to change in manifest {versions.size}\n"
  } else {
    versions.push(next)
    expect tool(command) == "committed manifest {versions.size}\n"
    expect missing_from(listed_files(versions.size), files) == chosen
  }
}

// A rollback replaces every row, so any winner that added or deleted one is a conflict.
fn try_rollback(edit versions: List<Version>, base: Int, number: Int) {
  (command, latest) = ("rollback {number} --base {base}", versions.size)
  (now, stored) = (copy versions[latest - 1], stored_row_files())
  if number > base or not now.can_read(number) {
    expect refusal(command).starts_with("2 manifest {number} ")
  } else if base < now.cutoff {
    expect is_expiry_conflict(refusal(command))
  } else if versions[base..].find_where(winner => winner.changes_rows()) is some(at) {
    expect refusal(command).starts_with("3 conflict: manifest {base + at + 1} ")
  } else if names_at(number) == names_at(latest) {
    expect tool(command) == "nothing to change in manifest {latest}\n"
  } else {
    (current, wanted) = (listed_files(latest), listed_files(number))
    added = rows_in(missing_from(current, wanted))
    deleted = rows_in(missing_from(wanted, current))
    versions.push(now.back_to(versions[number - 1], added, deleted))
    expect tool(command) == "committed manifest {latest + 1}\n"
    expect names_at(latest + 1) == names_at(number)
    expect logged(latest + 1) == "{latest + 1},rollback,\"\",{added.size},{deleted.size}"
  }

  expect stored_row_files() == stored
}

fn rows_in(files: [ListedFile]) -> List<ModelRow> {
  var rows = List<ModelRow>()
  for file in files {
    contents = read_file_bytes("t/rows/{file.name}") else panic("it's stored")
    var reader = Reader.new(file.name, contents)
    while reader.next() is some(row) { rows.push(ModelRow.parse(csv_rows.line(row))) }
  }

  rows
}

fn listed_files(number: Int) -> List<ListedFile> {
  tool("files --at {number}").lines()[1..].map(line => ListedFile.parse(line))
}

fn missing_from(listing: [ListedFile], files: [ListedFile]) -> List<ListedFile> {
  files.filter(file => not listing.has(file))
}

test "a tidy from any earlier manifest agrees with the model" (seed: u32) with scenarios {
  scenarios.run(main, autostart: false, () => {
    var rng = random.new(seed), versions: List<Version> = [Version {}]
    full_size = create_random_table(edit rng)
    while versions.size < 10 { try_random_job(edit rng, edit versions, full_size) }
    for base in reverse 2..11 {
      try_tidy(edit versions, base, Tidying { full_size, regroups: rng.below(2) == 0 })
      try_random_job(edit rng, edit versions, full_size)
    }
  })
}

// Commands on the untidy table, many pairs of which want the same rows or the same files.
table Racer | arguments: Str {
  append    | "t append january.csv"
  overwrite | "t overwrite 'id in (2, 8)' january.csv"
  delete    | "t delete id=1"
  tidy      | "t tidy"
  set_rule  | "t set-rule who"
  scan      | "t scan --where id=1"
}

// Commands that show the table's state. Rows have no fixed order, so they're read one id at a time.
fn state_reads() -> List<Text> {
  [1, 2, 3, 4, 8].map(id => "t scan --where id={id}") + ["t latest"]
}

test "two commands at once act as if one ran after the other" with scenarios {
  set_time_limit(120s)
  (first, second) = (each(Racer.all), each(Racer.all))
  with_untidy_table(() => {
    check_concurrent(first.arguments, second.arguments, reads: state_reads(), busy: ["conflict"])
  })
}

test "whatever fails, a job commits all of its change or none" with scenarios {
  set_time_limit(120s)
  job = each(Racer.append, :overwrite, :delete, :tidy, :set_rule)
  with_untidy_table(() => check_all_or_nothing(job.arguments, reads: ["t scan", "t show"]))
}

test "whatever fails, a table is created whole or not at all" with scenarios {
  scenarios.run(main, autostart: false, () => check_all_or_nothing("t create id:int", reads: [
    "t show",
  ]))
}

// A job on the untidy table, a rival that takes manifest 4 from it, and the table after each.
table Race      | job: Str                               | rival: Str                    | after_rival: Str   | after_job: Str {
  same_change   | "append january.csv"                   | "tidy"                        | "1 1 2 3 4 in 2"   | "1 1 2 3 4 8 in 3"
  same_rule     | "set-rule who"                         | "delete id=1"                 | "2 3 4 in 3"       | "2 3 4 in 3"
  same_tidy     | "tidy"                                 | "append january.csv"          | "1 1 2 3 4 8 in 5" | "1 1 2 3 4 8 in 3"
  new_overwrite | "overwrite 'id in (2, 8)' january.csv" | "tidy"                        | "1 1 2 3 4 in 2"   | "1 1 3 4 8 in 3"
  new_delete    | "delete id=1"                          | "delete id=2"                 | "1 1 3 4 in 4"     | "3 4 in 2"
  new_tidy      | "tidy"                                 | "tidy --where day=2027-01-01" | "1 1 2 3 4 in 3"   | "1 1 2 3 4 in 2"
  new_rollback  | "rollback 2"                           | "tidy"                        | "1 1 2 3 4 in 2"   | "1 2 3 in 2"
}

// The latest manifest's number, its rows' ids and the number of files that they're in.
fn table_state() -> Text { "{tool("latest").trim()}: {ids()} in {file_count()}" }

fn has_draft() -> Bool {
  main_host().edit_disk(disk => disk.files.any((path, _) => path.contains("manifests/draft-")))
}

// Starts a job, and returns while it waits for its draft manifest to be synced.
fn start_stalled(job: Str) -> HostProcess {
  expect not has_draft()
  set_disk_fault(:slow(10s))
  process = start_command("t {job}")
  wait_for(5m, () => has_draft())
  set_disk_fault(:ok)
  process
}

// Has a rival commit while the job is stalled, so its next step is to claim a number that's taken.
fn start_losing(job: Str, rival: Str) -> HostProcess {
  process = start_stalled(job)
  expect tool(rival) == "committed manifest 4\n" and has_draft()
  process
}

test "whatever fails during a retry, the winner stands and the loser commits all or none"
    with scenarios {
  set_time_limit(120s)
  race = each(Race.all)
  with_untidy_table(() => {
    // NFS has hard links, but no exclusive rename.
    can_rename = each(true, false)
    main_host().edit_disk(disk => disk.supports_new_renames = can_rename)
    loser = start_losing(race.job, race.rival)
    (exit_code, had_faults) = simulate(() => (loser.wait_for_exit(1h), Sim.has_faults()))
    if not had_faults { expect loser.stdout() == "committed manifest 5\n" }

    (without, whole) = ("4: {race.after_rival}", "5: {race.after_job}")
    allowed: List<Text> = match exit_code {
      some(0) => [whole]
      some(1) => [without]
      some(4 | 137 | 143) => [without, whole]  // It was unsure, or SIGKILL or SIGTERM ended it.
      else => []
    }

    seen = table_state()
    expect allowed.has(seen)
    power_loss()
    expect table_state() == seen
    if seen == without {
      expect tool("{race.job} --base 3") == "committed manifest 5\n"
    }

    expect table_state() == whole and ids("--at 3") == "1 1 2 3 4"
  })
}

test "whatever fails during a retry, a job that has a conflict commits nothing" with scenarios {
  job = each("tidy", "delete 'id < 3'", "append january.csv --base 3 --read id=2")
  with_untidy_table(() => {
    loser = start_losing(job, "delete id=2")
    (exit_code, had_faults) = simulate(() => (loser.wait_for_exit(1h), Sim.has_faults()))
    expect exit_code == 3 or (had_faults and exit_code is some(1 | 4 | 137 | 143))
    expect table_state() == "4: 1 1 3 4 in 4" and ids("--at 3") == "1 1 2 3 4"
  })
}

test "a manifest that a reader has seen survives a power cut" with scenarios {
  reader = each("latest", "scan", "scan --at 3", "files", "explain", "show", "log")
  with_table(() => {
    _ = simulate(only: [:crash], () => run_command("t append january.csv"))
    if read_file_bytes("t/manifests/0000000003") is none { return }
    _ = tool(reader)
    main_host().edit_disk(disk => disk.restart(0))
    expect ids("--at 3") == "1 2 3 8"
  })
}

test "a disk that never syncs folders can be read without a warning" with scenarios {
  with_table(() => {
    main_host().edit_disk(disk => disk.can_sync_folders = false)
    expect ids() == "1 2 3"
  })
}

test "a disk whose syncs fail can still be read, with a warning" with scenarios {
  with_table(() => {
    main_host().edit_disk(disk => disk.failing_syncs = 1)
    outcome = run_command("t scan --where id=3")
    expect outcome.exit_code == 0 and outcome.stdout == "{header}3,ann,2027-02-01\n"
    expect outcome.stderr.contains("warning: manifest 2 may not survive a power cut")
  })
}

// Reads the counter in row 1, and writes it back one higher, starting over after a conflict.
fn increment_counter() {
  loop {
    base = tool("latest").trim().to_int() else panic("that's a number")
    found = tool("scan --at {base} --where id=1")
    count = found.trim_prefix("{header}1,").trim_suffix(",\n").to_int()
      else panic("there's just one counter")
    outcome = run_command("t overwrite id=1 --base {base}", input: "{header}1,{count + 1},")
    if outcome.exit_code == 0 { return }
    expect outcome.exit_code == 3
  }
}

// A tidy moves the counter's row, so it has to be refused whenever an increment beats it.
fn tidy_until_done() {
  loop {
    outcome = run_command("t tidy")
    if outcome.exit_code == 0 { return }
    expect outcome.exit_code == 3 and outcome.stderr.contains("deleted rows")
  }
}

test "no update is lost when several jobs race" with scenarios {
  scenarios.run(main, autostart: false, () => {
    _ = tool("create id:int,who:text,day:date")
    for row in ["1,0,", "2,bo,"] { _ = tool("append", row) }
    _ = simulate(only: [], () => tasks.map_index(5, job => match job {
      0 => tidy_until_done()
      1 => { _ = tool("append", "3,cy,") }
      else => increment_counter()
    }))

    expect scanned_lines("") == ["1,3,", "2,bo,", "3,cy,"]
  })
}

test "a disk that can't keep two jobs from winning one number takes no commit" with scenarios {
  with_table(() => {
    main_host().edit_disk(disk => {
      disk.supports_new_renames = false
      disk.supports_links = false
    })

    stored = stored_row_files()
    expect refusal("append january.csv")
      .ends_with("this disk has no hard links, which commits need")
    expect refusal("delete id=1").starts_with("1 ")
    expect table_state() == "2: 1 2 3 in 2" and stored_row_files() == stored and not has_draft()
  })
}

// Starts a job, which loads its base, takes these rows and waits for the end of its input.
fn start_waiting(job: Str, rows: Str) -> HostProcess {
  process = start_command("t {job}")
  process.type_text("{header}{rows}")
  wait(1s)
  process
}

// Returns the job's exit code.
fn finish(process: HostProcess) -> Int? {
  process.close_input()
  process.wait_for_exit(1h)
}

fn remove_manifest(number: Int) { remove_file("t/manifests/{number.zero_pad(10)}") }

test "a job doesn't commit to a table that was created again while it ran" with scenarios {
  with_table(() => {
    job = start_waiting("append", "8,cy,\n")
    for number in 1..=2 { remove_manifest(number) }
    _ = tool("create note:text")
    expect finish(job) == 3
    expect tool("scan") == "note\n"
  })
}

// Takes the untidy table back to its first `kept` manifests, and gives it a new history from there.
fn rewrite_history(kept: Int, new_latest: Int) {
  latest = tool("latest").trim().to_int() else panic("that's a number")
  for number in (kept + 1)..=latest { remove_manifest(number) }
  for number in (kept + 1)..(new_latest + 1) {
    _ = tool(if number == 1 { "create note:text" } else { "set-rule ''" })
  }
}

test "a job changes nothing once a manifest that it has seen is gone or replaced" with scenarios {
  kept = each(0..3)
  new_latest = each(max(kept, 1)..7)
  with_untidy_table(() => {
    job = match each(0..5) {
      0 => start_waiting("append", "8,cy,\n")
      1 => start_waiting("append", "")
      2 => start_waiting("overwrite id=1", "1,cy,\n")
      3 => start_losing("delete id=1", rival: "set-rule id")
      else => start_losing("tidy", rival: "set-rule id")
    }

    rewrite_history(kept, new_latest)
    (log, rows) = (tool("log"), tool("scan"))
    expect finish(job) == 3
    expect tool("log") == log and tool("scan") == rows and not has_draft()
  })
}

test "create refuses a folder that has any of a table's manifests" with scenarios {
  with_untidy_table(() => {
    kept = each(1..4)
    for number in 1..=3 {
      if number != kept { remove_manifest(number) }
    }

    expect refusal("create note:text") == "2 that folder already has a table"
  })
}

test "a job doesn't commit a row file that was removed while it ran" with scenarios {
  scenarios.run(main, autostart: false, () => {
    _ = tool("create id:int,who:text,day:date --file-size 1")
    job = start_waiting("append", "8,cy,\n")
    remove_file(stored_row_files()[0])
    expect finish(job) == 1
    expect table_state() == "1:  in 0"
  })
}

test "no job commits if any of its new files is gone or cut short before it's synced"
    with scenarios {
  command = each("append", "overwrite 'id in (2, 8, 9)'", "delete 'id in (2, 5)'", "tidy")
  with_untidy_table(() => {
    _ = tool("append", "5,cy,\n6,cy,\n")
    (state, stored) = (table_state(), stored_row_files())
    set_disk_fault(:slow(10s))
    job = start_command("t {command}", piped_input: "{header}8,cy,\n9,cy,2027-03-09\n".bytes)
    wait_for(5m, () => stored_row_files().size >= stored.size + 2)
    wait(1s)

    path = stored_row_files().filter(file => not stored.has(file))[each(0, 1)]
    if each(true, false) { remove_file(path) } else { write_file(path, "") }
    set_disk_fault(:ok)
    expect job.wait_for_exit(1h) == 1
    expect table_state() == state and stored_row_files() == stored
  })
}

test "a second --where or --base doesn't replace the first" with scenarios {
  with_untidy_table(() => {
    _ = tool(`delete "who = 'bo'"`)
    expect refusal(`scan --where "who = 'ann'" --where "day >= 2027-02-01"`)
      == "2 --where was given twice (see --help)"
    expect refusal(`append --base 3 --read "who = 'bo'" --base 4 --read "who = 'cy'"`, "5,cy,\n")
      == "2 --base was given twice (see --help)"
    expect tool("latest") == "4\n"
  })
}

test "every command refuses a second value for an option" with scenarios {
  (command, option) = match each(0..8) {
    0 => ("create id:int", each("--rule id", "--file-size 9"))
    1 => (each("scan", "explain", "files"), each("--at 2", "--where true"))
    2 => ("tidy", each("--where true", "--label a", "--base 3"))
    3 => (each("append", "overwrite true"), "--rows 1")
    4 => (each("drop name", "expire --before 2", "pin a 2", "unpin a"), "--label a")
    5 => ("expire", each("--before 2", "--days 1"))
    6 => ("sweep", "--leftovers 1")
    else => (
      each("append", "overwrite true", "delete true", "set-rule id", "rollback 2"),
      each("--label a", "--base 3"),
    )
  }

  with_untidy_table(() => {
    expect refusal("{command} {option} {option.replace(" ", "=")}", "5,cy,\n")
      == "2 {option.cut(' ').0} was given twice (see --help)"
    expect tool("latest") == "3\n"
  })
}

test "--read and flags may be repeated" with scenarios {
  with_untidy_table(() => {
    expect tool("tidy --regroup --regroup") == "committed manifest 4\n"
    expect tool("delete id=1 --base 3 --read id=2 --read id=3") == "committed manifest 5\n"
  })
}

// Starts at manifest 2, with one row. Each row that a job reads gets a file at once.
fn with_tiny_files(scene: fn()) {
  scenarios.run(main, autostart: false, () => {
    _ = tool("create id:int,who:text,day:date --file-size 1")
    _ = tool("append", "1,ann,\n")
    scene()
  })
}

test "a job with --rows adds just that many, or commits nothing and leaves no files"
    with scenarios {
  job = each("append", "overwrite 'id > 1'")
  rows = "\n3,\"c\n\ny\",\r\n\r\n4,di,\n\n"
  with_tiny_files(() => {
    stored = stored_row_files()
    expect refusal("{job} --rows 0", rows) == "2 expected 0 rows, found 2"
    expect refusal("{job} --rows 1", rows) == "2 expected 1 row, found 2"
    expect refusal("{job} --rows 3", rows) == "2 expected 3 rows, found 2"
    expect refusal("{job} --rows 2") == "2 expected 2 rows, found 0"
    expect refusal("{job} --rows -1").starts_with("2 --rows must be at least 0")
    expect table_state() == "2: 1 in 1" and stored_row_files() == stored

    expect tool("{job} --rows 0") == "nothing to change in manifest 2\n"
    expect tool("{job} --rows 2", rows) == "committed manifest 3\n"
    expect ids("--where 'id != 3'") == "1 4" and file_count() == 3
    expect tool("overwrite true --rows 0") == "committed manifest 4\n" and ids() == ""
  })
}

test "a job with --rows refuses input that's cut at any byte" with scenarios {
  (job, ending) = (each("append", "overwrite true"), each("\n", "\r\n"))
  whole = "who,day,id\n\"c\ny\",2027-02-20,3\n\né,2027-03-05,12345\n".replace("\n", ending)
  with_tiny_files(() => {
    stored = stored_row_files()
    for size in 0..whole.size {
      cut = whole.bytes[..size]
      write_file("cut.csv", cut)
      message = refusal("{job} cut.csv --rows 2")
      expect message.starts_with("2 ")
      expect message.ends_with("cut short") == not cut.ends_with("\n")
    }

    expect table_state() == "2: 1 in 1" and stored_row_files() == stored
    expect run_command("t {job} --rows 2", input: whole).stdout == "committed manifest 3\n"
  })
}

test "--rows counts a blank line in a table of one column, where it's a null" with scenarios {
  scenarios.run(main, autostart: false, () => {
    _ = tool("create id:int")
    expect run_command("t append --rows 1", input: "id\n1\n\n").exit_code == 2
    expect run_command("t append --rows 2", input: "id\n1\n\n").exit_code == 0
  })
}

test "only append and overwrite take --rows" with scenarios {
  command =
    each("create id:int", "delete true", "drop x", "set-rule id", "tidy", "scan", "files", "log")
  with_table(() => {
    expect refusal("{command} --rows 0").starts_with("2 unknown option --rows")
  })
}

type Damage = missing | shorter | longer | altered

// Returns what the file held.
fn damage_file(name: Str, damage: Damage) -> List<u8> {
  path = "t/rows/{name}"
  contents = read_file_bytes(path) else panic("the file is there")
  match damage {
    :missing => remove_file(path)
    :shorter => write_file(path, contents[1..])
    :longer => write_file(path, concat([contents, "\n"]))
    :altered => write_file(path, contents.map(byte => byte ^ 1))
  }

  contents
}

// The file that has rows 1 and 2.
fn january_file() -> Text { listed_files(2)[0].name }

test "dropping a lost file unblocks the table, and leaves the disk and the past alone"
    with scenarios {
  with_table(() => {
    name = january_file()
    contents = damage_file(name, each(Damage.all))
    stored = stored_row_files()
    expect tool("drop {name} --label lost") == "committed manifest 3\n"
    expect table_state() == "3: 3 in 1" and stored_row_files() == stored
    expect log_without_times()[3] == "3,drop,lost,0,2"
    expect refusal("drop {name}") == "2 manifest 3 has no row file {name}"

    expect tool(`delete "who = 'cy'"`) == "nothing to change in manifest 3\n"
    expect tool("overwrite 'day < 2027-02-01' january.csv") == "committed manifest 4\n"
    expect run_command("t scan --at 2").exit_code == 1
    write_file("t/rows/{name}", contents)
    expect ids("--at 2") == "1 2 3" and ids() == "3 8"
  })
}

test "a drop takes only the file that it names, though others are lost too" with scenarios {
  with_untidy_table(() => {
    files = listed_files(3)
    for file in files { _ = damage_file(file.name, :missing) }
    chosen = files[each(0..4)]
    expect refusal("drop {chosen.name.cut_last('-').0}").starts_with("2 manifest 3 has no row file")
    expect refusal("drop t/rows/{chosen.name}").starts_with("2 manifest 3 has no row file")
    _ = tool("drop {chosen.name}")
    expect listed_files(4) == files.filter(file => file != chosen)
  })
}

test "a file that's sound, or that may not be read, isn't dropped" with scenarios {
  with_table(() => {
    name = january_file()
    expect refusal("drop {name}") == "2 row file {name} is sound, so it can't be dropped"
    path = stored_row_files()[0]
    main_host().edit_disk(disk => disk.denied.push(path))
    message = refusal("drop {name}")
    expect message.starts_with("1 ") and message.contains("denied")
    expect tool("latest") == "2\n"
  })
}

test "whatever fails, a sound file isn't dropped" with scenarios {
  with_table(() => {
    name = january_file()
    expect simulate(() => run_command("t drop {name}")).exit_code is 1 | 2 | 137 | 143
    expect table_state() == "2: 1 2 3 in 2"
  })
}

test "whatever fails, a drop commits whole or not at all" with scenarios {
  with_table(() => {
    _ = damage_file(january_file(), each(Damage.missing, :altered))
    check_all_or_nothing("t drop {january_file()}", reads: ["t files", "t show"])
  })
}

test "a drop that loses a race retries" with scenarios {
  with_untidy_table(() => {
    (name, other) = (january_file(), listed_files(3)[2].name)
    for lost in [name, other] { _ = damage_file(lost, :missing) }
    rival = each("append january.csv", "tidy --where day=2027-02-01", "drop {other}")
    loser = start_losing("drop {name}", rival)
    expect loser.wait_for_exit(1h) == 0 and loser.stdout() == "committed manifest 5\n"
    expect listed_files(5) == listed_files(4).filter(file => file.name != name)
  })
}

test "a drop has a conflict if a winner took its file out of the table" with scenarios {
  with_untidy_table(() => {
    name = january_file()
    contents = damage_file(name, :missing)
    loser = start_stalled("drop {name}")
    rival = each("drop {name}", "tidy", "delete id=2")
    if not rival.starts_with("drop") { write_file("t/rows/{name}", contents) }
    expect tool(rival) == "committed manifest 4\n"
    expect loser.wait_for_exit(1h) == 3
    expect tool("latest") == "4\n" and not has_draft()
  })
}

test "a job that a drop beat is refused, unless each of its filters skips the file" with scenarios {
  with_table(() => {
    contents = damage_file(january_file(), :altered)
    _ = tool("drop {january_file()}")
    if each(true, false) { write_file("t/rows/{january_file()}", contents) }

    // The file never had a row of Zed's, but nobody can know that.
    (zed, later) = (`--read "who = 'zed'"`, "--read 'day >= 2027-02-01' --read 'day is null'")
    job = each("append", "set-rule id", "delete day=2027-02-01", "overwrite day=2027-03-01")
    (row, stored) = ("5,cy,2027-03-01\n", stored_row_files())
    for reads in [zed, "{zed} {later}", "{later} {zed}"] {
      expect refusal("{job} --base 2 {reads}", row) == conflict_with(3, "may have dropped")
    }

    expect stored_row_files() == stored
    expect tool("{job} --base 2 {later}", row) == "committed manifest 4\n"
    expect tool("append january.csv --base 2") == "committed manifest 5\n"
  })
}

test "a job that needs a dropped file has a conflict, unless it meets the damage first"
    with scenarios {
  job = each("delete id=2", "delete id=3", "overwrite id=8 january.csv", "tidy")
  with_untidy_table(() => {
    name = january_file()
    loser = start_stalled(job)
    _ = damage_file(name, :altered)
    _ = tool("drop {name}")
    expect loser.wait_for_exit(1h) == 3
    expect refusal("{job} --base 3") == "1 row file {name} doesn't match its checksum"
    expect table_state() == "4: 1 3 4 in 3" and stored_row_files().size == 4
    expect tool("tidy --base 3 --where day=2027-02-01") == "committed manifest 5\n"
  })
}

test "a tidy commits after a drop of a file that it wasn't moving" with scenarios {
  with_table(() => {
    _ = tool("append", "4,bo,2027-02-04\n")
    _ = damage_file(january_file(), :missing)
    _ = tool("drop {january_file()}")
    expect tool("tidy --base 3") == "committed manifest 5\n"
    expect table_state() == "5: 3 4 in 1"
  })
}

test "a tidy is refused if its rows were dropped after another tidy moved them" with scenarios {
  with_untidy_table(() => {
    _ = tool("tidy")
    merged = listed_files(4)[0].name
    _ = damage_file(merged, :missing)
    _ = tool("drop {merged}")
    expect refusal("tidy --base 3") == conflict_with(5, "may have dropped")
    expect table_state() == "5: 3 4 in 1"
  })
}

test "a drop and another command at once act as if one ran after the other" with scenarios {
  with_untidy_table(() => {
    _ = damage_file(january_file(), :missing)
    drop = "t drop {january_file()}"
    other = each(
      drop,
      "t append january.csv --base 3 --read id=2",
      "t delete day=2027-02-01",
      "t tidy --where day=2027-02-01",
    )

    (first, second) = each((drop, other), (other, drop))
    check_concurrent(first, second, reads: state_reads(), busy: ["has taken row file"])
  })
}

// Starts at manifest 4. Row 1 is only in manifests 2 and 3, and row 8 only in 3 and 4.
fn with_history(scene: fn()) {
  with_table(() => {
    _ = tool("append january.csv")
    _ = tool("delete id=1")
    scene()
  })
}

fn expired(number: Int) -> Text { "2 manifest {number} has expired" }

// What `show` prints after the table's size.
fn retention_lines() -> List<Text> { tool("show").lines()[5..].map(line => Text(line)) }

test "expire only moves the cutoff up, and no further than the latest manifest" with scenarios {
  with_history(() => {
    stored = stored_row_files()
    expect tool("expire --before 1") == "nothing to change in manifest 4\n"
    expect refusal("expire --before 5") == "2 there's no manifest 5: the latest is 4"
    expect retention_lines() == []

    expect tool("expire --before 4 --label nightly") == "committed manifest 5\n"
    expect tool("expire --before {each(3, 4)}") == "nothing to change in manifest 5\n"
    expect retention_lines() == ["cutoff: 4"]
    expect log_without_times()[4..] == [`4,delete,"",0,1`, "5,expire,nightly,0,0"]
    expect ids() == "2 3 8" and stored_row_files() == stored
  })
}

test "an expired manifest can't be read, though its files are still there" with scenarios {
  reader = each("scan", "explain", "files")
  with_history(() => {
    before = tool("{reader} --at 3")
    _ = tool("expire --before 3")
    for number in 1..=2 { expect refusal("{reader} --at {number}") == expired(number) }
    expect tool("{reader} --at 3") == before
  })
}

// Adds cheap commits until this manifest is the latest.
fn commit_up_to(number: Int) {
  while tool("latest") != "{number}\n" { _ = tool("set-rule 'month(day)'") }
}

test "a checkpoint keeps the form that earlier builds read, until it has a cutoff or a pin"
    with scenarios {
  with_history(() => {
    commit_up_to(101)
    for number in [1, 101] {
      contents = stored_manifest(number).encode()
      expect ["cutoff", "pins", "upkeep", "only_after"].all(field => not contents.contains(field))
    }
  })
}

test "the cutoff and the pins outlast a checkpoint" with scenarios {
  with_history(() => {
    commit_up_to(each(98..=101))
    for command in ["pin first 1", "expire --before 3"] { _ = tool(command) }
    commit_up_to(104)
    expect refusal("scan --at 2") == expired(2) and ids("--at 3") == "1 2 3 8"
    expect ids("--at 1") == "" and retention_lines() == ["cutoff: 3", "pin: first 1"]
  })
}

test "a damaged manifest doesn't hide earlier ones, or bring back those known to have expired"
    with scenarios {
  with_history(() => {
    _ = tool("expire --before 3")
    commit_up_to(7)
    if each(true, false) { write_file("t/manifests/0000000006", "") } else { remove_manifest(6) }
    expect run_command("t scan --at 3 --where id=1") == CommandResult {
      stdout: "{header}1,ann,2027-01-01\n",
      stderr: "warning: the commits after manifest 5 can't be checked for expiry\n",
    }

    expect refusal("scan --at 2").starts_with("2 warning: ")
  })
}

test "an expire that loses a race retries, unless the winner went as far" with scenarios {
  (rival, outcome) = each(
    ("append january.csv", "committed manifest 5"),
    ("expire --before 2", "committed manifest 5"),
    ("expire --before 3", "nothing to change in manifest 4"),
  )

  with_untidy_table(() => {
    loser = start_losing("expire --before 3", rival)
    expect loser.wait_for_exit(1h) == 0 and loser.stdout() == "{outcome}\n"
    expect retention_lines() == ["cutoff: 3"]
  })
}

test "a pin keeps a manifest readable until its last pin is removed" with scenarios {
  with_history(() => {
    expect tool("pin year-end 2 --label audit") == "committed manifest 5\n"
    _ = tool("expire --before 5")
    _ = tool("pin Z_9 2")
    _ = tool("pin now 7")
    expect retention_lines() == ["cutoff: 5", "pin: Z_9 2", "pin: now 7", "pin: year-end 2"]
    expect refusal("scan --at 3") == expired(3)

    expect tool("unpin year-end --label done") == "committed manifest 9\n"
    expect ids("--at 2") == "1 2 3"
    _ = tool("unpin Z_9")
    expect refusal("scan --at 2") == expired(2) and refusal("pin again 2") == expired(2)
    expect retention_lines() == ["cutoff: 5", "pin: now 7"]

    log = log_without_times()
    expect log[5] == "5,pin,audit,0,0" and log[9] == "9,unpin,done,0,0"
  })
}

test "a pin's name has to be well formed and free, and its manifest has to exist" with scenarios {
  with_history(() => {
    _ = tool("pin a 2")
    for name in ["''", "'a b'", "a.b", "a/b", "é"] {
      expect refusal("pin {name} 2") == "2 a pin's name has to be ASCII letters, digits, - and _"
    }

    expect refusal("pin a {each(2, 3)}") == "2 there's already a pin a, on manifest 2"
    expect refusal("pin b 6") == "2 there's no manifest 6: the latest is 5"
    expect refusal("pin b 0").starts_with("2 ")
    expect refusal("unpin A") == "2 there's no pin A"
    expect tool("latest") == "5\n" and retention_lines() == ["pin: a 2"]
  })
}

// Runs the winners while the job is about to claim a number. Returns its exit code and output.
fn after_losing(job: Str, winners: [Str]) -> Text {
  loser = start_stalled(job)
  for winner in winners { _ = tool(winner) }
  exit_code = loser.wait_for_exit(1h) else panic("it ends")
  "{exit_code} {loser.stdout()}{loser.stderr().trim_prefix("filetable: ")}".trim()
}

test "a pin or an unpin that loses a race retries, unless a winner made it invalid" with scenarios {
  with_history(() => {
    expect after_losing("pin a 2", ["pin b 2", "expire --before 3"]) == "0 committed manifest 7"
    expect after_losing("pin c 3", ["pin c 4"]) == "3 conflict: another job has added a pin c"
    expect after_losing("pin d 3", ["expire --before 4"])
      == "3 conflict: manifest 3 expired while this job ran"
    expect after_losing("unpin a", ["append january.csv"]) == "0 committed manifest 11"
    expect after_losing("pin d 2", ["unpin b"])
      == "3 conflict: manifest 2 expired while this job ran"
    expect after_losing("unpin c", ["unpin c", "pin c 5"])
      == "3 conflict: another job has removed the pin c"
    expect retention_lines() == ["cutoff: 4", "pin: c 5"]
    expect after_losing("unpin c", ["unpin c"]) == "3 conflict: another job has removed the pin c"
  })
}

test "two upkeep jobs at once act as if one ran after the other" with scenarios {
  commands = ["expire --before 3", "expire --before 4", "pin a 2", "pin b 1", "unpin old"]
  (first, second) = (commands[each(0..5)], commands[each(0..5)])
  with_history(() => {
    for command in ["pin old 1", "expire --before 2"] { _ = tool(command) }
    reads: List<Text> = ["t show", "t files --at 1", "t files --at 2", "t files --at 3"]
    check_concurrent("t {first}", "t {second}", reads: reads, busy: ["conflict"])
  })
}

test "whatever fails, an upkeep job commits whole or not at all" with scenarios {
  command = each("expire --before 3", "pin a 2", "unpin old")
  with_history(() => {
    _ = tool("pin old 1")
    check_all_or_nothing("t {command}", reads: ["t show"])
  })
}

// Dates the first manifests this many hours ago.
fn set_ages(hours: [Int]) {
  now = stored_manifest(hours.size).time
  for at, age in hours {
    manifest = Manifest { ..stored_manifest(at + 1), time: now - 1h * age }
    write_file("t/manifests/{manifest.number.zero_pad(10)}", manifest.encode())
  }
}

test "--days keeps the manifest before the first recent one, in whatever order they're dated"
    with scenarios {
  (ages, days, cutoff) = each(
    ([99, 49, 47, 1], 2, 2),
    ([99, 49, 48, 1], 2, 3),
    ([99, 99, 99, 49], 2, 4),
    ([99, 49, 47, 1], 0, 4),
    ([99, 47, 1, 1], 2, 1),
    ([1, 99, 99, 99], 2, 1),
    ([99, 99, 1, 99], 2, 2),
    ([99, 99, -9999, 99], 0, 2),
    ([99, 99, 99, 99], Int.max_value(), 1),
  )

  with_history(() => {
    set_ages(ages)
    outcome = tool("expire --days {days}")
    if cutoff == 1 {
      expect outcome == "nothing to change in manifest 4\n"
    } else {
      expect outcome == "committed manifest 5\n" and retention_lines() == ["cutoff: {cutoff}"]
    }
  })
}

test "--days goes by the time that has passed, and never lowers the cutoff" with scenarios {
  with_history(() => {
    move_clock(25h)
    expect tool("expire --days 2") == "nothing to change in manifest 4\n"
    expect tool("expire --days 1") == "committed manifest 5\n"
    expect tool("expire --days {each(1, 2)}") == "nothing to change in manifest 5\n"
    expect retention_lines() == ["cutoff: 4"]
  })
}

test "expire takes exactly one of --before and --days" with scenarios {
  with_history(() => {
    for options in ["", "--before 2 --days 0"] {
      expect refusal("expire {options}").starts_with("2 expire needs either --before or --days")
    }

    for options in ["--days -1", "--days 1.5", "--before 0"] {
      expect refusal("expire {options}").starts_with("2 {options.cut(' ').0} ")
    }

    expect tool("latest") == "4\n"
  })
}

fn expired_base(base: Int, cutoff: Int) -> Text {
  "3 conflict: this job's base is manifest {base}, but history before {cutoff} has expired"
}

// Jobs that read or replace rows. Manifest 4 deleted row 1, and nobody has touched 2, 3 or 9.
const row_jobs: List<Text> = [
  "append january.csv --read id=3",
  "append january.csv --read id=1",
  "set-rule id --read false",
  "overwrite 'id in (2, 8)' january.csv",
  "delete id=3",
  "delete id=9",
  "tidy",
]

test "a job that reads or replaces rows can't start before the cutoff, even from a pin"
    with scenarios {
  job = row_jobs[each(0..row_jobs.size)]
  with_history(() => {
    for command in ["pin kept 3", "expire --before 4"] { _ = tool(command) }
    stored = stored_row_files()
    for base in 1..=3 {
      expect refusal("{job} --base {base}") == expired_base(base, 4)
    }

    expect tool("latest") == "6\n" and stored_row_files() == stored
    _ = tool("{job} --base 4")
  })
}

test "other jobs commit from an expired base" with scenarios {
  with_history(() => {
    _ = tool("expire --before 4")
    expect tool("append january.csv --base 1") == "committed manifest 6\n"
    expect tool("set-rule id --base 2") == "committed manifest 7\n"
    expect after_losing("append january.csv", ["set-rule who", "expire --before 8"])
      == "0 committed manifest 10"
  })
}

test "a cutoff that moves while a job runs only stops it by passing its base" with scenarios {
  job = each("delete id=3", "tidy", "append january.csv --base 4 --read id=3")
  with_history(() => {
    if each(true, false) {
      expect after_losing(job, ["set-rule id", "expire --before 4"]) == "0 committed manifest 7"
    } else {
      expect after_losing(job, ["set-rule id", "expire --before 5"]) == expired_base(4, 5)
    }
  })
}

// The names in t/rows.
fn stored_names() -> List<Text> {
  stored_row_files().map(path => Text(path.cut_last('/').1 else panic("it's in a folder"))).sorted()
}

// The files that any of these manifests lists.
fn files_of(numbers: [Int]) -> List<ListedFile> {
  Set.of(numbers.flat_map(number => listed_files(number))).keys()
}

fn sorted_names(files: [ListedFile]) -> List<Text> { files.map(file => file.name).sorted() }

fn amount(files: [ListedFile]) -> Text {
  "{files.size.with_noun("file")}, {files.sum(file => file.size)} bytes"
}

// Starts at manifest 6. Each of manifests 2 to 5 has a file for January that no other lists.
fn with_overwrites(scene: fn()) {
  with_table(() => {
    for id in 4..=7 {
      _ = tool("overwrite 'day < 2027-02-01'", "{id},cy,2027-01-08\n")
    }

    scene()
  })
}

test "a sweep removes just the files that only expired manifests list" with scenarios {
  with_overwrites(() => {
    expect tool("sweep") == "removed 0 files, 0 bytes\n"
    (all, kept) = (files_of([2, 3, 4, 5, 6]), files_of([3, 5, 6]))
    for command in ["pin a 3", "expire --before 5"] { _ = tool(command) }

    expect tool("sweep --dry-run") == "would remove {amount(missing_from(kept, all))}\n"
    expect stored_names() == sorted_names(all)
    expect tool("sweep") == "removed {amount(missing_from(kept, all))}\n"
    expect stored_names() == sorted_names(kept)
    expect ids("--at 3") == "3 4" and ids("--at 5") == "3 6" and ids() == "3 7"
    expect log_without_times().size == 9 and tool("sweep") == "removed 0 files, 0 bytes\n"

    _ = tool("unpin a")
    expect tool("sweep").starts_with("removed 1 file, ")
    expect stored_names() == sorted_names(files_of([5, 6]))
  })
}

test "a sweep reads no rows, and counts a dropped file by its size on the disk" with scenarios {
  with_table(() => {
    for name in stored_names() { write_file("t/rows/{name}", "damaged") }
    for command in ["drop {january_file()}", "expire --before 3"] { _ = tool(command) }
    expect tool("sweep") == "removed 1 file, 7 bytes\n"
    expect stored_names() == sorted_names(files_of([4]))
  })
}

test "a sweep removes nothing if a manifest that it needs is damaged" with scenarios {
  (number, is_missing) = (each(2, 3, 4, 5, 50, 101, 103), each(false, true))
  with_overwrites(() => {
    commit_up_to(101)
    for command in ["pin a 3", "expire --before 101", "set-rule id"] { _ = tool(command) }
    if is_missing { remove_manifest(number) } else { damage_manifest(number) }
    stored = stored_row_files()
    for command in ["sweep", "sweep --dry-run"] { expect refusal(command).starts_with("1 ") }
    expect stored_row_files() == stored
  })
}

fn damage_manifest(number: Int) { write_file("t/manifests/{number.zero_pad(10)}", "damaged") }

test "a sweep doesn't need the manifests whose files have all been swept" with scenarios {
  with_overwrites(() => {
    commit_up_to(101)
    for command in ["expire --before 101", "sweep", "delete id=7"] { _ = tool(command) }
    damage_manifest(4)
    _ = tool("expire --before 103")
    expect tool("sweep").starts_with("removed 1 file, ")
  })
}

test "a sweep names a file that it can't remove, and removes the rest" with scenarios {
  with_overwrites(() => {
    stuck = listed_files(each(2..=5)).filter(file => not listed_files(6).has(file))[0].name
    remove_file("t/rows/{stuck}")
    write_file("t/rows/{stuck}/inside", "")
    _ = tool("expire --before 6")

    outcome = run_command("t sweep")
    expect outcome.exit_code == 1 and outcome.stdout.starts_with("removed 3 files, ")
    expect outcome.stderr.contains(stuck) and outcome.stderr.ends_with("the sweep left 1 file\n")
    remove_file("t/rows/{stuck}/inside")
    expect tool("sweep").starts_with("removed ")
    expect stored_names() == sorted_names(files_of([6]))
  })
}

test "a sweep removes nothing unless it can sync the manifests" with scenarios {
  with_overwrites(() => {
    _ = tool("expire --before 6")
    stored = stored_row_files()
    main_host().edit_disk(disk => disk.syncs_before_failure = 0)
    expect refusal("sweep").starts_with("1 ") and stored_row_files() == stored
  })
}

test "whatever fails during a sweep, the next one finishes it for good" with scenarios {
  with_overwrites(() => {
    for command in ["pin a 3", "expire --before 5"] { _ = tool(command) }
    if simulate(() => run_command("t sweep")).exit_code != 0 { _ = tool("sweep") }
    main_host().edit_disk(disk => disk.restart(0))
    expect stored_names() == sorted_names(files_of([3, 5, 6]))
    expect ids("--at 3") == "3 4" and ids("--at 5") == "3 6"
  })
}

test "a power cut after a sweep doesn't undo an expire that was killed" with scenarios {
  with_overwrites(() => {
    _ = simulate(only: [:crash], () => run_command("t expire --before 6"))
    _ = tool("sweep")
    main_host().edit_disk(disk => disk.restart(each(0..4)))
    expect if tool("latest") == "6\n" {
      ids("--at 2") == "1 2 3"
    } else {
      refusal("scan --at 2") == expired(2)
    }
  })
}

// Runs the others while the command is about to read this row file. Returns its exit code and its
// message.
fn interrupted(command: Str, at_file: Str, others: [Str]) -> Text {
  set_disk_fault(:stalled("t/rows/{at_file}"))
  process = start_command("t {command}")
  wait(1s)
  process.signal(:stop)
  set_disk_fault(:ok)
  for other in others { _ = tool(other) }
  process.signal(:cont)
  exit_code = process.wait_for_exit(1h) else panic("it ends")
  "{exit_code} {process.stderr().trim_prefix("filetable: ")}".trim()
}

test "a scan that loses a file to a sweep says that its manifest expired" with scenarios {
  with_untidy_table(() => {
    others = ["tidy", "expire --before 4", "sweep"]
    expect interrupted(each("scan", "scan --at 3"), january_file(), others) == expired(3)
  })
}

test "a scan of a pinned manifest only fails if it's unpinned and swept meanwhile" with scenarios {
  with_untidy_table(() => {
    first = january_file()
    for command in ["pin a 3", "tidy"] { _ = tool(command) }
    expect interrupted("scan --at 3", first, ["expire --before 5", "sweep"]) == "0"
    expect interrupted("scan --at 3", first, ["unpin a", "sweep"]) == expired(3)
  })
}

test "a job that loses a file to a sweep has a conflict, and leaves nothing" with scenarios {
  job = each("tidy", "delete 'id > 1'", "overwrite 'id > 1' january.csv")
  with_untidy_table(() => {
    others = ["tidy", "expire --before 4", "sweep"]
    expect interrupted(job, january_file(), others) == expired_base(3, 4)
    expect tool("latest") == "5\n" and stored_names() == sorted_names(files_of([5]))
  })
}

test "a job that misses a winner's swept file has a conflict" with scenarios {
  with_overwrites(() => {
    for command in ["pin a 2", "expire --before 6", "sweep"] { _ = tool(command) }
    expect refusal("append january.csv --base 2 --read id=9") == expired_base(2, 6)
    expect tool("append january.csv --base 2") == "committed manifest 9\n"
  })
}

test "a drop doesn't take a swept file for a lost one" with scenarios {
  with_untidy_table(() => {
    name = january_file()
    set_disk_fault(:slow(10s))
    drop = start_command("t drop {name}")
    wait(1s)
    set_disk_fault(:ok)
    for command in ["tidy", "expire --before 4", "sweep"] { _ = tool(command) }
    expect drop.wait_for_exit(1h) == 3 and drop.stderr().contains("expired")
    expect table_state() == "5: 1 1 2 3 4 in 2"
  })
}

test "a file that's missing from an unexpired manifest is still damage" with scenarios {
  with_untidy_table(() => {
    _ = damage_file(january_file(), :missing)
    for command in ["pin a 2", "expire --before 3", "sweep"] { _ = tool(command) }
    for command in ["scan", "scan --at 2", "tidy --base 3", "delete id=1"] {
      expect run_command("t {command}").exit_code == 1
    }
  })
}

const dead_job = "7f0f71cf-f841-469d-8d68-b6b9f40395dc"

// Adds a row file and a draft, of 16 bytes in all.
fn leave_leftovers() {
  write_file("t/rows/{dead_job}-0", "left over\n")
  write_file("t/manifests/draft-{dead_job}-4", "draft\n")
}

test "--leftovers also removes what killed jobs left, after a commit" with scenarios {
  with_table(() => {
    stored = stored_row_files()
    leave_leftovers()
    expect tool("sweep") == "removed 0 files, 0 bytes\n"
    expect tool("sweep --leftovers 0 --dry-run") == "would remove 2 files, 16 bytes\n"
    expect tool("sweep --leftovers 0") == "committed manifest 3\nremoved 2 files, 16 bytes\n"
    expect stored_row_files() == stored and not has_draft()
    expect tool("sweep --leftovers 0") == "removed 0 files, 0 bytes\n"
    expect log_without_times()[3..] == [`3,sweep,"",0,0`] and ids() == "1 2 3"
    expect refusal("sweep --leftovers -1").starts_with("2 --leftovers ")
  })
}

test "a leftover is kept until it's old enough" with scenarios {
  with_table(() => {
    leave_leftovers()
    move_clock(119m)
    for hours in [2, Int.max_value()] {
      expect tool("sweep --leftovers {hours}") == "removed 0 files, 0 bytes\n"
    }

    move_clock(1m)
    expect tool("sweep --leftovers 2") == "committed manifest 3\nremoved 2 files, 16 bytes\n"
  })
}

test "a sweep leaves alone any name that no job would write" with scenarios {
  with_table(() => {
    strays = [
      "rows/notes.txt",
      "rows/{dead_job}",
      "rows/{dead_job}-",
      "rows/{dead_job}-01",
      "rows/{dead_job}-+1",
      "rows/{dead_job}--1",
      "rows/{dead_job}-0.bak",
      "rows/{dead_job.upper_ascii()}-0",
      "rows/{dead_job.replace("-4", "-1")}-0",
      "rows/draft-{dead_job}-4",
      "rows/old/{dead_job}-0",
      "manifests/{dead_job}-4",
      "manifests/draft-notes",
      "manifests/draft-{dead_job}-0",
      "manifests/draft-{dead_job}-04",
      "{dead_job}-0",
    ]

    for stray in strays { write_file("t/{stray}", "keep me") }
    expect tool("sweep --leftovers 0") == "removed 0 files, 0 bytes\n"
    expect strays.all(stray => read_file_bytes("t/{stray}") is not none)
  })
}

fn swept_by(number: Int) -> Text {
  "3 conflict: manifest {number} swept a row file of this job's as a leftover"
}

test "a job that loses a new file to a sweep has a conflict, before its sync or after"
    with scenarios {
  with_tiny_files(() => {
    job = start_waiting("append", "8,cy,\n")
    expect tool("sweep --leftovers 0").starts_with("committed manifest 3\nremoved 1 file, ")
    job.type_text("9,cy,\n")
    expect finish(job) == 3 and job.stderr().contains("manifest 3 swept")

    write_file("in.csv", "{header}8,cy,\n")
    expect after_losing("append in.csv", ["sweep --leftovers 0"]) == swept_by(4)
    expect after_losing("overwrite true in.csv", ["sweep --leftovers 0", "expire --before 5"])
      == expired_base(4, 5)
    expect table_state() == "6: 1 in 1" and stored_row_files().size == 1
  })
}

test "a job that loses only its draft to a sweep, or nothing, commits" with scenarios {
  with_table(() => {
    expect after_losing("set-rule id", ["sweep --leftovers 0"]) == "0 committed manifest 4"
    leave_leftovers()
    _ = tool("sweep --leftovers 0")
    expect tool("overwrite 'id in (2, 8)' january.csv --base 2") == "committed manifest 6\n"
  })
}

test "a job retries if its draft is swept just before it's linked" with scenarios {
  with_table(() => {
    job = start_stalled("set-rule id")
    set_disk_fault(:stalled("t/manifests/0000000002"))
    wait(1m)
    job.signal(:stop)
    set_disk_fault(:ok)
    expect tool("sweep --leftovers 0").starts_with("committed manifest 3\nremoved 1 file, ")
    job.signal(:cont)
    expect job.wait_for_exit(1h) == 0 and job.stdout() == "committed manifest 4\n"
  })
}

test "a sweep spares a leftover whose job commits first, even if it's then replaced"
    with scenarios {
  with_tiny_files(() => {
    job = start_waiting("append", "8,cy,\n")
    sweeper = start_stalled("sweep --leftovers 0")
    expect finish(job) == 0
    if each(true, false) { _ = tool("delete id=8") }
    expect sweeper.wait_for_exit(1h) == 0
    expect sweeper.stdout().ends_with("\nremoved 0 files, 0 bytes\n") and ids("--at 3") == "1 8"
  })
}

test "whatever fails in a sweep of leftovers, no job commits one, and the next sweep finishes"
    with scenarios {
  with_tiny_files(() => {
    write_file("in.csv", "{header}8,cy,\n")
    job = start_stalled("append in.csv")
    job.signal(:stop)
    leave_leftovers()
    move_clock(24h * 365)  // So they're still old if a fault sets the clock back.
    _ = simulate(() => run_command("t sweep --leftovers 0"))
    is_committed = tool("latest") == "3\n"
    job.signal(:cont)
    if job.wait_for_exit(1h) == 0 { expect not is_committed and ids() == "1 8" }
    expect is_committed or read_file_bytes("t/rows/{dead_job}-0") is not none

    _ = tool(if is_committed { "sweep" } else { "sweep --leftovers 0" })
    main_host().edit_disk(disk => disk.restart(0))
    expect read_file_bytes("t/rows/{dead_job}-0") is none
    expect read_file_bytes("t/manifests/draft-{dead_job}-4") is none
    expect ids() is "1" | "1 8"
  })
}

test "however a job and two sweeps overlap, it either commits its rows or has a conflict"
    with scenarios {
  (job, rows_after) =
    each(("append january.csv", "1 1 2 3 4 8"), ("delete id=2", "1 1 3 4"), ("tidy", "1 1 2 3 4"))
  with_untidy_table(() => {
    leave_leftovers()
    commands: List<Text> = ["t {job}", "t sweep --leftovers 0", "t sweep --leftovers 0"]
    outcomes = simulate(only: [], () => tasks.map_index(3, at => run_command(commands[at])))
    expect outcomes[0].exit_code is 0 | 3 and outcomes[1..].all(outcome => outcome.exit_code == 0)
    expect ids() == if outcomes[0].exit_code == 0 { rows_after } else { "1 1 2 3 4" }
    expect not has_draft() and not stored_names().has("{dead_job}-0")
  })
}

test "histories with expiry, pins and sweeps agree with the model" (seed: u32) with scenarios {
  set_time_limit(120s)
  scenarios.run(main, autostart: false, () => try_random_history(seed, start: 1))
}

test "histories with upkeep that pass a checkpoint agree with the model" with scenarios {
  set_time_limit(120s)
  seed = u32(each(0..12))
  scenarios.run(main, autostart: false, () => try_random_history(seed, start: 88))
}

// Cheap commits fill the way to manifest `start`.
fn try_random_history(seed: u32, start: Int) {
  var rng = random.new(seed), versions: List<Version> = [Version {}]
  full_size = create_random_table(edit rng)
  while versions.size < start {
    set_random_rule(edit rng, edit versions, base: versions.size)
  }

  for _ in 0..20 {
    try_random_job(edit rng, edit versions, full_size)
    try_random_upkeep(edit rng, edit versions)
  }

  check_sweep(versions)
}

fn try_random_upkeep(edit rng: Rng, edit versions: List<Version>) {
  latest = versions.size
  (name, number) = (["a", "b", "c"][rng.below(3)], latest + 1 - rng.below(min(latest + 1, 6)))
  var next = versions[latest - 1].next(), command = "", is_valid = number <= latest
  match rng.below(5) {
    0 => {
      command = "expire --before {number}"
      next.cutoff = max(next.cutoff, number)
    }
    1 | 2 => {
      command = "pin {name} {number}"
      is_valid = is_valid and next.can_read(number) and not next.pins.has(name)
      next.pins[name] = number
    }
    3 => {
      command = "unpin {name}"
      is_valid = next.pins.swap_remove(name) is not none
    }
    else => return check_sweep(versions)
  }

  if not is_valid {
    expect refusal(command).starts_with("2 ")
  } else if next.retention_lines() == versions[latest - 1].retention_lines() {
    expect tool(command) == "nothing to change in manifest {latest}\n"
  } else {
    versions.push(next)
    expect tool(command) == "committed manifest {latest + 1}\n"
  }

  expect retention_lines() == versions[versions.size - 1].retention_lines()
}

// A sweep leaves just the files of the manifests that can be read, and they keep their rows.
fn check_sweep(versions: [Version]) {
  numbers = List.filled_by(versions.size, at => at + 1)
  readable = numbers.filter(number => versions[versions.size - 1].can_read(number))
  (kept, stored) = (sorted_names(files_of(readable)), stored_names())
  sizes = stored.filter(name => not kept.has(name)).map(name => {
    (read_file_bytes("t/rows/{name}") else panic("it's stored")).size
  })

  expect tool("sweep") == "removed {sizes.size.with_noun("file")}, {sizes.sum()} bytes\n"
  expect stored_names() == kept
  for number in readable {
    expect scanned_lines("--at {number}") == sorted_lines(versions[number - 1].rows)
  }
}

// The log's line for this manifest, without its time and job id.
fn logged(number: Int) -> Text { log_without_times()[number] }

fn names_at(number: Int) -> List<Text> { sorted_names(listed_files(number)) }

test "a rollback lists an earlier manifest's files again, and another undoes it" with scenarios {
  with_history(() => {
    stored = stored_row_files()
    expect tool("rollback 2 --label 'bad load'") == "committed manifest 5\n"
    expect ids() == "1 2 3" and names_at(5) == names_at(2)
    expect logged(5) == "5,rollback,bad load,2,2"
    expect ids("--at 3") == "1 2 3 8" and ids("--at 4") == "2 3 8"

    expect tool("rollback 1") == "committed manifest 6\n" and ids() == ""
    expect tool("rollback 4") == "committed manifest 7\n"
    expect ids() == "2 3 8" and names_at(7) == names_at(4)
    expect [logged(6), logged(7)] == [`6,rollback,"",0,3`, `7,rollback,"",3,0`]
    expect stored_row_files() == stored
  })
}

test "a rollback has nothing to change just when the files are the same" with scenarios {
  with_untidy_table(() => {
    _ = tool("set-rule 'month(day)'")
    for number in 3..=4 {
      expect tool("rollback {number}") == "nothing to change in manifest 4\n"
    }

    _ = tool("tidy")
    expect tool("rollback 3") == "committed manifest 6\n" and logged(6) == `6,rollback,"",5,5`
    expect tool("rollback 3") == "nothing to change in manifest 6\n"
    expect table_state() == "6: 1 1 2 3 4 in 4"
  })
}

test "a rollback keeps the rule, the cutoff and the pins, and each file keeps its own rule"
    with scenarios {
  with_table(() => {
    for command in ["set-rule id", "tidy --regroup", "pin a 2", "expire --before 5"] {
      _ = tool(command)
    }

    expect tool("rollback 2") == "committed manifest 7\n"
    expect tool("show").contains("rule: id\n") and retention_lines() == ["cutoff: 5", "pin: a 2"]
    expect listed_files(7) == listed_files(2) and ids("--where id=2") == "2"
  })
}

test "a rollback only takes a manifest up to its base that can be read now" with scenarios {
  with_history(() => {
    expect refusal("rollback 5") == "2 manifest 5 is after this job's base, manifest 4"
    expect refusal("rollback 4 --base 3") == "2 manifest 4 is after this job's base, manifest 3"
    expect refusal("rollback 2 --base 5") == "2 there's no manifest 5: the latest is 4"
    for arguments in ["", "0", "-1", "two", "2 --base 4 --read true"] {
      expect refusal("rollback {arguments}").starts_with("2 ")
    }

    for command in ["pin a 2", "expire --before 4", "unpin a"] { _ = tool(command) }
    for base in 3..=7 {
      for number in 1..=3 {
        expect refusal("rollback {number} --base {base}") == expired(number)
      }
    }

    expect tool("latest") == "7\n"
  })
}

test "a sweep keeps the files that a rollback brought back, until they expire again"
    with scenarios {
  with_overwrites(() => {
    for command in ["rollback 2", "delete id=1", "expire --before {each(6, 7)}", "sweep"] {
      _ = tool(command)
    }

    expect ids("--at 7") == "1 2 3"
    for command in ["expire --before 8", "sweep"] { _ = tool(command) }
    expect stored_names() == names_at(8)
  })
}

test "whatever fails, a rollback commits whole or not at all, and leaves the row files alone"
    with scenarios {
  with_history(() => {
    stored = stored_row_files()
    check_all_or_nothing("t rollback 2", reads: ["t scan", "t show", "t scan --at 4"])
    expect stored_row_files() == stored
  })
}

test "a rollback names a lost file that it would bring back, and works once that's restored"
    with scenarios {
  with_table(() => {
    name = listed_files(2)[each(0, 1)].name
    contents = damage_file(name, each(Damage.all))
    for command in ["drop {name}", "delete true"] { _ = tool(command) }
    stored = stored_row_files()
    message = refusal("rollback 2")
    expect message.starts_with("1 ") and message.contains(name)
    expect tool("latest") == "4\n" and stored_row_files() == stored

    write_file("t/rows/{name}", contents)
    expect tool("rollback 2") == "committed manifest 5\n" and ids() == "1 2 3"
  })
}

test "a rollback doesn't read the files that stay or leave" with scenarios {
  with_untidy_table(() => {
    for name in stored_names() { _ = damage_file(name, :missing) }
    expect tool("rollback 2") == "committed manifest 4\n" and names_at(4) == names_at(2)
  })
}

test "a rollback doesn't commit a file that's swept as it's read" with scenarios {
  with_history(() => {
    others = ["expire --before 4", "sweep"]
    expect interrupted("rollback 2", january_file(), others) == expired(2)
    expect table_state() == "5: 2 3 8 in 3"
  })
}

test "a rollback doesn't take a file that's swept before it's read for a lost one" with scenarios {
  with_untidy_table(() => {
    _ = tool("tidy")
    others = ["expire --before 4", "sweep"]
    expect interrupted("rollback 3", january_file(), others) == expired(3)
    expect table_state() == "5: 1 1 2 3 4 in 2"
  })
}

test "a rollback commits nothing if its manifest expires just before it would" with scenarios {
  with_history(() => {
    _ = tool("pin a 2")
    expect after_losing("rollback 3", ["expire --before 4"]) == expired(3)
    expect after_losing("rollback 2", ["unpin a"]) == expired(2)
    expect table_state() == "7: 2 3 8 in 3"
  })
}

test "a rollback that loses to a tidy still lists just its manifest's files" with scenarios {
  with_untidy_table(() => {
    // The tidy merges files that the rollback would have left alone.
    _ = tool("append", "9,cy,2027-03-09\n")
    expect after_losing("rollback 3", ["tidy"]) == "0 committed manifest 6"
    expect names_at(6) == names_at(3) and logged(6) == `6,rollback,"",5,6`

    _ = tool("tidy")
    expect tool("rollback 6 --base 6") == "committed manifest 8\n" and names_at(8) == names_at(3)
  })
}

test "a rollback checks the files that it only has to bring back because it lost to a tidy"
    with scenarios {
  with_untidy_table(() => {
    _ = tool("tidy")
    _ = damage_file(january_file(), :altered)
    expect refusal("rollback 2 --base 3")
      == "1 row file {january_file()} doesn't match its checksum"
    expect tool("latest") == "4\n"
  })
}

test "a rollback is refused if a winner changed any row" with scenarios {
  (winner, verb) = each(
    ("append january.csv", "added"),
    ("delete id=3", "deleted"),
    ("delete id=4", "deleted"),
    ("rollback 2", "deleted"),
  )

  with_untidy_table(() => {
    expect after_losing("rollback 2", [winner]) == conflict_with(4, verb)
    for number in 1..=3 {
      expect refusal("rollback {number} --base 3") == conflict_with(4, verb)
    }

    expect tool("latest") == "4\n"
  })
}

test "a rollback is refused after a drop, or once the cutoff has passed its base" with scenarios {
  with_untidy_table(() => {
    _ = damage_file(january_file(), :missing)
    _ = tool("drop {january_file()}")
    expect refusal("rollback 2 --base 3") == conflict_with(4, "may have dropped")
    for command in ["pin a 1", "expire --before 5"] { _ = tool(command) }
    expect refusal("rollback 1 --base 4") == expired_base(4, 5)
    expect tool("rollback 1 --base 5") == "committed manifest 7\n"
  })
}

test "a rollback that loses to a new rule, a pin or an expire keeps those" with scenarios {
  with_history(() => {
    winners = ["set-rule id", "pin a 2", "expire --before 4", "sweep --leftovers 0"]
    expect after_losing("rollback 2", winners) == "0 committed manifest 9" and ids() == "1 2 3"
    expect tool("show").contains("rule: id\n") and retention_lines() == ["cutoff: 4", "pin: a 2"]
  })
}

test "a job that a rollback beat is refused if it needs a row of a file that came or went"
    with scenarios {
  with_history(() => {
    _ = tool("rollback 2")
    expect refusal("append january.csv --base 4 --read id=1") == conflict_with(5, "added")
    expect refusal("delete id=2 --base 4") == conflict_with(5, "added")
    expect refusal("delete id=8 --base 4") == conflict_with(5, "deleted")
    expect refusal("tidy --base 4") == conflict_with(5, "deleted")

    expect tool("append january.csv --base 4") == "committed manifest 6\n"
    expect tool("delete id=3 --base 4 --read id=9") == "committed manifest 7\n"
    expect ids() == "1 2 8"
  })
}

test "a drop has a conflict if its file left the table, even if a rollback brought it back"
    with scenarios {
  with_untidy_table(() => {
    name = january_file()
    contents = damage_file(name, :missing)
    loser = start_stalled("drop {name}")
    _ = tool(each("drop {name}", "rollback 1"))
    write_file("t/rows/{name}", contents)
    _ = tool("rollback 3")
    expect loser.wait_for_exit(1h) == 3 and loser.stderr().contains(name)
    expect table_state() == "5: 1 1 2 3 4 in 4"
  })
}

test "a drop retries after a rollback that left its file alone" with scenarios {
  with_untidy_table(() => {
    _ = damage_file(january_file(), :missing)
    expect after_losing("drop {january_file()}", ["rollback 2", "rollback 3"])
      == "0 committed manifest 6"
    expect ids() == "1 3 4"
  })
}

test "a rollback and another command at once act as if one ran after the other" with scenarios {
  set_time_limit(120s)
  other = each(each(Racer.all).arguments, "t rollback 1", "t expire --before 3")
  (first, second) = each(("t rollback 2", other), (other, "t rollback 2"))
  with_untidy_table(() => check_concurrent(first, second, reads: state_reads(), busy: ["conflict"]))
}

test "however a rollback overlaps an expire and a sweep, it commits whole files or nothing"
    with scenarios {
  with_history(() => {
    jobs: List<List<Text>> = [["t rollback 2"], ["t expire --before 4", "t sweep"], ["t sweep"]]
    codes = simulate(only: [], () => tasks.map_index(3, at => {
      jobs[at].map(command => run_command(command).exit_code)
    }))

    expect codes[0] is [0 | 2] and codes[1..] == [[0, 0], [0]]
    expect ids() == if codes[0] is [0] { "1 2 3" } else { "2 3 8" }
  })
}

test "a file that a sweep named as a leftover, but spared, can come back and is then kept"
    with scenarios {
  with_tiny_files(() => {
    job = start_waiting("append", "8,cy,\n")
    sweeper = start_stalled("sweep --leftovers 0")
    expect finish(job) == 0
    _ = tool("delete id=8")
    expect sweeper.wait_for_exit(1h) == 0 and stored_manifest(5).change.leftovers().size == 1

    for command in ["rollback 3", "expire --before 6"] { _ = tool(command) }
    expect tool("sweep --leftovers 0") == "removed 0 files, 0 bytes\n" and ids() == "1 8"
  })
}
