// filetable TABLE COMMAND
import cli
import file_details
import io
import scan
import system
import ./commit { Outcome, Transaction }
import ./filter { Filter }
import ./filter_syntax
import ./history
import ./jobs { Input, Target }
import ./manifest { Manifest, Snapshot }
import ./options { Command, Create, Options, Read, Write }
import ./problem { Problem }
import ./reports
import ./rollback
import ./row_files
import ./rule { Positive, Rule }
import ./schema { Schema }
import ./sweep
import ./tidy
import ./upkeep

// Nothing that's on the disk is ever opened for writing again. Nor is anything renamed, since on
// some disks even `io.rename_new` can replace a file.
claim never uses files except [
  files.read,
  io.make_folders,
  io.create_new,
  io.File.add,
  file_details.make_hard_link,
  io.File.sync,
  io.sync,
  io.sync_all,
  history.discard_draft,
  row_files.Writer.discard_except,
  sweep.remove,
]

// A job removes row files only while it's certain that no manifest of its own has been committed.
claim before row_files.Writer.discard_except(_, _) {
  file_details.make_hard_link never returned _
    and history.publish never returned :won
    and history.publish never failed
}

// The only other file that it removes is its draft manifest.
claim never uses history.discard_draft except [history.try_claim]

// The claims on a sweep cover every other removal.
claim never uses sweep.remove except [sweep.sweep]

// The claims on a commit and on a table's creation cover every way to add a manifest.
claim never uses file_details.make_hard_link except [history.try_claim]
claim never uses history.try_claim except [Transaction.commit, history.create]

fn main() -> u8 {
  arguments = cli.read<Options>("filetable", reject_repeats: true) catch e { return cli.report(e) }
  run(arguments) catch e {
    return match e {
      io.Error(failure) => report_error(1, "{failure}")
      Problem.damaged(message) | Problem.unsupported(message) | Problem.unfinished(message) =>
        report_error(1, message)
      Problem.invalid(message) => report_error(2, message)
      Problem.conflict(message) => report_error(3, message)
      Problem.unsure(message) => report_error(4, message)
    }
  }

  0
}

fn report_error(exit_code: u8, message: Str) -> u8 {
  io.report(exit_code, "filetable: {system.unquoted_line(message)}")
}

// The filters for the rows that a command reads or replaces.
spec fn needed_filters(command: Command) -> [Text] {
  match command {
    :append(_, write, _) | :set_rule(_, write) => write.reads
    :overwrite(text, _, write, _) | :delete(text, write) => write.reads + [text]
    :create(_, _)
      | :drop(_, _)
      | :rollback(_, _)
      | :tidy(_)
      | :expire(_)
      | :pin(_, _, _)
      | :unpin(_, _)
      | :sweep(_) => []
    :scan(_) | :explain(_) | :files(_) | :show | :log | :latest => []
  }
}

spec fn chosen_base(command: Command) -> Positive? {
  match command {
    :append(_, write, _) | :set_rule(_, write) | :overwrite(_, _, write, _) | :delete(_, write) =>
      write.base
    :rollback(_, how) => how.base
    :tidy(how) => how.base
    :create(_, _) | :drop(_, _) | :expire(_) | :pin(_, _, _) | :unpin(_, _) | :sweep(_) => none
    :scan(_) | :explain(_) | :files(_) | :show | :log | :latest => none
  }
}

spec fn expected_rows(command: Command) -> Size? {
  if command is :append(_, _, expected) | :overwrite(_, _, _, expected) {
    expected.rows
  } else {
    none
  }
}

fn run(arguments: Options) {
  // A job is checked from its --base, for each --read and for the rows that it replaces.
  claim before Transaction.commit(job, _) {
    if chosen_base(arguments.command) is some(base) { job.snapshot.number == base }
  }

  claim before Transaction.commit(job, _) {
    every text in needed_filters(arguments.command) { job.depends_on(text) }
  }

  // The text that other jobs will check is that of the filter which chooses the rows.
  claim before jobs.replace_rows(job, target, _) {
    filter_syntax.try_parse(target.text, job.snapshot.schema) == target.filter
  }

  // A job with --rows adds just that many, or commits nothing.
  claim before history.try_claim(_, manifest) {
    if expected_rows(arguments.command) is some(count) {
      manifest.change.inserted.sum(file => file.row_count) == count
    }
  }

  // A drop takes out just the file that it names.
  claim before history.try_claim(_, manifest) {
    if arguments.command is :drop(name, _) { manifest.change.only_drops(name) }
  }

  // Only a rollback may add files that its job didn't write, and it goes to the manifest that's
  // named.
  claim before history.try_claim(_, manifest) {
    manifest.change.action is not :rollback or arguments.command is :rollback(_, _)
  }

  claim before rollback.rollback(_, number) {
    arguments.command is :rollback(named, _) and number == named
  }

  folder = arguments.folder.path()
  match arguments.command {
    :create(columns, create) => create_table(folder, columns, create)
    :append(file, write, expected) => run_job(folder, write, (edit job) => {
      jobs.append(edit job, Input { file: file?.path(), expected_rows: expected.rows })
    })
    :overwrite(text, file, write, expected) => run_job(folder, write, (edit job) => {
      input = Input { file: file?.path(), expected_rows: expected.rows }
      jobs.overwrite(edit job, parse_target(text, job.snapshot.schema), input)
    })
    :delete(text, write) => run_job(folder, write, (edit job) => {
      jobs.delete(edit job, parse_target(text, job.snapshot.schema))
    })
    :drop(name, how) =>
      run_job(folder, on_latest(how.label), (edit job) => jobs.drop(edit job, name))
    :rollback(number, how) => run_job(
      folder,
      Write { label: how.label, base: how.base, reads: [] },
      (edit job) => rollback.rollback(edit job, number),
    )
    :tidy(how) => run_job(
      folder,
      Write { label: how.label, base: how.base, reads: [] },
      (edit job) => {
        tidy.tidy(edit job, parse_filter("--where", how.filter, job.snapshot.schema), how.regroup)
      },
    )
    :set_rule(text, write) => run_job(folder, write, (edit job) => {
      jobs.set_rule(edit job, parse_rule(text, job.snapshot.schema))
    })
    :expire(how) => run_job(folder, on_latest(how.label), (edit job) => {
      if how.days is some(days) { return upkeep.expire_older(edit job, 24h * days) }
      upkeep.expire(edit job, how.before else panic("one of the two is required"))
    })
    :pin(name, number, how) =>
      run_job(folder, on_latest(how.label), (edit job) => { upkeep.pin(edit job, name, number) })
    :unpin(name, how) =>
      run_job(folder, on_latest(how.label), (edit job) => { upkeep.unpin(edit job, name) })
    :sweep(how) => sweep.sweep(folder, how.leftovers.map(hours => 1h * hours), how.dry_run)
    :scan(query) => {
      (snapshot, filter) = open_query(folder, query)
      reports.print_rows(folder, snapshot, filter) catch e {
        // A sweep may have taken a file meanwhile.
        history.refuse_expired(folder, snapshot, snapshot.number)
        fail e
      }
    }
    :explain(query) => {
      (snapshot, filter) = open_query(folder, query)
      reports.print_translations(snapshot, filter)
    }
    :files(query) => {
      (snapshot, filter) = open_query(folder, query)
      reports.print_files(snapshot, filter)
    }
    :show => reports.print_summary(history.load(folder, none).snapshot)
    :log => reports.print_log(folder)
    :latest => io.write_stdout("{history.latest_number(folder)}\n")
  }
}

fn create_table(folder: Path, columns: Str, create: Create) {
  schema = Schema.parse(columns) catch e { fail malformed("the columns", e) }
  rule = parse_rule(create.rule, schema)
  empty = Snapshot { number: 1, schema, rule, full_size: create.file_size, files: [] }
  history.create(folder, Manifest.first(empty, commit.new_job(""), Clock.now()))
  reports.print_outcome(:committed(1))
}

fn on_latest(label: Str) -> Write { Write { label, base: none, reads: [] } }

fn run_job<E>(folder: Path, write: Write, work: fn(edit Transaction) -> Outcome fails E | Problem) {
  base = history.load(folder, write.base)
  outcome = commit.run(folder, base, write.label, (edit job) => {
    depend_on_reads(edit job, write.reads)
    work(edit job)
  })

  reports.print_outcome(outcome)
}

fn depend_on_reads(edit job: Transaction, reads: [Text]) {
  claim if succeeds {
    every text in reads { job.depends_on(text) }
  }

  for text in reads {
    job.depend_on(parse_filter("--read", text, job.snapshot.schema))
  }
}

fn open_query(folder: Path, query: Read) -> (Snapshot, Filter) {
  snapshot = history.load(folder, query.at).snapshot
  if query.at is not none { history.refuse_expired(folder, snapshot, snapshot.number) }
  filter = parse_filter("--where", query.filter, snapshot.schema)
  (snapshot, filter)
}

fn parse_filter(option: Str, text: Str, schema: Schema) -> Filter {
  claim if succeeds { filter_syntax.try_parse(text, schema) == result }

  filter_syntax.parse(text, schema) catch e { fail malformed(option, e) }
}

fn parse_target(text: Str, schema: Schema) -> Target {
  Target { filter: parse_filter("the filter", text, schema), text }
}

fn parse_rule(text: Str, schema: Schema) -> Rule {
  Rule.parse(text, schema) catch e { fail malformed("the rule", e) }
}

fn malformed(argument: Str, error: scan.ParseError) -> Problem {
  :invalid("in {argument}, at {error.line}:{error.column}: {error.message}")
}
