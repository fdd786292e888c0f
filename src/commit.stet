// How a job commits: it writes its row files, and then races for the next manifest number.
import uuid { Uuid }
import ./conflicts { Footprint }
import ./filter { Filter }
import ./filter_syntax
import ./history { Loaded, is_history }
import ./manifest { Change, Job, Manifest, Snapshot }
import ./problem { Problem }
import ./row_files { Writer }
import ./rule { Positive }
import ./value { Row }

// A job in progress. Its snapshot starts as the one that it's based on, and moves forward past each
// commit that beats it.
pub type Transaction {
  pub readonly folder: Path,
  pub readonly snapshot: Snapshot,
  pub writer: Writer,
  job: Job,
  previous_job: Uuid,  // The job that committed the snapshot's manifest.
  footprint: Footprint,
  pub readonly base: Positive,
  needs_base: Bool = false,  // Whether the job reads or replaces rows.
  lost_file: Text? = none,   // A row file that the job found missing or damaged.
}

// Each case holds the number of the manifest that has the job's result.
pub type Outcome = committed(Positive) | unchanged(Positive)

pub fn new_job(label: Str) -> Job { Job { id: uuid.v4(Random.bytes(16)), label } }

// Runs `work`, which ends with `commit`. If it fails, the files that it wrote are removed, unless
// a manifest may refer to them.
pub fn run<E>(
  folder: Path,
  take base: Loaded,
  label: Str,
  work: fn(edit Transaction) -> Outcome fails E | Problem,
) -> Outcome {
  job = new_job(label)
  Loaded { snapshot, job_id: previous_job } = take base
  writer = Writer.new(folder, job.id, snapshot.full_size)
  var transaction = Transaction {
    folder,
    base: snapshot.number,
    snapshot,
    writer,
    job,
    previous_job,
    footprint: Footprint.new(),
  }

  work(edit transaction) catch e {
    if e is Problem.unsure(_) { fail e }
    conflict = if e is Problem.invalid(_) { none } else { transaction.later_upkeep_conflict() }
    transaction.writer.discard_except([])
    if conflict is some(cause) { fail cause }
    fail e
  }
}

// The job won't commit if a commit since its base has added or deleted a row that matches.
pub fn Transaction.depend_on(edit self, take filter: Filter) {
  @depend_on_base()
  @footprint.add_rows(filter)
}

// The job won't commit if the cutoff has passed its base. A pin doesn't help, since the conflict
// check needs the winners' files too.
pub fn Transaction.depend_on_base(edit self) { @needs_base = true }

// The job won't commit if a rollback has brought this file back, and so has found it sound.
pub fn Transaction.depend_on_loss(edit self, name: Str) { @lost_file = name }

// Whether the job depends on every row that matches the filter with this text.
pub spec fn Transaction.depends_on(self, text: Str) -> Bool {
  opaque

  filter_syntax.try_parse(text, @snapshot.schema) is some(filter) and every row: Row {
    if filter.matches(row) { @footprint.has(row) }
  }
}

pub spec fn Transaction.depends_on_every_row(self) -> Bool {
  every row: Row { @footprint.has(row) }
}

// `plan` writes any files that replace the snapshot's, and returns the change. It's called again if
// a winner has moved the rows to other files without a conflict, and for a rollback, after any
// winner. There's no limit on attempts, since one is only lost when another job has finished.
pub fn Transaction.commit<E>(
  edit self,
  plan: fn(Snapshot, edit Writer) -> Change fails E,
) -> Outcome {
  // A job never claims a number, or says that there's nothing to change, until every commit since
  // its base has passed the conflict check for all the rows that it depends on.
  claim before history.try_claim(_, manifest) { (old self).is_checked_to(manifest.number - 1) }
  claim if succeeds and result is :unchanged(number) {
    (old self).is_checked_to(number)
      and last history.latest_listed returned latest
      and latest <= number
  }

  // Nor does it claim one until each of those has been checked for expiry and for swept files.
  claim before history.try_claim(_, manifest) { (old self).is_clear_to(manifest.number - 1) }

  // Its manifest fits the table as the last winner left it, however stale the job's base was.
  claim before history.try_claim(_, manifest) {
    every snapshots: List<Snapshot> {
      if is_history(snapshots) and (old @snapshot).is_in(snapshots) {
        snapshots.get(manifest.number - 2) is some(previous) and manifest.can_follow(previous)
      }
    }
  }

  // Unless a rollback brings them back, the files that it adds are ones that it wrote and hasn't
  // discarded, and each is listed once.
  claim before history.try_claim(_, manifest) {
    last Writer.has_just(_, files) returned true and files == manifest.change.written_files()
  }

  claim before history.try_claim(_, _) {
    after Writer.discard_except(_, _) returned _ { Writer.has_just returned true }
  }

  // It commits at most once, and only hears that it did if it won that number.
  claim if succeeds and result is :committed(number) {
    any history.try_claim(_, manifest) returned true { manifest.number == number }
  }

  claim before history.try_claim(_, _) { history.try_claim never returned true }

  var change = plan(@snapshot, edit @writer), newest_seen = @snapshot.number
  loop {
    invariant every snapshots: List<Snapshot> {
      if is_history(snapshots) and (old @snapshot).is_in(snapshots) { @snapshot.is_in(snapshots) }
    }

    invariant (old self).is_checked_to(@snapshot.number)
    invariant (old self).is_clear_to(@snapshot.number)

    @footprint.set_plan(change)
    @writer.sync(change.written_files())
    @catch_up(max(newest_seen, history.latest_listed(@folder)))
    if not @snapshot.can_apply(change) {
      change = plan(@snapshot, edit @writer)
      @writer.discard_except(change.written_files())
      continue
    }

    if change.is_empty() {
      history.sync(@folder)  // The job that made this manifest may have died before its own sync.
      return :unchanged(@snapshot.number)
    }

    if not @writer.has_just(change.written_files()) {
      panic("a change lists the files that its job kept")
    }

    manifest = Manifest.after(@snapshot, copy change, @job, Clock.now())
    if history.try_claim(@folder, manifest, @previous_job) { return :committed(manifest.number) }
    newest_seen = manifest.number  // A shared folder's listing may not show the winner yet.
  }
}

spec fn Transaction.is_checked_to(self, latest: Int) -> Bool {
  every number in (@snapshot.number + 1)..(latest + 1) {
    any Footprint.check(footprint, _, schema, winner) returned _ {
      winner.number == number and schema == @snapshot.schema and footprint.has_rows_of(@footprint)
    }
  }
}

spec fn Transaction.is_clear_to(self, latest: Int) -> Bool {
  every number in (@snapshot.number + 1)..(latest + 1) {
    any Transaction.upkeep_conflict(job, winner) returned none {
      winner.number == number and job.base == @base and job.needs_base == @needs_base
    }
  }
}

fn Transaction.catch_up(edit self, latest: Int) {
  (start, start_job) = (@snapshot.number, @previous_job)
  while @snapshot.number < latest {
    invariant every snapshots: List<Snapshot> {
      if is_history(snapshots) and (old @snapshot).is_in(snapshots) { @snapshot.is_in(snapshots) }
    }

    invariant (old self).is_checked_to(@snapshot.number)
    invariant (old self).is_clear_to(@snapshot.number)

    winner = history.read_manifest(@folder, @snapshot.number + 1)
    if @upkeep_conflict(winner) is some(conflict) { fail conflict }
    if @lost_file is some(name) and winner.change.inserted.any(file => file.name == name) {
      fail Problem.conflict("conflict: manifest {winner.number} brought back row file {name}")
    }

    @footprint.check(@folder, @snapshot.schema, winner)
    @snapshot.apply(winner.change)
    @previous_job = winner.job.id
  }

  // This comes last, to show that those winners belong to the same table.
  history.confirm(@folder, start, start_job)
}

fn Transaction.upkeep_conflict(self, winner: Manifest) -> Problem? {
  match winner.change.upkeep {
    some(:expire(cutoff)) if @needs_base and @base < cutoff => expired_base(@base, cutoff)
    some(:sweep(leftovers)) if @writer.has_any(leftovers) => Problem.conflict(
      "conflict: manifest {winner.number} swept a row file of this job's as a leftover"
    )
    else => none
  }
}

pub fn expired_base(base: Int, cutoff: Int) -> Problem {
  :conflict("conflict: this job's base is manifest {base}, but history before {cutoff} has expired")
}

// A job can fail for want of a swept file before it has met the winner that let the file go. So
// this looks through the winners that are left, as far as they can be read. An expired base is
// reported in place of any other conflict.
fn Transaction.later_upkeep_conflict(self) -> Problem? {
  var found: Problem? = none
  latest = history.latest_listed(@folder) catch _ { return none }
  for number in (@snapshot.number + 1)..(latest + 1) {
    winner = history.read_manifest(@folder, number) catch _ { break }
    conflict = @upkeep_conflict(winner) else continue
    if winner.change.action is :expire { return conflict }
    found = conflict
  }

  found
}
