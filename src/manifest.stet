// Manifests, and the snapshots of the table that they add up to. This module touches no files.
import crc
import json { Json }
import uuid { Uuid }
import ./filter { Filter }
import ./filter_syntax
import ./row_files { RowFile, are_distinct, lists, names_of, total_fingerprint, total_rows }
import ./rule { Positive, Rule }
import ./schema { Schema }
import ./stored { Stored }
import ./value { Row }

part manifest_proofs, retention

// The whole table, as of the manifest with this number.
pub data Snapshot {
  number: Positive,
  schema: Schema,
  rule: Rule,           // This groups new rows. Each file records its own.
  full_size: Positive,  // The size in bytes at which a row file is closed.
  files: List<RowFile>,
  cutoff: Positive = 1,  // Manifests before this have expired, unless they're pinned.
  pins: List<Pin> = [],
}

// Earlier builds refuse a field that they don't know, so these are only written once they're used.
Snapshot is Json { omits_defaults = true }

pub type Action =
  | create
  | append
  | overwrite
  | delete
  | tidy
  | set_rule
  | drop
  | expire
  | pin
  | unpin
  | sweep
  | rollback

// What one commit does to the table.
pub data Change {
  action: Action,
  inserted: List<RowFile> = [],  // Files of rows that are new to the table, or come back to it.
  removed: List<RowFile> = [],
  deleted: Text? = none,          // A filter for the rows of `removed` that leave the table.
  rewritten: List<RowFile> = [],  // Files that hold the other rows of `removed`.
  new_rule: Rule? = none,
  upkeep: Upkeep? = none,
  // The one manifest that it may follow, if it depends on all of that.
  only_after: Positive? = none,
}

pub fn Change.is_empty(self) -> Bool {
  @inserted.is_empty() and @removed.is_empty() and @new_rule is none and @upkeep is none
}

fn Change.may_follow(self, number: Int) -> Bool { @only_after is none or @only_after == number }

pub fn Change.new_files(self) -> List<RowFile> { @rewritten + @inserted }

// The new files that the change's own job wrote. A rollback's are already on the disk.
pub fn Change.written_files(self) -> List<RowFile> {
  if @action is :rollback { @rewritten } else { @new_files() }
}

pub fn Change.leftovers(self) -> List<Text> {
  if @upkeep is some(:sweep(names)) { names } else { [] }
}

// The table's files after this change, if they were `files` before it.
pub spec fn Change.applied_to(self, files: [RowFile]) -> [RowFile] {
  without(files, @removed) + @rewritten + @inserted
}

spec fn without(files: [RowFile], removed: [RowFile]) -> [RowFile] {
  files.filter(file => not lists(removed, file.name))
}

pub spec fn Change.only_drops(self, name: Str) -> Bool {
  @removed is [file]
    and file.name == name
    and @action is :drop
    and @inserted.is_empty()
    and @rewritten.is_empty()
    and @new_rule is none
    and @upkeep is none
}

// Whether it takes a table with the `current` files to just the `wanted` ones, and does no more.
pub spec fn Change.rolls_back(self, current: [RowFile], wanted: [RowFile]) -> Bool {
  @action is :rollback
    and @inserted == without(wanted, current)
    and @removed == without(current, wanted)
    and @deleted == "true"
    and @rewritten.is_empty()
    and @new_rule is none
    and @upkeep is none
}

// Returns none if the change deletes nothing, or if its filter can't be read.
pub fn Change.deleted_filter(self, schema: Schema) -> Filter? {
  filter_syntax.try_parse(try @deleted, schema)
}

pub fn Change.deleted_count(self) -> Int { total_rows(@removed) - total_rows(@rewritten) }

// Whether `rewritten` has just the rows of `removed`, going by their count and their hashes.
// A file that was listed twice would balance both, and yet double its rows.
fn Change.keeps_moved_rows(self) -> Bool {
  are_distinct(@removed)
    and @deleted_count() == 0
    and total_fingerprint(@removed) == total_fingerprint(@rewritten)
}

pub data Job { id: Uuid, label: Text }

// A manifest usually holds just a change, so that a small commit to a large table stays small. The
// first, and every so many after it, also hold the snapshot that results, for readers to start
// from.
pub data Manifest {
  number: Positive,
  job: Job,
  time: Moment,
  change: Change,
  checkpoint: Snapshot?,
}

Manifest is Json { is_saved = true }

const checkpoint_interval = 100

// The number of the last manifest up to this one that has a checkpoint.
pub fn last_checkpoint(number: Positive) -> Int { number - (number - 1) % checkpoint_interval }

pub fn Manifest.first(take empty: Snapshot, take job: Job, time: Moment) -> Manifest {
  require empty.number == 1

  Manifest { number: 1, job, time, change: Change { action: :create }, checkpoint: empty }
}

// A manifest that removed a file twice, or one that had already gone, would double rows or bring
// deleted ones back.
pub spec fn Manifest.can_follow(self, previous: Snapshot) -> Bool {
  @number == previous.number + 1
    and @change.removed.all_distinct(file => file.name)
    and (every gone in @change.removed { lists(previous.files, gone.name) })
    and previous.allows(@change.upkeep)
    and @change.may_follow(previous.number)
    and (@checkpoint is not some(next) or next.follows(previous, @change))
}

pub fn Manifest.after(
  previous: Snapshot,
  take change: Change,
  take job: Job,
  time: Moment,
) -> Manifest {
  // Only a change that says what it deletes may alter old rows, so a bug in tidying can't commit.
  require change.deleted is not none or change.keeps_moved_rows()

  require are_distinct(change.removed)
  proved require every gone in change.removed { lists(previous.files, gone.name) }
  proved require previous.allows(change.upkeep) and change.may_follow(previous.number)

  claim result.change == change and result.can_follow(previous)

  var checkpoint: Snapshot? = none
  if previous.number % checkpoint_interval == 0 {
    var next = copy previous
    next.apply(change)
    checkpoint = next
  }

  Manifest { number: previous.number + 1, job, time, change, checkpoint }
}

// A change is out of date once another has removed one of the files that it replaces, or has ruled
// out its upkeep. One with `only_after` is out of date after any other.
pub fn Snapshot.can_apply(self, change: Change) -> Bool {
  @allows(change.upkeep)
    and change.may_follow(@number)
    and (change.removed.is_empty() or names_of(@files).has_all(names_of(change.removed)))
}

// Whether a table's snapshots, in order from the first, include this one.
pub spec fn Snapshot.is_in(self, snapshots: [Snapshot]) -> Bool {
  snapshots.get(@number - 1) == self
}

// Whether this is just what the change makes of the previous snapshot.
pub spec fn Snapshot.follows(self, previous: Snapshot, change: Change) -> Bool {
  @number == previous.number + 1
    and @files == change.applied_to(previous.files)
    and @rule == (change.new_rule else previous.rule)
    and @cutoff == previous.cutoff_after(change.upkeep)
    and @pins == previous.pins_after(change.upkeep)
    and @schema == previous.schema
    and @full_size == previous.full_size
}

// Moves on to the next manifest's snapshot.
pub fn Snapshot.apply(edit self, change: Change) {
  claim @follows(old self, change)

  // Only the files that the change names come or go, so it can't drop another job's.
  claim every file: RowFile {
    @files.has(file)
      == (change.inserted.has(file)
        or change.rewritten.has(file)
        or ((old @files).has(file) and not change.removed.any(gone => gone.name == file.name)))
  }

  if not change.removed.is_empty() {
    removed = names_of(change.removed)
    @files.retain(file => not removed.has(file.name))
  }

  @files.append(change.new_files())
  if change.new_rule is some(rule) { @rule = rule }
  if change.upkeep is some(upkeep) { @apply_upkeep(upkeep) }
  @number += 1
}

// A line of JSON, and then a line with its checksum. Without that, one wrong digit in a file's key
// would silently hide its rows.
pub fn Manifest.encode(self) -> Text {
  body = json.encode(self)
  "{body}\n{checksum_line(body)}"
}

// Returns none if the contents are damaged.
pub fn Manifest.decode(contents: [u8]) -> Manifest? {
  (body, some(rest)) = contents.cut('\n') else return none
  if rest != checksum_line(body).bytes { return none }
  json.decode_saved<Manifest>(body) catch _ { return none }
}

fn checksum_line(body: [u8]) -> Text { "{crc.crc32c(0, body)}\n" }
