// Manifests, and the snapshots of the table that they add up to. This module touches no files.
import crc
import json { Json }
import uuid { Uuid }
import ./row_files { RowFile }
import ./rule { Positive, Rule }
import ./schema { Schema }

// The whole table, as of the manifest with this number.
pub data Snapshot {
  number: Positive,
  schema: Schema,
  rule: Rule,           // This groups new rows. Each file records its own.
  full_size: Positive,  // The size in bytes at which a row file is closed.
  files: List<RowFile>,
}

pub type Action = create | append | set_rule

// What one commit does to the table.
pub data Change {
  action: Action,
  inserted: List<RowFile> = [],  // Files of rows that are new to the table.
  new_rule: Rule? = none,
}

pub fn Change.is_empty(self) -> Bool { @inserted.is_empty() and @new_rule is none }

pub data Job { id: Uuid, label: Text }

// A manifest usually holds just a change, so that a small commit to a large table stays small. The
// first, and every so many after it, also hold the snapshot that results, for readers to start
// from.
pub data Manifest {
  number: Positive,
  job: Job,
  time: Moment,
  change: Change,
  checkpoint: Snapshot?,
}

Manifest is Json { is_saved = true }

const checkpoint_interval = 100

pub fn Manifest.first(take empty: Snapshot, take job: Job, time: Moment) -> Manifest {
  require empty.number == 1

  Manifest { number: 1, job, time, change: Change { action: :create }, checkpoint: empty }
}

pub fn Manifest.after(
  previous: Snapshot,
  take change: Change,
  take job: Job,
  time: Moment,
) -> Manifest {
  var checkpoint: Snapshot? = none
  if previous.number % checkpoint_interval == 0 {
    var next = copy previous
    next.apply(change)
    checkpoint = next
  }

  Manifest { number: previous.number + 1, job, time, change, checkpoint }
}

// Moves on to the next manifest's snapshot.
pub fn Snapshot.apply(edit self, change: Change) {
  @files.extend(change.inserted)
  if change.new_rule is some(rule) { @rule = rule }
  @number += 1
}

// A line of JSON, and then a line with its checksum. Without that, one wrong digit in a file's key
// would silently hide its rows.
pub fn Manifest.encode(self) -> Text {
  body = json.encode(self)
  "{body}\n{checksum_line(body)}"
}

// Returns none if the contents are damaged.
pub fn Manifest.decode(contents: [u8]) -> Manifest? {
  (body, some(rest)) = contents.cut('\n') else return none
  if rest != checksum_line(body).bytes { return none }
  json.decode_saved<Manifest>(body) catch _ { return none }
}

fn checksum_line(body: [u8]) -> Text { "{crc.crc32c(0, body)}\n" }
