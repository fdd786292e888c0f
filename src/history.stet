// A table's numbered manifests, in its folder. Nothing here takes a lock, so a job that stalls or
// dies never holds up another.
import file_details
import io
import uuid { Uuid }
import ./manifest { Change, Manifest, Snapshot, last_checkpoint }
import ./problem { Problem }
import ./rule { Positive }

fn manifest_name(number: Int) -> Text { number.zero_pad(10) }

fn manifest_path(folder: Path, number: Int) -> Path { "{folder}/manifests/{manifest_name(number)}" }

fn draft_path(folder: Path, manifest: Manifest) -> Path {
  "{folder}/manifests/draft-{manifest.job.id}-{manifest.number}"
}

pub fn create(folder: Path, first: Manifest) {
  io.make_folders(folder)
  io.make_folders("{folder}/rows")
  io.make_folders("{folder}/manifests")

  // A table may have lost its first manifest, so winning that number isn't enough.
  if not listed_numbers(folder).is_empty() or not try_claim(folder, first, previous_job: none) {
    fail Problem.invalid("that folder already has a table")
  }
}

// The latest manifest's job may not have synced it yet, or may have died first. So that's done
// here, or a power cut could give other rows to a number that a reader has seen. A failure only
// gets a warning, since rows have to be readable from a failing disk.
pub fn latest_number(folder: Path) -> Positive {
  latest = latest_listed(folder)
  sync(folder) catch e {
    if e.reason is not :read_only {
      Log.line("warning: manifest {latest} may not survive a power cut: {e}")
    }
  }

  latest
}

// Unlike `latest_number`, this may return a number that a power cut would free again.
pub fn latest_listed(folder: Path) -> Positive {
  if listed_numbers(folder).max() is some(latest) and latest >= 1 { return latest }
  fail Problem.invalid("there's no table in that folder")
}

fn listed_numbers(folder: Path) -> List<Int> {
  names = io.list_names("{folder}/manifests") catch io.Error { reason: :missing, .. } { [] }
  names.filter_map(name => {
    number = try name.to_int()
    if name == manifest_name(number) { number } else { none }
  })
}

pub fn read_manifest(folder: Path, number: Int) -> Manifest {
  claim if succeeds { result.number == number }

  contents = io.read(manifest_path(folder, number))
  if Manifest.decode(contents) is some(manifest) and manifest.number == number { return manifest }
  fail Problem.damaged("manifest {number} is damaged, or from a newer version of this program")
}

// Fails unless this number is still that job's. It won't be if someone has removed the table and
// created it again, or restored a backup from before that commit.
pub fn confirm(folder: Path, number: Int, job_id: Uuid) {
  claim if succeeds {
    any read_manifest(_, _) returned found { found.number == number and found.job.id == job_id }
  }

  is_same = (read_manifest(folder, number).job.id
      == job_id) catch io.Error { reason: :missing, .. } {
    false
  }

  if not is_same {
    fail Problem.conflict("conflict: the table was replaced while this job ran")
  }
}

// A proof can't see the disk. So claims suppose that the table has these snapshots, in order from
// the first, and that every manifest which has been read agrees with them.
pub spec fn is_history(snapshots: [Snapshot]) -> Bool {
  every read_manifest(_, _) returned manifest { agrees(manifest, snapshots) }
}

spec fn agrees(manifest: Manifest, snapshots: [Snapshot]) -> Bool {
  snapshot = snapshots.get(manifest.number - 1) else return false
  snapshot.number == manifest.number
    and (manifest.checkpoint is none or manifest.checkpoint == snapshot)
    and (manifest.number == 1 or snapshot.follows(snapshots[manifest.number - 2], manifest.change))
}

// A snapshot, and the job that committed its manifest.
pub data Loaded { snapshot: Snapshot, job_id: Uuid }

// Returns the table as of the chosen manifest, or else the latest.
pub fn load(folder: Path, chosen: Positive?) -> Loaded {
  claim if succeeds {
    any latest_number(_) returned latest { result.snapshot.number == (chosen else latest) }
  }

  // It's the same snapshot whichever checkpoint it was built from.
  claim every snapshots: List<Snapshot> {
    if succeeds and is_history(snapshots) { result.snapshot.is_in(snapshots) }
  }

  latest = latest_number(folder)
  wanted = chosen else latest
  refuse_future(wanted, latest)

  var later = List<Change>(), job_id = uuid.nil
  for earlier in reverse 0..wanted {
    invariant every snapshots: List<Snapshot> {
      if is_history(snapshots) { lead_to(later, wanted, snapshots) }
    }

    manifest = read_manifest(folder, earlier + 1)
    if manifest.number == wanted { job_id = manifest.job.id }
    if take manifest.checkpoint is some(checkpoint) {
      var snapshot = checkpoint
      if snapshot.number != manifest.number { fail misplaced_checkpoint(manifest.number) }

      for at, change in reverse later {
        invariant snapshot.number == wanted - at

        snapshot.apply(change)
      }

      return Loaded { snapshot, job_id }
    }

    later.push(manifest.change)
  }

  fail Problem.damaged("manifest 1 doesn't describe a table")
}

pub fn refuse_future(number: Int, latest: Int) {
  if number > latest {
    fail Problem.invalid("there's no manifest {number}: the latest is {latest}")
  }
}

pub fn expired(number: Int) -> Problem { :invalid("manifest {number} has expired") }

fn misplaced_checkpoint(number: Int) -> Problem {
  :damaged("manifest {number} has another's checkpoint")
}

// Moves the snapshot forward to this manifest, by way of the last checkpoint if that's nearer.
// After a failure, it's as far as it got.
pub fn advance(folder: Path, edit snapshot: Snapshot, wanted: Positive) {
  claim if succeeds { snapshot.number == max(wanted, old snapshot.number) }
  claim every snapshots: List<Snapshot> {
    if is_history(snapshots) and (old snapshot).is_in(snapshots) { snapshot.is_in(snapshots) }
  }

  start = last_checkpoint(wanted)
  if start > snapshot.number and read_manifest(folder, start).checkpoint is some(checkpoint) {
    if checkpoint.number != start { fail misplaced_checkpoint(start) }
    snapshot = checkpoint
  }

  while snapshot.number < wanted {
    snapshot.apply(read_manifest(folder, snapshot.number + 1).change)
  }
}

// Fails if the manifest with this number has expired by now. One after `known` that can't be read
// only gets a warning, since the earlier ones may be all that's left of the table.
pub fn refuse_expired(folder: Path, known: Snapshot, number: Int) {
  var newest = copy known
  advance(folder, edit newest, latest_listed(folder)) catch _ {
    Log.line("warning: the commits after manifest {newest.number} can't be checked for expiry")
  }

  if newest.has_expired(number) { fail expired(number) }
}

// Whether these are the changes up to the snapshot with this number, newest first.
spec fn lead_to(changes: [Change], number: Int, snapshots: [Snapshot]) -> Bool {
  every back, change in changes {
    at = number - back - 1
    at < snapshots.size and (at < 1 or snapshots[at].follows(snapshots[at - 1], change))
  }
}

// Commits the manifest, unless another job has claimed its number. It's written in full under a
// name of the job's own, and then gets its number from a hard link, which can't replace anything.
// `previous_job` is the one that committed the manifest which this follows, unless it's the first.
// After any failure but :unsure, nothing has been committed.
pub fn try_claim(folder: Path, manifest: Manifest, previous_job: Uuid?) -> Bool {
  // It only adds to the history that the manifest was made for.
  claim before file_details.make_hard_link(_, _) {
    if previous_job is some(id) { confirm(folder, manifest.number - 1, id) returned _ }
  }

  // It removes nothing but its own draft.
  claim before io.remove(path, _) { path == draft_path(folder, manifest) }

  // It reports a loss only once it has read another job's manifest under that number.
  claim if succeeds and not result {
    any read_manifest(_, _) returned winner {
      winner.number == manifest.number and winner.job.id != manifest.job.id
    }
  }

  // It reports a win only if it made the link, or has read its own job's manifest under that
  // number.
  claim if succeeds and result {
    (any file_details.make_hard_link(from, at) returned _ {
      from == draft_path(folder, manifest) and at == manifest_path(folder, manifest.number)
    })
      or any read_manifest(_, _) returned winner {
        winner.number == manifest.number and winner.job.id == manifest.job.id
      }
  }

  draft = draft_path(folder, manifest)
  {
    // In this order, a folder that's replaced after the check has no draft to link.
    write_draft(draft, manifest)
    if previous_job is some(id) { confirm(folder, manifest.number - 1, id) }
  } catch e {
    discard_draft(draft)

    // A sweep may have taken the draft, but only once this number had been committed.
    if e is io.Error { reason: :missing, .. } and is_taken(folder, manifest) { return false }
    fail e
  }

  attempt = publish(folder, draft, manifest) catch e {
    fail Problem.unsure(
      "job {manifest.job.id} may or may not have committed manifest {manifest.number}: {e}"
    )
  }

  if attempt is :no_links {
    fail Problem.unsupported("this disk has no hard links, which commits need")
  }

  attempt is :won
}

fn is_taken(folder: Path, manifest: Manifest) -> Bool {
  winner = read_manifest(folder, manifest.number) catch io.Error { reason: :missing, .. } {
    return false
  }

  winner.job.id != manifest.job.id
}

fn write_draft(draft: Path, manifest: Manifest) {
  file = io.create_new(draft, replacing: none)
  file.add(manifest.encode())
  file.sync()
}

type Attempt = won | lost | no_links

fn publish(folder: Path, draft: Path, manifest: Manifest) -> Attempt {
  file_details.make_hard_link(draft, manifest_path(folder, manifest.number)) catch e {
    discard_draft(draft)
    if e.reason is :unsupported { return :no_links }

    // As above, a draft that's missing may have been swept after the number was taken.
    if e.reason is not :exists | :missing { fail e }

    // A network disk that repeats a request can say that a name is taken when this job took it.
    if read_manifest(folder, manifest.number).job.id != manifest.job.id { return :lost }
  }

  discard_draft(draft)
  sync(folder)
  :won
}

fn discard_draft(draft: Path) {
  claim never uses files except [io.remove]

  io.remove(draft, durable: false) catch e { Log.line("warning: a file is left over: {e}") }
}

// Makes the manifests that are visible now survive a power cut.
pub fn sync(folder: Path) { io.sync("{folder}/manifests") }
