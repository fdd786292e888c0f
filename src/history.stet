// A table's numbered manifests, in its folder. Nothing here takes a lock, so a job that stalls or
// dies never holds up another.
import io
import ./manifest { Change, Manifest, Snapshot }
import ./problem { Problem }
import ./rule { Positive }

fn manifest_path(folder: Path, number: Int) -> Path { "{folder}/manifests/{number.zero_pad(10)}" }

pub fn create(folder: Path, first: Manifest) {
  io.make_folders(folder)
  io.make_folders("{folder}/rows")
  io.make_folders("{folder}/manifests")
  if not try_claim(folder, first) { fail Problem.invalid("that folder already has a table") }
}

// The latest manifest's job may not have synced it yet, or may have died first. So that's done
// here, or a power cut could give other rows to a number that a reader has seen. A failure only
// gets a warning, since rows have to be readable from a failing disk.
pub fn latest_number(folder: Path) -> Positive {
  latest = latest_listed(folder)
  sync(folder) catch e {
    if e.reason is not :read_only {
      Log.line("warning: manifest {latest} may not survive a power cut: {e}")
    }
  }

  latest
}

// Unlike `latest_number`, this may return a number that a power cut would free again.
pub fn latest_listed(folder: Path) -> Positive {
  names = io.list_names("{folder}/manifests") catch io.Error { reason: :missing, .. } { [] }
  if names.filter_map(name => name.to_int()).max() is some(latest) and latest >= 1 { return latest }
  fail Problem.invalid("there's no table in that folder")
}

pub fn read_manifest(folder: Path, number: Int) -> Manifest {
  claim if succeeds { result.number == number }

  contents = io.read(manifest_path(folder, number))
  if Manifest.decode(contents) is some(manifest) and manifest.number == number { return manifest }
  fail Problem.damaged("manifest {number} is damaged, or from a newer version of this program")
}

// Returns the table as of the chosen manifest, or else the latest.
pub fn load(folder: Path, chosen: Positive?) -> Snapshot {
  latest = latest_number(folder)
  wanted = chosen else latest
  if wanted > latest {
    fail Problem.invalid("there's no manifest {wanted}: the latest is {latest}")
  }

  var later = List<Change>()
  for earlier in reverse 0..wanted {
    manifest = read_manifest(folder, earlier + 1)
    if take manifest.checkpoint is some(checkpoint) {
      var snapshot = checkpoint
      for change in reverse later { snapshot.apply(change) }
      return snapshot
    }

    later.push(manifest.change)
  }

  fail Problem.damaged("manifest 1 doesn't describe a table")
}

// Commits the manifest, unless another job has claimed its number. It's written in full under a
// name of the job's own, and then gets its number from a rename that can't replace anything.
// After any failure but :unsure, nothing has been committed.
pub fn try_claim(folder: Path, manifest: Manifest) -> Bool {
  draft: Path = "{folder}/manifests/draft-{manifest.job.id}-{manifest.number}"
  write_draft(draft, manifest) catch e {
    discard_draft(draft)
    fail e
  }

  publish(folder, draft, manifest) catch e {
    fail Problem.unsure(
      "job {manifest.job.id} may or may not have committed manifest {manifest.number}: {e}"
    )
  }
}

fn write_draft(draft: Path, manifest: Manifest) {
  file = io.create_new(draft, replacing: none)
  file.add(manifest.encode())
  file.sync()
}

fn publish(folder: Path, draft: Path, manifest: Manifest) -> Bool {
  io.rename_new(draft, manifest_path(folder, manifest.number)) catch e {
    discard_draft(draft)
    if e.reason is not :exists { fail e }

    // A network disk that repeats a request can say that a name is taken when this job took it.
    if read_manifest(folder, manifest.number).job.id != manifest.job.id { return false }
    sync(folder)
  }

  true
}

fn discard_draft(draft: Path) {
  claim never uses files except [io.remove]

  io.remove(draft, durable: false) catch e { Log.line("warning: a file is left over: {e}") }
}

// Makes the manifests that are visible now survive a power cut.
pub fn sync(folder: Path) { io.sync("{folder}/manifests") }
