import system { FakeDisk }
import uuid { Uuid }
import ./manifest { Job }
import ./row_files { RowFile }
import ./rule { Rule }
import ./samples { date, orders }
import ./skipping { Group }

with Fs, Disk, FileInfo, FileControl = FakeDisk.new()

fn job(id: u64) -> Job { Job { id: Uuid { high: 0, low: id }, label: "two\nlines" } }

fn create_table() -> Snapshot {
  rule = Rule.parse("id, who, day", orders())
  empty = Snapshot { number: 1, schema: orders(), rule, full_size: 100, files: [] }
  create("t", Manifest.first(empty, job(0), Clock.now()))
  empty
}

fn appending(previous: Snapshot, job_id: u64) -> Manifest {
  group = Group { rule: previous.rule, key: [:int(Int.min_value()), :null, date("2027-01-06")] }
  file = RowFile {
    name: "file-{job_id}",
    group,
    row_count: 1,
    size: 1,
    checksum: 0,
    fingerprint: 0,
  }

  Manifest.after(previous, Change { action: :append, inserted: [file] }, job(job_id), Clock.now())
}

test "only the first job to claim a number gets it" {
  empty = create_table()
  expect try_claim("t", appending(empty, 1), job(0).id)
  expect not try_claim("t", appending(empty, 2), job(0).id)
  expect load("t", none).snapshot.files.map(file => file.name) == ["file-1"]
  expect io.list_names("t/manifests") == ["0000000001", "0000000002"]
}

test "a job that finds its own manifest under the number has won" {
  manifest = appending(create_table(), 1)
  expect try_claim("t", manifest, job(0).id)
  expect try_claim("t", manifest, job(0).id)
}

test "every manifest loads as it was committed, before and after a checkpoint" {
  var snapshot = create_table(), expected = List<Snapshot>()
  for id in 1..=102 {
    manifest = appending(snapshot, u64(id))
    expect try_claim("t", manifest, job(u64(id - 1)).id)
    snapshot.apply(manifest.change)
    if snapshot.number is 2 | 100..=103 { expected.push(snapshot) }
  }

  for earlier in expected { expect load("t", earlier.number).snapshot == earlier }
  expect load("t", 104) fails Problem.invalid(_)

  // A reader goes no further back than the checkpoint, and never passes over a gap.
  io.remove("t/manifests/0000000050")
  expect load("t", none) == Loaded { snapshot, job_id: job(102).id }
  expect load("t", 100) fails io.Error { reason: :missing, .. }
}

test "a manifest with any bit changed is refused" (position: u16, bit: u8) {
  expect try_claim("t", appending(create_table(), 1), job(0).id)
  var contents = io.read("t/manifests/0000000002")
  at = Int(position) % contents.size
  contents[at] ^= u8(1) << (bit % 8)
  io.save("t/manifests/0000000002", contents)
  expect load("t", none) fails Problem.damaged(_)
}

test "a checkpoint under the wrong number is refused" {
  empty = create_table()
  expect try_claim("t", Manifest { ..appending(empty, 1), checkpoint: empty }, job(0).id)
  expect load("t", 2) fails Problem.damaged(_)
}

test "a folder that's named for a year isn't a manifest" {
  _ = create_table()
  io.make_folders("t/manifests/2026")
  expect latest_number("t") == 1
}

test "no name but a manifest's own counts as one" (number: u16) {
  name = each(
    "{number}",
    "0{number}",
    "+{number.zero_pad(9)}",
    number.zero_pad(11),
    "{number.zero_pad(10)}.bak",
  )
  _ = create_table()
  io.save("t/manifests/{name}", "")
  expect listed_numbers("t") == [1]
}
