import system { FakeDisk }
import ./retention { Pin }
import ./row_files { Writer }
import ./samples { orders, write_rows }
import ./value { Row }

with Fs, Disk, FileInfo, FileControl = FakeDisk.new()

fn rows_with(ids: [Int]) -> List<Row> { ids.map(id => [:int(id)]) }

// Whether a tidy may turn files with the first ids into files with the second.
fn may_rewrite(before: [Int], after: [Int]) -> Bool {
  var writer = Writer.new("t", uuid.v4(Random.bytes(16)), 1000)
  removed = write_rows(edit writer, "id", rows_with(before))
  rewritten = write_rows(edit writer, "", rows_with(after))
  Change { action: :tidy, removed, rewritten }.keeps_moved_rows()
}

test may_rewrite {
  [1, 2, 2], [2, 1, 2] => true
  [1, 2, 2], [1, 2]    => false
  [1, 2], [1, 2, 2]    => false
  [1, 2], [1, 3]       => false
  [1, 1], [2, 2]       => false
}

test "a tidy may not copy one file twice" {
  var writer = Writer.new("t", uuid.nil, full_size: 1)
  files = write_rows(edit writer, "", rows_with([1, 1, 1]))
  change = Change { action: :tidy, removed: [files[0], files[0]], rewritten: files[1..] }
  expect not change.keeps_moved_rows()
}

test "only a checkpoint with a cutoff or a pin has the line that earlier builds refuse" {
  (retention, line_count) = each(
    (Retention {}, 2),
    (Retention { cutoff: 2 }, 3),
    (Retention { pins: [Pin { name: "a", number: 1 }] }, 3),
  )

  rule = Rule.parse("", orders())
  previous = Snapshot { number: 100, schema: orders(), rule, full_size: 1, files: [], retention }
  change = Change { action: :set_rule, new_rule: rule }
  manifest = Manifest.after(previous, change, Job { id: uuid.nil, label: "" }, Clock.now())
  expect manifest.encode().lines().size == line_count
  expect Manifest.decode(manifest.encode()) == manifest
}
