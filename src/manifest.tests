import system { FakeDisk }
import ./row_files { Writer }
import ./samples { write_rows }
import ./value { Row }

with Fs, Disk, FileInfo, FileControl = FakeDisk.new()

fn rows_with(ids: [Int]) -> List<Row> { ids.map(id => [:int(id)]) }

// Whether a tidy may turn files with the first ids into files with the second.
fn may_rewrite(before: [Int], after: [Int]) -> Bool {
  var writer = Writer.new("t", uuid.v4(Random.bytes(16)), 1000)
  removed = write_rows(edit writer, "id", rows_with(before))
  rewritten = write_rows(edit writer, "", rows_with(after))
  Change { action: :tidy, removed, rewritten }.keeps_moved_rows()
}

test may_rewrite {
  [1, 2, 2], [2, 1, 2] => true
  [1, 2, 2], [1, 2]    => false
  [1, 2], [1, 2, 2]    => false
  [1, 2], [1, 3]       => false
  [1, 1], [2, 2]       => false
}

test "a tidy may not copy one file twice" {
  var writer = Writer.new("t", uuid.nil, full_size: 1)
  files = write_rows(edit writer, "", rows_with([1, 1, 1]))
  change = Change { action: :tidy, removed: [files[0], files[0]], rewritten: files[1..] }
  expect not change.keeps_moved_rows()
}
