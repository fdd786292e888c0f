import io
import system { FakeDisk }
import ./row_files { Writer }
import ./samples { orders }

with Fs, Disk, FileInfo, FileControl = FakeDisk.new()

// Whether a tidy may turn files with the first ids into files with the second.
fn may_rewrite(before: [Int], after: [Int]) -> Bool {
  io.make_folders("t/rows")
  var writer = Writer.new("t", uuid.v4(Random.bytes(16)), 1000)
  removed = writer.write(Rule.parse("id", orders()), add => for id in before { add([:int(id)]) })
  rewritten = writer.write(Rule.parse("", orders()), add => for id in after { add([:int(id)]) })
  Change { action: :tidy, removed, rewritten }.keeps_moved_rows()
}

test may_rewrite {
  [1, 2, 2], [2, 1, 2] => true
  [1, 2, 2], [1, 2]    => false
  [1, 2], [1, 2, 2]    => false
  [1, 2], [1, 3]       => false
  [1, 1], [2, 2]       => false
}

test "a tidy may not copy one file twice" {
  io.make_folders("t/rows")
  var writer = Writer.new("t", uuid.nil, full_size: 1)
  files = writer.write(Rule.parse("", orders()), add => for _ in 0..3 { add([:int(1)]) })
  change = Change { action: :tidy, removed: [files[0], files[0]], rewritten: files[1..] }
  expect not change.keeps_moved_rows()
}
