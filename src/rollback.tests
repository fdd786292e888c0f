import system { FakeDisk }
import uuid
import ./row_files { Writer }
import ./samples { write_rows }

with Fs, Disk, FileInfo, FileControl = FakeDisk.new()

// Like a copy from a backup, the writer's files aren't synced.
test "files that were just restored survive a power cut once a rollback has secured them" {
  var writer = Writer.new("t", uuid.nil, full_size: 1)
  files = write_rows(edit writer, "", [[:int(1)], [:int(2)]])
  secure("t", files)
  Disk.restart(0)
  expect files.all(file => not file.is_lost("t"))
}
