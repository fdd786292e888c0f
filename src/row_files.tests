import system { FakeDisk }
import ./samples { write_rows }
import ./value { Value }

with Fs, Disk, FileInfo, FileControl = FakeDisk.new()

type SmallSize = Int where 1 <= it <= 200

test "every row is written once, in a file of its own group" (
  values: List<Value>,
  full_size: SmallSize,
  buffer_size: SmallSize,
) {
  rows: List<Row> = values.map(value => [value])
  var writer = Writer.new("t", uuid.nil, full_size, buffer_size), found = List<Row>()
  for file in write_rows(edit writer, "bucket(id, 3)", rows) {
    before = found.size
    var reader = file.open("t")
    while reader.next() is some(row) {
      expect file.group.rule.key_of(row) == file.group.key
      found.push(row)
    }

    expect found.size - before == file.row_count
  }

  expect found.size == rows.size
  expect rows.all(row => found.count(other => other == row) == rows.count(other => other == row))
}

test "files are closed early when the buffer is full" {
  rows: List<Row> = List.filled_by(200, at => [:int(at % 100)])
  var roomy = Writer.new("t", uuid.nil, 100), tight = Writer.new("t", uuid.max_value, 100, 100)
  expect write_rows(edit roomy, "id", rows).size == 100
  expect write_rows(edit tight, "id", rows).size == 200
}

test "a file that's altered or cut short gives no rows" (position: u8, is_cut: Bool) {
  var writer = Writer.new("t", uuid.nil, 1000)
  file = write_rows(edit writer, "", [[:int(1)], [:text("two")]])[0]
  var contents = io.read("t/rows/{file.name}")
  at = Int(position) % contents.size
  if is_cut { contents.truncate(at) } else { contents[at] ^= 1 }
  io.save("t/rows/{file.name}", contents)

  expect file.open("t") fails Problem.damaged(_)
}

test "discarding leaves just the files that are kept" {
  var writer = Writer.new("t", uuid.nil, 1000)
  files = write_rows(edit writer, "id", [[:int(1)], [:int(2)], [:int(3)]])
  writer.discard_except(files[1..2])
  expect io.list_names("t/rows") == [files[1].name]
}

test "a change may not list a file that was discarded, list one twice or leave one out" {
  var writer = Writer.new("t", uuid.nil, 1000)
  files = write_rows(edit writer, "id", [[:int(1)], [:int(2)], [:int(3)]])
  writer.discard_except(files[1..])
  expect writer.has_just([files[2], files[1]])
  expect not writer.has_just(files[..2])
  expect not writer.has_just([files[1], files[2], files[2]])
  expect not writer.has_just([files[1]])
}

test "a write that the disk only refuses as the file is closed is a failure" {
  var writer = Writer.new("t", uuid.nil, 1000)
  group = write_rows(edit writer, "", [[:int(1)]])[0].group
  var buffer = Buffer.new()
  _ = buffer.add([:int(2)])
  Disk.close.answer_next(:failed(:full))
  expect writer.save(group, buffer) fails io.Error { reason: :full, .. }
}

test "a disk error doesn't make a file count as lost" {
  var writer = Writer.new("t", uuid.nil, 1000)
  file = write_rows(edit writer, "", [[:int(1)]])[0]
  Fs.read.answer_next(:failed(each(:other, :denied)))
  expect file.is_lost("t") fails io.Error { .. }
  expect not file.is_lost("t")
}
