// Row files, which are written once and never changed. Each holds encoded rows, one after another.
import bytes
import crc
import io
import uuid { Uuid }
import xxh
import ./filter { Filter }
import ./problem { Problem }
import ./rule { GroupKey, Positive, Rule }
import ./skipping { Group, no_match_is_skipped }
import ./value { Row }

// What a manifest says about a row file.
pub data RowFile {
  name: Text,
  group: Group,
  row_count: Size,
  size: Size,
  checksum: u32,
  fingerprint: u64,  // The sum of the rows' hashes, which doesn't depend on their order.
}

fn path_of(folder: Path, name: Str) -> Path { "{folder}/rows/{name}" }

// Returns the files that the filter can't skip.
pub fn to_read(files: [RowFile], filter: Filter) -> List<RowFile> {
  files.filter(file => file.group.may_match(filter))
}

// A file is read if its group could hold a matching row, whichever rule it was written under.
pub proof fn no_needed_file_is_skipped(files: [RowFile], filter: Filter, file: RowFile, row: Row) {
  require files.has(file), file.group.has(row), filter.matches(row)
  claim to_read(files, filter).has(file)

  no_match_is_skipped(file.group, filter, row)
}

// The whole file is checked before its first row is passed on.
pub fn RowFile.each_row<E>(self, folder: Path, visit: fn(Row) fails E) {
  contents = io.read(path_of(folder, @name))
  if contents.size != @size or crc.crc32c(0, contents) != @checksum {
    fail Problem.damaged("row file {@name} doesn't match its checksum")
  }

  var at = 0
  while at < contents.size {
    row = bytes.try_decode_at<Row>(contents, edit at)
      else fail Problem.damaged("row file {@name} can't be decoded")
    visit(row)
  }
}

pub fn RowFile.count_matches(self, folder: Path, filter: Filter) -> Int {
  var count = 0
  @each_row(folder, row => if filter.matches(row) { count += 1 })
  count
}

// Writes one job's row files. Their names start with its id, so jobs never choose the same one.
pub type Writer {
  folder: Path,
  job_id: Uuid,
  full_size: Positive,
  buffer_size: Positive,
  file_count: Size = 0,
  synced_count: Size = 0,
  stored: Set<Text> = Set(),  // The names of the files that it has created and not discarded.
}

// A file is closed once it has `full_size` bytes. All open files are closed early if together they
// pass `buffer_size`, so that a job's input needn't fit in memory.
pub fn Writer.new(
  folder: Path,
  job_id: Uuid,
  full_size: Positive,
  buffer_size: Positive = 128 << 20,
) -> Writer {
  Writer { folder, job_id, full_size, buffer_size: max(buffer_size, full_size) }
}

type Buffer { contents: List<u8> = [], row_count: Size = 0, fingerprint: u64 = 0 }

// Returns the number of bytes that the row takes.
fn Buffer.add(edit self, row: Row) -> Int {
  start = @contents.size
  bytes.encode_to(row, edit @contents)
  @row_count += 1
  @fingerprint = @fingerprint +% xxh.xxh64(@contents[start..])
  @contents.size - start
}

// Calls `fill` with a function that adds a row, and returns the files that hold those rows.
pub fn Writer.write<E>(
  edit self,
  rule: Rule,
  fill: fn(fn(Row) fails io.Error) fails E | io.Error,
) -> List<RowFile> {
  var buffers = Map<GroupKey, Buffer>(), buffered = 0, files = List<RowFile>()
  fill(row => {
    key = rule.key_of(row)
    edit buffer = buffers.get_or_insert(key, Buffer {})
    buffered += buffer.add(row)
    if buffer.contents.size >= @full_size {
      buffered -= buffer.contents.size
      files.push(@save(Group { rule, key }, buffer))
      _ = buffers.swap_remove(key)
    } else if buffered > @buffer_size {
      files.append(@save_all(rule, replace(edit buffers, Map())))
      buffered = 0
    }
  })

  files + @save_all(rule, buffers)
}

fn Writer.save_all(edit self, rule: Rule, buffers: Map<GroupKey, Buffer>) -> List<RowFile> {
  buffers.map((key, buffer) => @save(Group { rule, key }, buffer))
}

fn Writer.save(edit self, take group: Group, buffer: Buffer) -> RowFile {
  name = @file_name(@file_count)
  file = io.create_new(@path(@file_count), replacing: none)
  @file_count += 1
  @stored.add(name)
  file.add(buffer.contents)
  RowFile {
    name,
    group,
    row_count: buffer.row_count,
    size: buffer.contents.size,
    checksum: crc.crc32c(0, buffer.contents),
    fingerprint: buffer.fingerprint,
  }
}

fn Writer.file_name(self, index: Int) -> Text { "{@job_id}-{index}" }
fn Writer.path(self, index: Int) -> Path { path_of(@folder, @file_name(index)) }

// Whether these are the files that it has written and not discarded, with none listed twice.
pub fn Writer.has_just(self, files: [RowFile]) -> Bool {
  files.size == @stored.size and names_of(files) == @stored
}

// Makes all the files so far survive a power cut.
pub fn Writer.sync(edit self) {
  if @synced_count == @file_count { return }
  io.sync_all(List.filled_by(@file_count - @synced_count, at => @path(@synced_count + at)))
  io.sync("{@folder}/rows")
  @synced_count = @file_count
}

// Removes the files that this wrote, other than `kept`. One that can't be removed only wastes
// space, so that gets a warning and doesn't fail the job.
pub fn Writer.discard_except(edit self, kept: [RowFile]) {
  claim never uses files except [io.remove]

  // It never removes another job's file, or one that's kept.
  claim before io.remove(path, _) {
    any name: Text {
      path == path_of(old @folder, name)
        and name.starts_with("{old @job_id}-")
        and not lists(kept, name)
    }
  }

  claim every name in @stored { (old @stored).has(name) and lists(kept, name) }

  names = names_of(kept)
  @stored.retain(name => names.has(name))
  for index in 0..@file_count {
    if names.has(@file_name(index)) { continue }
    io.remove(@path(index), durable: false) catch e {
      Log.line("warning: a file is left over: {e}")
    }
  }
}

pub spec fn lists(files: [RowFile], name: Str) -> Bool {
  any file in files { file.name == name }
}

pub fn names_of(files: [RowFile]) -> Set<Text> {
  claim every name: Text { result.has(name) == lists(files, name) }

  Set.of(files.map(file => file.name))
}

pub fn total_rows(files: [RowFile]) -> Int { files.sum(file => file.row_count) }

pub fn total_fingerprint(files: [RowFile]) -> u64 {
  var total: u64 = 0
  for file in files { total = total +% file.fingerprint }
  total
}
