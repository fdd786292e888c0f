// Row files, which are written once and never changed.
import crc
import io
import uuid { Uuid }
import ./encoding { Buffer, Reader }
import ./filter { Filter }
import ./problem { Problem }
import ./rule { Positive }
import ./skipping { Group, Skipper }
import ./stored { Stored }
import ./value { Row }

// What a manifest says about a row file.
pub data RowFile {
  name: Text,
  group: Group,
  row_count: Size,
  size: Size,
  checksum: u32,
  fingerprint: u64,  // The sum of the rows' hashes, which doesn't depend on their order.
}

pub fn path_of(folder: Path, name: Str) -> Path { "{folder}/rows/{name}" }

// Returns the files that the filter can't skip.
pub fn to_read(files: [RowFile], filter: Filter) -> List<RowFile> {
  // A file is read if its group could hold a matching row, whichever rule it was written under.
  claim every file in files {
    every row: Row {
      if file.group.has(row) and filter.matches(row) { result.has(file) }
    }
  }

  var skipper = Skipper.new(filter), needed = List<RowFile>()
  for file in files {
    if not skipper.skips(file.group) { needed.push(file) }
  }

  needed
}

// Fails unless the whole file is as it was written.
fn RowFile.read(self, folder: Path) -> List<u8> {
  claim if succeeds {
    any io.read(path, _) returned contents { path == path_of(folder, @name) and contents == result }
  }

  contents = io.read(path_of(folder, @name))
  if contents.size != @size or crc.crc32c(0, contents) != @checksum {
    fail Problem.damaged("row file {@name} doesn't match its checksum")
  }

  contents
}

// Fails if the file is missing or damaged, or can't be read.
pub fn RowFile.verify(self, folder: Path) {
  claim if succeeds {
    any io.read(path, _) returned contents {
      path == path_of(folder, @name)
        and contents.size == @size
        and crc.crc32c(0, contents) == @checksum
    }
  }

  _ = @read(folder)
}

// Whether the file is missing or damaged. Fails if it can't be read for any other reason.
pub fn RowFile.is_lost(self, folder: Path) -> Bool {
  claim before io.read(path, _) { path == path_of(folder, @name) }
  claim (succeeds and result)
    == (io.read failed io.Error { reason: :missing, .. } or any io.read(_, _) returned contents {
      contents.size != @size or crc.crc32c(0, contents) != @checksum
    })

  _ = @read(folder) catch e {
    if e is Problem.damaged(_) | io.Error { reason: :missing, .. } { return true }
    fail e
  }

  false
}

// The whole file is checked before its first row is read.
pub fn RowFile.open(self, folder: Path) -> Reader {
  claim if succeeds { result.done.is_empty() }
  claim every stored: Stored {
    if succeeds and stored.is_on_disk() { result.is_reading(stored.rows(self)) }
  }

  Reader.new(@name, @read(folder))
}

pub fn RowFile.count_matches(self, folder: Path, filter: Filter) -> Int {
  claim every stored: Stored {
    if succeeds and stored.is_on_disk() {
      result == stored.rows(self).count(row => filter.matches(row))
        and @row_count == stored.rows(self).size
    }
  }

  var reader = @open(folder), count = 0
  while reader.next() is some(row) {
    invariant count == reader.done.count(earlier => filter.matches(earlier))

    if filter.matches(row) { count += 1 }
  }

  count
}

// Writes one job's row files. Their names start with its id, so jobs never choose the same one.
pub type Writer {
  folder: Path,
  job_id: Uuid,
  pub readonly full_size: Positive,
  pub readonly buffer_size: Positive,
  file_count: Size = 0,
  synced_count: Size = 0,
  names: Set<Text> = Set(),  // The files that it has created and not discarded.
}

// A file is closed once it has `full_size` bytes. All open files are closed early if together they
// pass `buffer_size`, so that a job's input needn't fit in memory.
pub fn Writer.new(
  folder: Path,
  job_id: Uuid,
  full_size: Positive,
  buffer_size: Positive = 128 << 20,
) -> Writer {
  Writer { folder, job_id, full_size, buffer_size: max(buffer_size, full_size) }
}

pub fn Writer.save(edit self, take group: Group, buffer: Buffer) -> RowFile {
  // Skipping relies on this.
  proved require every row in buffer.rows { group.has(row) }

  // It writes the buffer, once, to a new file that has the result's name.
  claim if succeeds {
    any io.create_new(path, _) returned _ { path == path_of(@folder, result.name) }
  }

  claim before io.File.add(_, contents) { contents == buffer.contents }
  claim if succeeds { io.File.add.calls.size == 1 and io.File.add returned _ }
  claim if succeeds {
    result.group == old group and result.row_count == buffer.rows.size
  }

  name = @file_name(@file_count)
  file = io.create_new(@path(@file_count), replacing: none)
  @file_count += 1
  @names.add(name)
  file.add(buffer.contents)
  file.close()  // A network disk may only report a failed write now.
  RowFile {
    name,
    group,
    row_count: buffer.row_count,
    size: buffer.contents.size,
    checksum: crc.crc32c(0, buffer.contents),
    fingerprint: buffer.fingerprint,
  }
}

fn Writer.file_name(self, index: Int) -> Text { "{@job_id}-{index}" }
fn Writer.path(self, index: Int) -> Path { path_of(@folder, @file_name(index)) }

// Whether these are the files that it has written and not discarded, with none listed twice.
pub fn Writer.has_just(self, files: [RowFile]) -> Bool {
  are_distinct(files) and names_of(files) == @names
}

pub fn Writer.has_any(self, names: [Text]) -> Bool { names.any(name => @names.has(name)) }

// Makes all the files so far survive a power cut. A sync passes over a missing file, so this also
// fails if one of those that are `kept` has gone or changed its size.
pub fn Writer.sync(edit self, kept: [RowFile]) {
  if @synced_count == @file_count { return }
  io.sync_all(List.filled_by(@file_count - @synced_count, at => @path(@synced_count + at)))
  io.sync("{@folder}/rows")
  for file in kept {
    if io.stat(path_of(@folder, file.name))?.size != file.size {
      fail Problem.damaged("row file {file.name} was removed or changed while this job ran")
    }
  }

  @synced_count = @file_count
}

// Removes the files that this wrote, other than `kept`. One that can't be removed only wastes
// space, so that gets a warning and doesn't fail the job.
pub fn Writer.discard_except(edit self, kept: [RowFile]) {
  claim never uses files except [io.remove]

  // It never removes another job's file, or one that's kept.
  claim before io.remove(path, _) {
    any name: Text {
      path == path_of(old @folder, name)
        and name.starts_with("{old @job_id}-")
        and not lists(kept, name)
    }
  }

  claim every name in @names { (old @names).has(name) and lists(kept, name) }

  kept_names = names_of(kept)
  @names.retain(name => kept_names.has(name))
  for index in 0..@file_count {
    if kept_names.has(@file_name(index)) { continue }
    io.remove(@path(index), durable: false) catch e {
      Log.line("warning: a file is left over: {e}")
    }
  }
}

pub spec fn lists(files: [RowFile], name: Str) -> Bool {
  any file in files { file.name == name }
}

pub fn names_of(files: [RowFile]) -> Set<Text> {
  claim every name: Text { result.has(name) == lists(files, name) }

  Set.of(files.map(file => file.name))
}

pub fn are_distinct(files: [RowFile]) -> Bool {
  claim result == files.all_distinct(file => file.name)

  names_of(files).size == files.size
}

pub fn total_rows(files: [RowFile]) -> Int { files.sum(file => file.row_count) }

pub fn total_fingerprint(files: [RowFile]) -> u64 {
  var total: u64 = 0
  for file in files { total = total +% file.fingerprint }
  total
}
