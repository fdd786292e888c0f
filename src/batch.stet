// Sorts rows into files by a rule, so that each file has rows of just one group.
import ./encoding { Buffer }
import ./filter { Filter }
import ./row_files { RowFile, Writer }
import ./rule { GroupKey, Rule, is_key_of }
import ./skipping { Group }
import ./stored { Stored }
import ./value { Row }

type Buffers = Map<GroupKey, Buffer>

pub type Batch {
  rule: Rule,
  files: List<RowFile> = [],
  buffers: Buffers = Map(),
  buffered_bytes: Int = 0,
}
  claim are_grouped(@buffers, @rule)

spec fn are_grouped(buffers: Buffers, rule: Rule) -> Bool {
  every key, buffer in buffers {
    every row in buffer.rows { is_key_of(key, rule.terms, row) }
  }
}

// How many times the row is in the batch, whether or not it has been saved yet.
pub spec fn Batch.count(self, stored: Stored, row: Row) -> Int {
  stored.count(@files, row) + count_buffered(@buffers, row)
}

spec fn count_buffered(buffers: Buffers, row: Row) -> Int {
  buffers.entry_list().sum(entry => entry.value.rows.count_of(row))
}

pub spec fn Batch.fits(self, stored: Stored) -> Bool { stored.fits_all(@files) }

pub fn Batch.new(rule: Rule) -> Batch { Batch { rule } }

pub fn Batch.add(edit self, row: Row, edit writer: Writer) {
  claim every stored: Stored {
    if succeeds and stored.is_on_disk() {
      every other: Row {
        @count(stored, other) == (old self).count(stored, other) + if other == row { 1 } else { 0 }
      }
    }
  }

  claim every stored: Stored {
    if succeeds and stored.is_on_disk() and (old self).fits(stored) { @fits(stored) }
  }

  key = @rule.key_of(row)
  edit buffer = @buffers.get_or_insert(key, Buffer.new())
  @buffered_bytes += buffer.add(row)
  if buffer.contents.size >= writer.full_size {
    @close(key, edit writer)
  } else if @buffered_bytes > writer.buffer_size {
    @close_all(edit writer)
  }
}

// Adds the file's rows, other than those that match `without`.
pub fn Batch.add_file(
  edit self,
  folder: Path,
  file: RowFile,
  edit writer: Writer,
  without: Filter,
) {
  claim every stored: Stored {
    if succeeds and stored.is_on_disk() {
      @has_gained(old self, stored.rows(file), without, stored)
    }
  }

  var reader = file.open(folder)
  while reader.next() is some(row) {
    invariant every stored: Stored {
      if stored.is_on_disk() {
        reader.is_reading(stored.rows(file)) and @has_gained(old self, reader.done, without, stored)
      }
    }

    if not without.matches(row) { @add(row, edit writer) }
  }
}

spec fn Batch.has_gained(
  self,
  earlier: Batch,
  rows: [Row],
  without: Filter,
  stored: Stored,
) -> Bool {
  (@fits(stored) or not earlier.fits(stored)) and every row: Row {
    @count(stored, row)
      == earlier.count(stored, row) + if without.matches(row) { 0 } else { rows.count_of(row) }
  }
}

// Returns files that hold each row as often as it was added, in a file of its own group.
pub fn Batch.finish(edit self, edit writer: Writer) -> List<RowFile> {
  claim every stored: Stored {
    if succeeds and stored.is_on_disk() {
      every row: Row { stored.count(result, row) == (old self).count(stored, row) }
    }
  }

  claim every stored: Stored {
    if succeeds and stored.is_on_disk() and (old self).fits(stored) { stored.fits_all(result) }
  }

  @close_all(edit writer)
  replace(edit @files, [])
}

spec fn Batch.keeps(self, earlier: Batch, stored: Stored) -> Bool {
  (every row: Row { @count(stored, row) == earlier.count(stored, row) })
    and (@fits(stored) or not earlier.fits(stored))
}

fn Batch.close_all(edit self, edit writer: Writer) {
  claim if succeeds { @buffers.is_empty() }
  claim every stored: Stored {
    if succeeds and stored.is_on_disk() { @keeps(old self, stored) }
  }

  keys = @buffers.keys()
  for key in keys { @close(key, edit writer) }
}

fn Batch.close(edit self, key: GroupKey, edit writer: Writer) {
  claim every left, _ in @buffers { left != key and (old @buffers).has(left) }
  claim every stored: Stored {
    if succeeds and stored.is_on_disk() { @keeps(old self, stored) }
  }

  buffer = @buffers.swap_remove(key) else panic("only an open file is closed")
  @buffered_bytes -= buffer.contents.size
  @files.push(writer.save(Group { rule: @rule, key }, buffer))
}
