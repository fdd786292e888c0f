// The words in which claims speak of the rows in files. Nothing here ever runs.
import ./encoding { encoded }
import ./filter { Filter }
import ./row_files { RowFile, Writer }
import ./value { Row }

// The rows of each file, by its name. A proof can't see the disk, so a claim about rows is made for
// every Stored that `is_on_disk`.
pub data Stored { files: Map<Text, List<Row>> }

pub spec fn Stored.rows(self, file: RowFile) -> [Row] { @rows_named(file.name) }

pub spec fn Stored.rows_named(self, name: Text) -> [Row] {
  claim every row in result { row.size <= Size.max_items() }

  @files.get(name) else []
}

// Whether every file that has been read or written so far had these rows.
pub spec fn Stored.is_on_disk(self) -> Bool {
  (every RowFile.read(file, _) returned contents {
    contents == encoded(@rows(file)) and file.row_count == @rows(file).size
  }) and every Writer.save(_, _, buffer) returned file { buffer.rows == @rows(file) }
}

// How many times the row is in these files.
pub spec fn Stored.count(self, files: [RowFile], row: Row) -> Int {
  files.sum(file => @rows(file).count_of(row))
}

// Whether the file has the group and the number of rows that its entry says.
pub spec fn Stored.fits(self, file: RowFile) -> Bool {
  @rows(file).size == file.row_count and every row in @rows(file) { file.group.has(row) }
}

pub spec fn Stored.fits_all(self, files: [RowFile]) -> Bool {
  every file in files { @fits(file) }
}

// Whether the copies have each row as many times as the originals, and in its own group.
pub spec fn Stored.is_copy(self, copies: [RowFile], originals: [RowFile]) -> Bool {
  @fits_all(copies) and every row: Row { @count(copies, row) == @count(originals, row) }
}

pub spec fn Stored.has(self, files: [RowFile], row: Row) -> Bool {
  any file in files { @rows(file).has(row) }
}

pub spec fn Stored.has_no_match(self, file: RowFile, filter: Filter) -> Bool {
  every row in @rows(file) { not filter.matches(row) }
}
