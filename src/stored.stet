// The words in which claims speak of the rows in files. Nothing here is compiled.
import ./encoding { encoded }
import ./row_files { RowFile }
import ./value { Row }

// The rows of each file, by its name. A proof can't see the disk, so a claim about rows is made for
// every Stored that `is_on_disk`.
pub spec data Stored { files: SpecMap<Text, List<Row>> }

pub spec fn Stored.rows(self, file: RowFile) -> [Row] { @files.get(file.name) else [] }

// Whether every file that has been read so far had these rows.
pub spec fn Stored.is_on_disk(self) -> Bool {
  every RowFile.read(file, _) returned contents { contents == encoded(@rows(file)) }
}
