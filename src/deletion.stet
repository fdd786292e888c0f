// Takes the rows that match a filter out of their files, by copying the other rows to new ones.
import ./batch { Batch }
import ./filter { Filter }
import ./row_files { RowFile, Writer }
import ./skipping { Skipper }
import ./stored { Stored }
import ./value { Row }

pub type Deletion {
  folder: Path,
  pub readonly filter: Filter,
  // These are kept between attempts, so that a retry only works on the files that are new to it.
  replacements: Map<Text, Replacement> = Map(),
}

type Replacement = not_needed | files(List<RowFile>)

pub data Rewrite { removed: List<RowFile> = [], rewritten: List<RowFile> = [] }

// Whether the new files have each row of the old ones as many times, except for those that match.
spec fn Rewrite.drops_just(self, filter: Filter, stored: Stored) -> Bool {
  stored.fits_all(@rewritten) and every row: Row {
    stored.count(@rewritten, row)
      == if filter.matches(row) { 0 } else { stored.count(@removed, row) }
  }
}

spec fn Replacement.is_right(self, rows: [Row], filter: Filter, stored: Stored) -> Bool {
  match self {
    :not_needed => every row in rows { not filter.matches(row) }
    :files(survivors) => stored.fits_all(survivors) and every row: Row {
      stored.count(survivors, row) == if filter.matches(row) { 0 } else { rows.count_of(row) }
    }
  }
}

// This is true of a new Deletion, and each `plan` keeps it true.
spec fn Deletion.is_right(self, stored: Stored) -> Bool {
  every name, replacement in @replacements {
    replacement.is_right(stored.rows_named(name), @filter, stored)
  }
}

pub fn Deletion.new(folder: Path, filter: Filter) -> Deletion {
  claim result.filter == filter and every stored: Stored { result.is_right(stored) }

  Deletion { folder, filter }
}

pub fn Deletion.plan(edit self, files: [RowFile], edit writer: Writer) -> Rewrite {
  claim @filter == old @filter

  // No other row is lost, doubled or put in the wrong group.
  claim every stored: Stored {
    if succeeds and stored.is_on_disk() and (old self).is_right(stored) {
      @is_right(stored) and result.drops_just(@filter, stored)
    }
  }

  // No matching row is left behind.
  claim every stored: Stored {
    if succeeds and stored.is_on_disk() and (old self).is_right(stored) and stored.fits_all(files) {
      every file in files {
        result.removed.has(file) or stored.has_no_match(file, @filter)
      }
    }
  }

  var rewrite = Rewrite {}, skipper = Skipper.new(@filter)
  for file in files {
    invariant every stored: Stored {
      if stored.is_on_disk() and (old self).is_right(stored) {
        @is_right(stored) and rewrite.drops_just(@filter, stored)
      }
    }

    if skipper.skips(file.group) { continue }
    if not @replacements.has(file.name) {
      @replacements[file.name] = without_matches(@folder, file, @filter, edit writer)
    }

    if @replacements.get(file.name) is some(:files(survivors)) {
      rewrite.removed.push(file)
      rewrite.rewritten.extend(survivors)
    }
  }

  rewrite
}

// The rows that are left stay under the file's own rule, so one file never becomes many.
fn without_matches(
  folder: Path,
  file: RowFile,
  filter: Filter,
  edit writer: Writer,
) -> Replacement {
  claim every stored: Stored {
    if succeeds and stored.is_on_disk() { result.is_right(stored.rows(file), filter, stored) }
  }

  count = file.count_matches(folder, filter)
  if count == 0 { return :not_needed }
  if count == file.row_count { return :files([]) }

  var batch = Batch.new(file.group.rule)
  batch.add_file(folder, file, edit writer, without: filter)
  :files(batch.finish(edit writer))
}
