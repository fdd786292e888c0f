// Decides whether a commit that beat a job is a real conflict. The files' groups rule out most
// commits, and for the rest, the rows themselves decide, unless they were lost.
import ./filter { Filter }
import ./manifest { Change, Manifest }
import ./problem { Problem }
import ./row_files { RowFile, names_of }
import ./schema { Schema }
import ./skipping { Skipper }
import ./stored { Stored }
import ./value { Row }

// The rows that a job read or replaces: those that match `filter`, and all those in `moved_files`.
pub type Footprint { filter: Filter = :constant(false), moved_files: Set<Text> = Set() }

pub fn Footprint.new() -> Footprint { Footprint {} }

pub spec fn Footprint.has(self, row: Row) -> Bool { @filter.matches(row) }

pub spec fn Footprint.has_rows_of(self, other: Footprint) -> Bool { @filter == other.filter }

// This covers rows that would match as well as those that do, since their absence was read too.
pub fn Footprint.add_rows(edit self, take filter: Filter) {
  claim every row: Row {
    @has(row) == ((old self).has(row) or (old filter).matches(row))
  }

  @filter = :either(replace(edit @filter, :constant(false)), filter)
}

// A tidy replaces every row of the files that it removes. A change that deletes rows only depends
// on those, since it can copy their neighbors again.
pub fn Footprint.set_plan(edit self, change: Change) {
  if change.deleted is none { @moved_files = names_of(change.removed) }
}

// Whether the commit added this row to the table, or deleted it.
pub spec fn changes_row(change: Change, row: Row, schema: Schema, stored: Stored) -> Bool {
  stored.has(change.inserted, row)
    or (stored.has(change.removed, row)
      and change.deleted_filter(schema) is some(filter)
      and filter.matches(row))
}

// Fails with :conflict if the winner changed any of the rows, or may have dropped one.
pub fn Footprint.check(edit self, folder: Path, schema: Schema, winner: Manifest) {
  // A winner passes only if it added and deleted none of the rows that the job read or replaces.
  claim every stored: Stored {
    if succeeds
        and stored.is_on_disk()
        and stored.fits_all(winner.change.inserted)
        and stored.fits_all(winner.change.removed) {
      every row: Row {
        not (@has(row) and changes_row(winner.change, row, schema, stored))
      }
    }
  }

  // Nor may it delete from a file whose rows the job moves, wherever other tidies have put those.
  spec took_rows = winner.change.removed.any(file => (old @moved_files).has(file.name))
  claim if succeeds and took_rows {
    winner.change.deleted is none
      and every file in winner.change.rewritten { @moved_files.has(file.name) }
  }

  // A drop, which adds no file, is refused just when the job moves its file or can't skip it.
  spec is_drop = winner.change.action is :drop
  claim if is_drop and winner.change.inserted.is_empty() {
    if took_rows or not row_files.to_read(winner.change.removed, @filter).is_empty() {
      fails Problem.conflict(_)
    } else {
      succeeds
    }
  }

  // So whichever rows of its group the file held, a job that passes read and replaces none of them.
  claim if is_drop and succeeds {
    every file in winner.change.removed {
      every row: Row { not (file.group.has(row) and @has(row)) }
    }
  }

  // There's no other reason for a conflict.
  claim every stored: Stored {
    if not is_drop and fails Problem.conflict(_) and stored.is_on_disk() {
      (took_rows and winner.change.deleted is not none) or any row: Row {
        @has(row) and changes_row(winner.change, row, schema, stored)
      }
    }
  }

  // The footprint never shrinks.
  claim @filter == old @filter and @moved_files.has_all(old @moved_files)

  if has_match(folder, winner.change.inserted, @filter) { fail conflict(winner, "added") }

  took_moved_file = winner.change.removed.any(file => @moved_files.has(file.name))
  if winner.change.action is :drop {
    if took_moved_file or not row_files.to_read(winner.change.removed, @filter).is_empty() {
      fail conflict(winner, "may have dropped")
    }

    return
  }

  if winner.change.deleted is none {
    // Another tidy changes no rows, but later winners will find this job's in its new files.
    if took_moved_file { @moved_files.add_all(names_of(winner.change.rewritten)) }
    return
  }

  deleted = winner.change.deleted_filter(schema)
    else fail Problem.damaged("manifest {winner.number} has a filter that can't be read")

  if took_moved_file or has_match(folder, winner.change.removed, :both(deleted, @filter)) {
    fail conflict(winner, "deleted")
  }
}

fn has_match(folder: Path, files: [RowFile], filter: Filter) -> Bool {
  claim never fails Problem.conflict(_)
  claim every stored: Stored {
    if succeeds and stored.is_on_disk() {
      if result {
        any row: Row { stored.has(files, row) and filter.matches(row) }
      } else if stored.fits_all(files) {
        every file in files { stored.has_no_match(file, filter) }
      }
    }
  }

  var skipper = Skipper.new(filter)
  for file in files {
    if not skipper.skips(file.group) and file.count_matches(folder, filter) > 0 { return true }
  }

  false
}

fn conflict(winner: Manifest, verb: Str) -> Problem {
  :conflict("conflict: manifest {winner.number} {verb} rows that this job depends on")
}
