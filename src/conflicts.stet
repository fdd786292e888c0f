// Decides whether a commit that beat a job is a real conflict. The files' groups rule out most
// commits, and for the rest, the rows themselves decide.
import ./filter { Filter }
import ./filter_syntax
import ./manifest { Change, Manifest }
import ./problem { Problem }
import ./row_files { RowFile, names_of }
import ./schema { Schema }

// The rows that a job read or replaces: those that match `filter`, and all those in `moved_files`.
pub type Footprint { filter: Filter = :constant(false), moved_files: Set<Text> = Set() }

pub fn Footprint.new() -> Footprint { Footprint {} }

// This covers rows that would match as well as those that do, since their absence was read too.
pub fn Footprint.add_rows(edit self, take filter: Filter) {
  @filter = :either(replace(edit @filter, :constant(false)), filter)
}

// A tidy replaces every row of the files that it removes. A change that deletes rows only depends
// on those, since it can copy their neighbors again.
pub fn Footprint.set_plan(edit self, change: Change) {
  if change.deleted is none { @moved_files = names_of(change.removed) }
}

// Fails with :conflict if the winner changed any of the rows.
pub fn Footprint.check(edit self, folder: Path, schema: Schema, winner: Manifest) {
  if has_match(folder, winner.change.inserted, @filter) { fail conflict(winner, "added") }

  took_moved_file = winner.change.removed.any(file => @moved_files.has(file.name))
  text = winner.change.deleted else {
    // Another tidy changes no rows, but later winners will find this job's in its new files.
    if took_moved_file { @moved_files.add_all(names_of(winner.change.rewritten)) }
    return
  }

  deleted = filter_syntax.parse(text, schema) catch _ {
    fail Problem.damaged("manifest {winner.number} has a filter that can't be read")
  }

  if took_moved_file or has_match(folder, winner.change.removed, :both(deleted, @filter)) {
    fail conflict(winner, "deleted")
  }
}

fn has_match(folder: Path, files: [RowFile], filter: Filter) -> Bool {
  row_files.to_read(files, filter).any(file => file.count_matches(folder, filter) > 0)
}

fn conflict(winner: Manifest, verb: Str) -> Problem {
  :conflict("conflict: manifest {winner.number} {verb} rows that this job depends on")
}
