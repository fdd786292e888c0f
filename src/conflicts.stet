// Decides whether a commit that beat a job is a real conflict. The files' groups rule out most
// commits, and for the rest, the rows themselves decide.
import ./filter { Filter }
import ./filter_syntax
import ./manifest { Manifest }
import ./problem { Problem }
import ./row_files { RowFile }
import ./schema { Schema }

// The rows that a job read or replaces.
pub type Footprint { filter: Filter = :constant(false) }

pub fn Footprint.new() -> Footprint { Footprint {} }

// This covers rows that would match as well as those that do, since their absence was read too.
pub fn Footprint.add_rows(edit self, take filter: Filter) {
  @filter = :either(replace(edit @filter, :constant(false)), filter)
}

// Fails with :conflict if the winner changed any of the rows.
pub fn Footprint.check(self, folder: Path, schema: Schema, winner: Manifest) {
  if has_match(folder, winner.change.inserted, @filter) { fail conflict(winner, "added") }

  text = winner.change.deleted else return
  deleted = filter_syntax.parse(text, schema) catch _ {
    fail Problem.damaged("manifest {winner.number} has a filter that can't be read")
  }

  if has_match(folder, winner.change.removed, :both(deleted, @filter)) {
    fail conflict(winner, "deleted")
  }
}

fn has_match(folder: Path, files: [RowFile], filter: Filter) -> Bool {
  row_files.to_read(files, filter).any(file => file.count_matches(folder, filter) > 0)
}

fn conflict(winner: Manifest, verb: Str) -> Problem {
  :conflict("conflict: manifest {winner.number} {verb} rows that this job depends on")
}
