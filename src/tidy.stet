// Tidying, which moves rows into fewer or better grouped files.
import ./batch { Batch }
import ./commit { Outcome, Transaction }
import ./filter { Filter }
import ./history
import ./manifest { Change, Snapshot }
import ./row_files { RowFile, Writer }
import ./rule { Rule }
import ./skipping { Group }
import ./stored { Stored }
import ./value { Row }

// Merges the small files of each group. With `regroups`, it also moves the rows in files of other
// rules into the current rule's groups. The filter only chooses files, which are moved whole.
pub fn tidy(edit transaction: Transaction, filter: Filter, regroups: Bool) -> Outcome {
  // It commits just what `write_merges` returned.
  claim before history.try_claim(_, manifest) {
    any write_merges(_, _, _) returned change {
      change == manifest.change and change.action is :tidy
    }
  }

  transaction.depend_on_base()
  folder = transaction.folder
  transaction.commit((snapshot, edit writer) => {
    write_merges(folder, choose_merges(snapshot, filter, regroups), edit writer)
  })
}

spec fn only_moves_rows(change: Change, stored: Stored) -> Bool {
  change.inserted.is_empty()
    and change.deleted is none
    and change.new_rule is none
    and change.upkeep is none
    and stored.is_copy(change.rewritten, change.removed)
}

fn write_merges(folder: Path, merges: [Merge], edit writer: Writer) -> Change {
  // The new files have each row as many times as those that they replace.
  claim every stored: Stored {
    if succeeds and stored.is_on_disk() { only_moves_rows(result, stored) }
  }

  var change = Change { action: :tidy }
  for merge in merges {
    change.removed.extend(merge.files)
    change.rewritten.append(merge.write(folder, edit writer))
  }

  change
}

// Files to rewrite together, and the rule to group their rows by.
data Merge { files: List<RowFile>, rule: Rule }

fn Merge.write(self, folder: Path, edit writer: Writer) -> List<RowFile> {
  claim every stored: Stored {
    if succeeds and stored.is_on_disk() { stored.is_copy(result, @files) }
  }

  var batch = Batch.new(@rule)
  for at, file in @files {
    invariant every stored: Stored {
      if stored.is_on_disk() {
        batch.fits(stored)
          and every row: Row { batch.count(stored, row) == stored.count(@files[..at], row) }
      }
    }

    batch.add_file(folder, file, edit writer, without: :constant(false))
  }

  batch.finish(edit writer)
}

// A merge of one group leaves at most one small file, so tidying again finds nothing to do there.
fn choose_merges(snapshot: Snapshot, filter: Filter, regroups: Bool) -> List<Merge> {
  var outdated = List<RowFile>(), small = Map<Group, List<RowFile>>()
  for file in row_files.to_read(snapshot.files, filter) {
    if regroups and file.group.rule != snapshot.rule {
      outdated.push(file)
    } else if file.size < snapshot.full_size {
      small.get_or_insert(file.group, []).push(file)
    }
  }

  var merges = List<Merge>()
  for group, files in small {
    if files.size > 1 { merges.push(Merge { files, rule: group.rule }) }
  }

  if not outdated.is_empty() { merges.push(Merge { files: outdated, rule: snapshot.rule }) }
  merges
}
