// Tidying, which moves rows into fewer or better grouped files.
import ./batch { Batch }
import ./commit { Outcome, Transaction }
import ./filter { Filter }
import ./manifest { Change, Snapshot }
import ./row_files { RowFile, Writer }
import ./rule { Rule }
import ./skipping { Group }

// Merges the small files of each group. With `regroups`, it also moves the rows in files of other
// rules into the current rule's groups. The filter only chooses files, which are moved whole.
pub fn tidy(edit transaction: Transaction, filter: Filter, regroups: Bool) -> Outcome {
  folder = transaction.folder
  transaction.commit((snapshot, edit writer) => {
    var change = Change { action: :tidy }
    for merge in choose_merges(snapshot, filter, regroups) {
      change.removed.extend(merge.files)
      change.rewritten.append(merge.write(folder, edit writer))
    }

    change
  })
}

// Files to rewrite together, and the rule to group their rows by.
data Merge { files: List<RowFile>, rule: Rule }

fn Merge.write(self, folder: Path, edit writer: Writer) -> List<RowFile> {
  var batch = Batch.new(@rule)
  for file in @files {
    var reader = file.open(folder)
    while reader.next() is some(row) { batch.add(row, edit writer) }
  }

  batch.finish(edit writer)
}

// A merge of one group leaves at most one small file, so tidying again finds nothing to do there.
fn choose_merges(snapshot: Snapshot, filter: Filter, regroups: Bool) -> List<Merge> {
  var outdated = List<RowFile>(), small = Map<Group, List<RowFile>>()
  for file in row_files.to_read(snapshot.files, filter) {
    if regroups and file.group.rule != snapshot.rule {
      outdated.push(file)
    } else if file.size < snapshot.full_size {
      small.get_or_insert(file.group, []).push(file)
    }
  }

  var merges = List<Merge>()
  for group, files in small {
    if files.size > 1 { merges.push(Merge { files, rule: group.rule }) }
  }

  if not outdated.is_empty() { merges.push(Merge { files: outdated, rule: snapshot.rule }) }
  merges
}
