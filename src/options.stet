// The command line. Its comments are the help text.
import cli
import ./rule { Positive }

// Keeps a table of rows in a folder, which several jobs can change at once.
pub data Options { folder: cli.File, command: Command }

pub type Command =
  | create(columns: Text, Create)  // make a table, with columns such as id:int,who:text,day:date
  | append(file: cli.File?, Write, Expected)  // add the rows of a CSV file, or of standard input
  // replace the rows that match with new ones
  | overwrite(filter: Text, file: cli.File?, Write, Expected)
  | delete(filter: Text, Write)  // delete the rows that match
  | drop(file: Text, Labeled)  // give up a missing or damaged row file, named as `files` prints it
  | rollback(manifest: Positive, Rollback)  // go back to the row files of an earlier manifest
  | tidy(Tidy)  // merge each group's small files
  | set_rule(rule: Text, Write)  // change how new rows are grouped
  | expire(Expire)  // give up the manifests before a cutoff, unless they're pinned
  | pin(name: Text, manifest: Positive, Labeled)  // keep a manifest readable, whatever the cutoff
  | unpin(name: Text, Labeled)  // remove a pin
  | sweep(Sweep)  // remove the row files that only expired manifests list
  | scan(Read)  // print rows as CSV
  | explain(Read)  // print a filter's translation for each rule, and how many files it skips
  | files(Read)  // list the files that a scan would read, as CSV
  | show  // print the columns, the rule and the table's size
  | log  // list the commits, as CSV
  | latest  // print the latest manifest's number

pub data Create {
  rule: Text = "",                 // how to group rows, such as "month(day), bucket(who, 16)"
  file_size: Positive = 16 << 20,  // close a row file once it has this many bytes
}

pub data Write {
  label: Text = "",   // a name for this job in the log
  base: Positive?,    // the manifest that this job worked from, if not the latest
  reads: List<Text>,  // rows that it read there, which nobody may have changed since
} where reads.is_empty() or base is not none, "--read needs --base, the manifest that was read"

pub data Expected {
  rows: Size?,  // refuse the input unless it has this many rows, and ends with a line ending
}

pub data Labeled {
  label: Text = "",  // a name for this job in the log
}

pub data Rollback {
  label: Text = "",  // a name for this job in the log
  base: Positive?,   // the manifest to start from, if not the latest
}

pub data Tidy {
  filter: Text = "true",  // only tidy the files that this filter can't skip
  regroup: Bool,          // also rewrite files of earlier rules, by the current one
  label: Text = "",       // a name for this job in the log
  base: Positive?,        // the manifest to start from, if not the latest
}

pub data Expire {
  before: Positive?,  // the first manifest to keep
  days: Count?,       // keep every manifest that was the latest in the last D days
  label: Text = "",   // a name for this job in the log
} where (before is none) != (days is none), "expire needs either --before or --days, and not both"

pub type Count = Int where it >= 0

pub data Sweep {
  leftovers: Count?,  // also remove what killed jobs left, if it's at least this many hours old
  dry_run: Bool,      // only print how much would be removed
}

pub data Read {
  at: Positive?,          // read this manifest, and not the latest
  filter: Text = "true",  // such as "day >= 2027-01-01 and who in ('ann', 'bo')"
}

pub Options is cli.Cli { folder as "TABLE", command as "COMMAND" }
pub Create is cli.Cli { rule as "--rule RULE" }
pub Write is cli.Cli { reads as "--read FILTER" }
pub Expected is cli.Cli
pub Labeled is cli.Cli
pub Rollback is cli.Cli
pub Tidy is cli.Cli { filter as "--where FILTER" }
pub Expire is cli.Cli { days as "--days D" }
pub Sweep is cli.Cli { leftovers as "--leftovers HOURS" }
pub Read is cli.Cli { filter as "--where FILTER" }
