// The ways that a command can fail, apart from a failed file operation. Each holds its message.
pub type Problem =
  | invalid(Text)      // An argument or an input row is wrong, or a manifest has expired.
  | damaged(Text)      // One of the table's files isn't as it was written.
  | unsupported(Text)  // The disk can't keep two jobs from winning one number.
  | unfinished(Text)   // A sweep couldn't remove some of its files.
  | conflict(Text)     // Another commit changed or took away what the job depends on.
  | unsure(Text)       // The disk failed just as the job committed, so it may have or may not.
