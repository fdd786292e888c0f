// The jobs that decide which manifests are kept.
import ./commit { Outcome, Transaction }
import ./manifest { Change }
import ./problem { Problem }
import ./rule { Positive }

pub fn expire(edit transaction: Transaction, before: Positive) -> Outcome {
  latest = transaction.snapshot.number
  if before > latest {
    fail Problem.invalid("there's no manifest {before}: the latest is {latest}")
  }

  transaction.commit((snapshot, _) => {
    raises = before > snapshot.retention.cutoff
    Change { action: :expire, upkeep: if raises { :expire(before) } else { none } }
  })
}
