// The jobs that decide which manifests are kept.
import ./commit { Outcome, Transaction }
import ./history
import ./manifest { Change, Pin }
import ./problem { Problem }
import ./rule { Positive }

pub fn expire(edit transaction: Transaction, before: Positive) -> Outcome {
  history.refuse_future(before, transaction.snapshot.number)
  transaction.commit((snapshot, _) => {
    raises = before > snapshot.cutoff
    Change { action: :expire, upkeep: if raises { :expire(before) } else { none } }
  })
}

// Keeps every manifest that was the latest at some time within `period`. Jobs' clocks may disagree,
// so the times needn't be in order, and the search has to start from the first manifest.
pub fn expire_older(edit transaction: Transaction, period: Duration) -> Outcome {
  now = Clock.now()
  var before: Positive = 1
  for number in 1..=transaction.snapshot.number {
    if now - history.read_manifest(transaction.folder, number).time < period { break }
    before = number
  }

  expire(edit transaction, before)
}

pub fn pin(edit transaction: Transaction, name: Str, number: Positive) -> Outcome {
  if not is_pin_name(name) {
    fail Problem.invalid("a pin's name has to be ASCII letters, digits, - and _")
  }

  if transaction.snapshot.pin_named(name) is some(taken) {
    fail Problem.invalid("there's already a pin {name}, on manifest {taken.number}")
  }

  history.refuse_future(number, transaction.snapshot.number)
  if transaction.snapshot.has_expired(number) { fail history.expired(number) }

  change = Change { action: :pin, upkeep: :pin(Pin { name, number }) }
  transaction.commit((snapshot, _) => {
    if snapshot.has_expired(number) {
      fail Problem.conflict("conflict: manifest {number} expired while this job ran")
    }

    if not snapshot.can_apply(change) {
      fail Problem.conflict("conflict: another job has added a pin {name}")
    }

    change
  })
}

fn is_pin_name(name: Str) -> Bool {
  not name.is_empty()
    and name.bytes.all(byte => byte is 'a'..='z' | 'A'..='Z' | '0'..='9' | '-' | '_')
}

pub fn unpin(edit transaction: Transaction, name: Str) -> Outcome {
  found = transaction.snapshot.pin_named(name) else fail Problem.invalid("there's no pin {name}")

  change = Change { action: :unpin, upkeep: :unpin(found) }
  transaction.commit((snapshot, _) => {
    if not snapshot.can_apply(change) {
      fail Problem.conflict("conflict: another job has removed the pin {name}")
    }

    change
  })
}
