// Which manifests can still be read, and the commits that change that. This touches no files.
import ./rule { Positive }

pub data Retention { cutoff: Positive = 1 }

// What a commit that changes no rows does to the table's history.
pub type Upkeep = | expire(before: Positive)

pub fn Retention.has_expired(self, number: Int) -> Bool { number < @cutoff }

// Whether this may be committed after the manifest `latest`.
pub fn Retention.allows(self, upkeep: Upkeep, latest: Int) -> Bool {
  match upkeep {
    :expire(before) => @cutoff < before <= latest
  }
}

pub fn Retention.after(self, upkeep: Upkeep) -> Retention {
  match upkeep {
    :expire(before) => Retention { ..self, cutoff: before }
  }
}
