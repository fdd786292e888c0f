// Which manifests can still be read, and the commits that change that. This touches no files.
import ./rule { Positive }

pub data Retention { cutoff: Positive = 1, pins: List<Pin> = [] }
pub data Pin { name: Text, number: Positive }

// What a commit that changes no rows does to the table's history.
pub type Upkeep =
  | expire(before: Positive)
  | pin(Pin)
  | unpin(Pin)
  | sweep(leftovers: List<Text>)  // No later commit may add the files with these names.

pub fn Retention.has_expired(self, number: Int) -> Bool {
  number < @cutoff and not @pins.any(pin => pin.number == number)
}

pub fn Retention.oldest_kept(self) -> Positive {
  min(@cutoff, @pins.map(pin => pin.number).min() else @cutoff)
}

pub fn Retention.pin_named(self, name: Str) -> Pin? { @pins.first_where(pin => pin.name == name) }

// Whether this may be committed after the manifest `latest`.
pub fn Retention.allows(self, upkeep: Upkeep, latest: Int) -> Bool {
  match upkeep {
    :expire(before) => @cutoff < before <= latest
    :pin(pin) =>
      @pin_named(pin.name) is none and pin.number <= latest and not @has_expired(pin.number)
    :unpin(pin) => @pins.has(pin)
    :sweep(_) => true
  }
}

// Whether this is just what the upkeep makes of the previous state.
pub spec fn Retention.follows(self, previous: Retention, upkeep: Upkeep?) -> Bool {
  @cutoff == (if upkeep is some(:expire(before)) { before } else { previous.cutoff })
    and @pins == match upkeep {
      some(:pin(pin)) => previous.pins + [pin]
      some(:unpin(pin)) => previous.pins.filter(other => other != pin)
      else => previous.pins
    }
}

pub fn Retention.apply(edit self, upkeep: Upkeep) {
  claim @follows(old self, upkeep)

  match upkeep {
    :expire(before) => @cutoff = before
    :pin(pin) => @pins.push(pin)
    :unpin(pin) => @pins.retain(other => other != pin)
    :sweep(_) => {}
  }
}
