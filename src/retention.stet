// Which manifests can still be read, and the commits that change that.
part of manifest

pub data Pin { name: Text, number: Positive }

// What a commit that changes no rows does to the table's history.
pub type Upkeep =
  | expire(before: Positive)
  | pin(Pin)
  | unpin(Pin)
  | sweep(leftovers: List<Text>)  // A job that hasn't committed these files yet never may.

pub fn Snapshot.has_expired(self, number: Int) -> Bool {
  claim result == (number < @cutoff and every pin in @pins { pin.number != number })

  number < @cutoff and not @pins.any(pin => pin.number == number)
}

pub fn Snapshot.oldest_kept(self) -> Positive {
  claim result <= @cutoff and every number in 1..result { @has_expired(number) }

  min(@cutoff, @pins.map(pin => pin.number).min() else @cutoff)
}

pub fn Snapshot.pin_named(self, name: Str) -> Pin? { @pins.first_where(pin => pin.name == name) }

// Whether the next manifest may do this.
pub fn Snapshot.allows(self, upkeep: Upkeep?) -> Bool {
  match upkeep {
    some(:expire(before)) => @cutoff < before <= @number
    some(:pin(pin)) =>
      @pin_named(pin.name) is none and pin.number <= @number and not @has_expired(pin.number)
    some(:unpin(pin)) => @pins.has(pin)
    some(:sweep(_)) | none => true
  }
}

spec fn Snapshot.cutoff_after(self, upkeep: Upkeep?) -> Int {
  if upkeep is some(:expire(before)) { before } else { @cutoff }
}

spec fn Snapshot.pins_after(self, upkeep: Upkeep?) -> [Pin] {
  match upkeep {
    some(:pin(pin)) => @pins + [pin]
    some(:unpin(pin)) => @pins.filter(other => other != pin)
    else => @pins
  }
}

fn Snapshot.apply_upkeep(edit self, upkeep: Upkeep) {
  match upkeep {
    :expire(before) => @cutoff = before
    :pin(pin) => @pins.push(pin)
    :unpin(pin) => @pins.retain(other => other != pin)
    :sweep(_) => {}
  }
}
