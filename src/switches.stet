// A switch turns on at one mark of a reading and off at another, so it has to follow every tick.
import ./points { Point, Reading }
import ./tank { Tank }
import ./units { Amount }

pub data Switch { reading: Reading, on_at: Amount, off_at: Amount } where on_at != off_at

// How the tank's reading leaves the switch, or none if it's between the marks.
pub spec fn Switch.verdict(self, tank: Tank) -> Bool? {
  value = Point.reading(@reading).value(tank)
  if @off_at < @on_at <= value or value <= @on_at < @off_at { return true }
  if @on_at < @off_at <= value or value <= @off_at < @on_at { return false }
  none
}

// Whether each switch has followed this tank's reading, or stayed as it was between its marks.
pub spec fn have_followed(
  switches: [Switch],
  tank: Tank,
  before: Set<Switch>,
  after: Set<Switch>,
) -> Bool {
  every switch in switches {
    after.has(switch) == (switch.verdict(tank) else before.has(switch))
  }
}

fn Switch.is_on_at(self, value: Amount, was_on: Bool) -> Bool {
  if @on_at > @off_at {
    value >= @on_at or (was_on and value > @off_at)
  } else {
    value <= @on_at or (was_on and value < @off_at)
  }
}

// Switches with the same reading and marks always agree, so they share a place in `switches_on`.
pub fn judge(switches: [Switch], tank: Tank, edit switches_on: Set<Switch>) {
  claim never panics
  claim have_followed(switches, tank, old switches_on, switches_on)

  for at, switch in switches {
    invariant have_followed(switches[..at], tank, old switches_on, switches_on)
    invariant every other: Switch {
      other.verdict(tank) is not none or switches_on.has(other) == (old switches_on).has(other)
    }

    was_on = switches_on.has(switch)
    is_on = switch.is_on_at(Point.reading(switch.reading).value(tank), was_on)
    if is_on and not was_on { switches_on.add(switch) }
    if was_on and not is_on { switches_on.swap_remove(switch) }
  }
}
