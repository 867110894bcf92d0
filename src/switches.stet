// A switch turns on at one mark of a reading and off at another, so it has to follow every tick.
import ./points { Point, Reading }
import ./tank { Tank }
import ./units { Amount }

pub data Switch { reading: Reading, on_at: Amount, off_at: Amount } where on_at != off_at

fn Switch.is_on_at(self, value: Amount, was_on: Bool) -> Bool {
  if @on_at > @off_at {
    value >= @on_at or (was_on and value > @off_at)
  } else {
    value <= @on_at or (was_on and value < @off_at)
  }
}

// Switches with the same reading and marks always agree, so they share a place in `switches_on`.
pub fn judge(switches: [Switch], tank: Tank, edit switches_on: Set<Switch>) {
  for switch in switches {
    was_on = switches_on.has(switch)
    is_on = switch.is_on_at(Point.reading(switch.reading).value(tank), was_on)
    if is_on and not was_on { switches_on.add(switch) }
    if was_on and not is_on { switches_on.swap_remove(switch) }
  }
}
