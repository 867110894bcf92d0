// The things in the tank that a register can be tied to, and their names in a map file.
import ./plant { Plant }
import ./tank { Control, Tank, Trip }
import ./units { Amount }

pub type Reading = level | volume | temperature | concentration

// `trips` shows a bit for each latched trip, and writing those bits to `reset` resets them.
pub type Point = reading(Reading) | control(Control) | trips | reset

pub table trip_bit(trip: Trip) -> u16 {
  :high_level => 1
  :dry_heater => 2
  :overheat   => 4
}

pub fn Point.named(name: Str, plant: Plant) -> Point? {
  if name.strip_prefix("inlet.") is some(inlet_name) {
    return :control(:inlet(try plant.inlets.find_where(inlet => inlet.name == inlet_name)))
  }

  match name {
    "drain" => :control(:drain)
    "stirrer" => :control(:stirrer)
    "heater" => :control(:heater)
    "trips" => :trips
    "reset" => :reset
    else => :reading(try Reading.from_name(name))
  }
}

pub fn Point.is_writable(self) -> Bool { self is :control(_) | :reset }

// A point's value runs from 0 to this.
pub fn Point.top(self, plant: Plant) -> Amount {
  match self {
    :reading(:volume) => plant.capacity_litres
    :reading(:level | :temperature | :concentration) | :control(_) => 100
    :trips | :reset => bits_of(Trip.all)
  }
}

pub fn Point.value(self, tank: Tank) -> Amount {
  match self {
    :reading(:level) => Amount.from_ratio(
      100 * tank.liquid.litres.units,
      tank.plant.capacity_litres.units,
      :half_even,
    ) else panic("the level is at most 100")
    :reading(:volume) => tank.liquid.litres
    :reading(:temperature) => tank.probe.celsius
    :reading(:concentration) => tank.probe.concentration
    :control(control) => tank.controls.get(control)
    :trips => bits_of(tank.trips.keys())
    :reset => 0  // So a caller who writes back a block that it has read resets nothing.
  }
}

fn bits_of(trips: [Trip]) -> Amount { Amount(1) * trips.sum(trip => Int(trip_bit(trip))) }

pub fn trips_in(bits: Amount) -> Set<Trip> {
  Set.of(Trip.all.filter(trip => (bits.to_int(:down) & Int(trip_bit(trip))) != 0))
}
