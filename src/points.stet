// The things in the tank that a register can be tied to, and their names in a map file.
import ./controls { Control }
import ./plant { Plant }
import ./tank { Tank }
import ./trips { Trip }
import ./units { Amount, Fine, to_amount }

pub type Reading = level | volume | temperature | concentration

// `trips` shows a bit for each latched trip, and writing those bits to `reset` resets them.
pub type Point = reading(Reading) | control(Control) | trips | reset

pub table trip_bit(trip: Trip) -> u16 {
  :high_level => 1
  :dry_heater => 2
  :overheat   => 4
}

// Whether a map file calls the point by this name.
pub spec fn Point.is_called(self, name: Str, plant: Plant) -> Bool {
  match self {
    :control(:inlet(index)) => index < plant.inlets.size
      and name.strip_prefix("inlet.") is some(rest)
      and plant.inlets[index].name == rest
    :control(:drain) => name == "drain"
    :control(:stirrer) => name == "stirrer"
    :control(:heater) => name == "heater"
    :reading(:level) => name == "level"
    :reading(:volume) => name == "volume"
    :reading(:temperature) => name == "temperature"
    :reading(:concentration) => name == "concentration"
    :trips => name == "trips"
    :reset => name == "reset"
  }
}

pub fn Point.named(name: Str, plant: Plant) -> Point? {
  claim if result is some(point) { point.is_called(name, plant) }
  claim if result is none {
    every point: Point { not point.is_called(name, plant) }
  }

  if name.strip_prefix("inlet.") is some(inlet_name) {
    return :control(:inlet(try plant.inlets.find_where(inlet => inlet.name == inlet_name)))
  }

  match name {
    "drain" => :control(:drain)
    "stirrer" => :control(:stirrer)
    "heater" => :control(:heater)
    "trips" => :trips
    "reset" => :reset
    else => :reading(try Reading.from_name(name))
  }
}

pub fn Point.exists_in(self, plant: Plant) -> Bool {
  if self is :control(:inlet(index)) { index < plant.inlets.size } else { true }
}

pub fn Point.is_writable(self) -> Bool {
  claim result == (self is not :reading(_) | :trips)

  self is :control(_) | :reset
}

// A point's value runs from 0 to this.
pub fn Point.top(self, plant: Plant) -> Amount {
  claim 0 <= result <= 1_000_000
  claim if self is :trips | :reset { result == 7 }
  claim if self is :reading(:volume) { result == plant.capacity_litres }
  claim if self is not :trips | :reset | :reading(:volume) { result == 100 }

  match self {
    :reading(:volume) => plant.capacity_litres
    :reading(:level | :temperature | :concentration) | :control(_) => 100
    :trips | :reset => 7  // That is every trip's bit.
  }
}

pub fn Point.value(self, tank: Tank) -> Amount {
  require @exists_in(tank.plant)
  claim never panics
  claim 0 <= result <= @top(tank.plant)

  // The level is the volume's share of the capacity, to the nearest billionth of a percent.
  spec capacity = tank.plant.capacity_litres.units
  claim if self is :reading(:level) {
    2 * (result.units * capacity - 100_000_000_000 * tank.liquid.litres.units).abs() <= capacity
  }

  claim if self is :reading(:volume) { result == tank.liquid.litres }
  claim if self is :reading(:temperature) { is_nearest(result, tank.probe.celsius) }
  claim if self is :reading(:concentration) { is_nearest(result, tank.probe.concentration) }
  claim if self is :control(control) { result == tank.controls.get(control) }
  claim if self is :reset { result == 0 }
  claim if self is :trips {
    any bits in 0..8 {
      result.units == bits * 1_000_000_000 and are_bits_of(bits, tank.trips)
    }
  }

  match self {
    :reading(:level) => Amount.from_ratio(
      100 * tank.liquid.litres.units,
      tank.plant.capacity_litres.units,
      :half_even,
    ) else never
    :reading(:volume) => tank.liquid.litres
    :reading(:temperature) => to_amount(tank.probe.celsius)
    :reading(:concentration) => to_amount(tank.probe.concentration)
    :control(control) => tank.controls.get(control)
    :trips => Amount(1) * bits_of(tank.trips)
    :reset => 0  // So a caller who writes back a block that it has read resets nothing.
  }
}

// Whether the amount is the fine value, to the nearest billionth.
spec fn is_nearest(amount: Amount, fine: Fine) -> Bool {
  (amount.units * 10_000_000 - fine.units).abs() <= 5_000_000
}

// The bits are those of README.md's table of trips.
pub spec fn names_trip(bits: Int, trip: Trip) -> Bool {
  match trip {
    :high_level => bits % 2 == 1
    :dry_heater => bits / 2 % 2 == 1
    :overheat => bits / 4 % 2 == 1
  }
}

pub spec fn are_bits_of(bits: Int, trips: Set<Trip>) -> Bool {
  every trip: Trip { trips.has(trip) == names_trip(bits, trip) }
}

fn bits_of(trips: Set<Trip>) -> Int {
  claim 0 <= result <= 7, are_bits_of(result, trips)

  Trip.all.sum(trip => if trips.has(trip) { Int(trip_bit(trip)) } else { 0 })
}

pub fn trips_in(bits: u16) -> Set<Trip> {
  claim are_bits_of(bits, result)

  Set.of(Trip.all.filter(trip => (bits & trip_bit(trip)) != 0))
}
