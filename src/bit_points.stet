// The things in the tank that a coil or a discrete input can be tied to, and their names in a map
// file.
import ./controls { Control }
import ./plant { Plant }
import ./points { Point }
import ./switches { Switch }
import ./tank { Tank }
import ./trips { Trip }

pub type BitPoint =
  | control(Control)
  | reset(Trip)
  | trip(Trip)
  | cause(Trip)
  | ready(Control)
  | switch(Switch)

spec fn trip_name(trip: Trip) -> Str {
  match trip {
    :high_level => "high_level"
    :dry_heater => "dry_heater"
    :overheat => "overheat"
  }
}

// Whether a map file calls the point by this name.
pub spec fn BitPoint.is_called(self, name: Str, plant: Plant) -> Bool {
  match self {
    :control(control) => Point.control(control).is_called(name, plant)
    :reset(trip) => name.strip_prefix("reset.") == trip_name(trip)
    :trip(trip) => name.strip_prefix("trip.") == trip_name(trip)
    :cause(trip) => name.strip_prefix("cause.") == trip_name(trip)
    :ready(control) =>
      name.strip_prefix("ready.") is some(rest) and Point.control(control).is_called(rest, plant)
    :switch(switch) => Point.reading(switch.reading).is_called(name, plant)
  }
}

// This finds no switch, since that takes its marks as well as a name.
pub fn BitPoint.named(name: Str, plant: Plant) -> BitPoint? {
  claim if result is some(point) { point.is_called(name, plant) and point is not :switch(_) }
  claim if result is none {
    every point: BitPoint { point is :switch(_) or not point.is_called(name, plant) }
  }

  if name.strip_prefix("reset.") is some(rest) { return :reset(try Trip.from_name(rest)) }
  if name.strip_prefix("trip.") is some(rest) { return :trip(try Trip.from_name(rest)) }
  if name.strip_prefix("cause.") is some(rest) { return :cause(try Trip.from_name(rest)) }
  if name.strip_prefix("ready.") is some(rest) { return :ready(try control_named(rest, plant)) }
  :control(try control_named(name, plant))
}

fn control_named(name: Str, plant: Plant) -> Control? {
  if Point.named(name, plant) is some(:control(control)) { control } else { none }
}

pub fn BitPoint.exists_in(self, plant: Plant) -> Bool {
  if self is :control(control) | :ready(control) {
    Point.control(control).exists_in(plant)
  } else {
    true
  }
}

pub fn BitPoint.is_writable(self) -> Bool {
  claim result == (self is not :trip(_) | :cause(_) | :ready(_) | :switch(_))

  self is :control(_) | :reset(_)
}

// Whether the point reads 1, by README.md's table of bits.
pub spec fn BitPoint.reads_one(self, tank: Tank, switches_on: Set<Switch>) -> Bool {
  match self {
    :control(control) => tank.controls.has(control) and tank.controls.get(control) != 0
    :reset(_) => false
    :trip(trip) => tank.trips.has(trip)
    :cause(:high_level) => tank.liquid.litres >= tank.plant.high_level_litres
    :cause(:dry_heater) => tank.liquid.litres < tank.plant.heater.covered_litres
    :cause(:overheat) => tank.liquid.celsius >= tank.plant.heater.trip_celsius
    :ready(control) => tank.controls.has(control) and tank.is_ready(control)
    :switch(switch) => switches_on.has(switch)
  }
}

pub fn BitPoint.is_set(self, tank: Tank, switches_on: Set<Switch>) -> Bool {
  require @exists_in(tank.plant)
  claim never panics
  claim result == @reads_one(tank, switches_on)

  match self {
    :control(control) => tank.controls.get(control) > 0
    :reset(_) => false  // So a caller who writes back a block that it has read resets nothing.
    :trip(trip) => tank.trips.has(trip)
    :cause(trip) => trip.has_cause(tank.plant, tank.liquid)
    :ready(control) => tank.is_ready(control)
    :switch(switch) => switches_on.has(switch)
  }
}
