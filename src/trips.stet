// The trips: when each one latches, and what it shuts off.
import ./controls { Controls }
import ./liquid { Liquid }
import ./plant { Plant }
import ./units { Percent }

pub type Trip = high_level | dry_heater | overheat

// Whether the liquid is past the trip's mark.
pub fn Trip.has_cause(self, plant: Plant, liquid: Liquid) -> Bool {
  match self {
    :high_level => liquid.litres >= plant.high_level_litres
    :dry_heater => liquid.litres < plant.heater.covered_litres
    :overheat => liquid.celsius >= plant.heater.trip_celsius
  }
}

// Whether everything that the trip shuts off is off.
pub fn Trip.allows(self, controls: Controls) -> Bool {
  match self {
    :high_level => controls.inlets.all(opening => opening == 0)
    :dry_heater | :overheat => controls.heater == 0
  }
}

// A trip sets what it shuts off to 0, so that a reset never starts anything by itself.
pub fn latch_trips(plant: Plant, liquid: Liquid, edit controls: Controls, edit trips: Set<Trip>) {
  if Trip.high_level.has_cause(plant, liquid) {
    trips.add(:high_level)
    controls.inlets = List.filled(controls.inlets.size, Percent(0))
  }

  // A low level is no fault while the heater is off.
  if Trip.dry_heater.has_cause(plant, liquid) and controls.heater > 0 {
    trips.add(:dry_heater)
    controls.heater = 0
  }

  if Trip.overheat.has_cause(plant, liquid) {
    trips.add(:overheat)
    controls.heater = 0
  }
}
