// The tank's state, and the rules that it always keeps. Only a command or a tick changes it.
part tank/interlocks, tank/tick

import ./commands { Command }
import ./controls { Control, Controls }
import ./flow { after_flow, expected_volume }
import ./liquid { Liquid, is_part_way }
import ./plant { Plant }
import ./probe { Probe }
import ./trips { Trip, latch_trips }
import ./units { Celsius, Percent }

pub type Tank {
  // Each request works on a copy of the tank, which shares this.
  pub readonly plant: Frozen<Plant>,
  pub readonly liquid: Liquid,
  pub readonly probe: Probe,
  pub readonly controls: Controls,
  pub readonly trips: Set<Trip>,
}
  claim @controls.inlets.size == @plant.inlets.size

  // The tank never overflows.
  claim @liquid.litres <= @plant.capacity_litres

  // The heater is never on while it's uncovered.
  claim if @controls.heater > 0 { @liquid.litres >= @plant.heater.covered_litres }

  // A latched trip keeps off what it shut off.
  claim if @trips.has(:high_level) {
    every opening in @controls.inlets { opening == 0 }
  }
  claim if @trips.has(:dry_heater) or @trips.has(:overheat) { @controls.heater == 0 }

  // No mark is reached without its trip.
  claim if @liquid.litres >= @plant.high_level_litres { @trips.has(:high_level) }
  claim if @liquid.celsius >= @plant.heater.trip_celsius { @trips.has(:overheat) }

pub fn Tank.new(take plant: Plant) -> Tank {
  claim identical(result.plant, Frozen.of(plant)), result.liquid == plant.start
  claim result.probe.celsius == plant.start.celsius
  claim result.probe.concentration == plant.start.concentration

  // Every control starts at 0, and a trip starts latched only if its mark is already passed.
  claim every control: Control {
    if result.controls.has(control) { result.controls.get(control) == 0 }
  }

  claim result.trips.has(:high_level) == (plant.start.litres >= plant.high_level_litres)
  claim result.trips.has(:overheat) == (plant.start.celsius >= plant.heater.trip_celsius)
  claim not result.trips.has(:dry_heater)

  var controls = Controls { inlets: List.filled(plant.inlets.size, Percent(0)) }
  var trips = Set<Trip>()
  latch_trips(plant, plant.start, edit controls, edit trips)
  Tank { liquid: plant.start, probe: Probe(plant.start), controls, trips, plant: Frozen.of(plant) }
}
