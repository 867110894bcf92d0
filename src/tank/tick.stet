// What a tick of time does to the tank.
part of tank

// The time constant of the heat that the tank exchanges with the room.
const cooling_ticks = 60 * ticks_per_minute

pub fn Tank.tick(edit self) {
  claim never panics

  // Time never resets a trip, and the heater never goes off without one.
  claim every trip: Trip {
    if (old @trips).has(trip) { @trips.has(trip) }
  }

  claim @controls.heater == old @controls.heater or @trips.has(:dry_heater) or @trips.has(:overheat)

  // A trip latches when its mark is passed, and at no other time.
  claim @trips.has(:high_level)
    == ((old @trips).has(:high_level) or @liquid.litres >= @plant.high_level_litres)
  claim @trips.has(:dry_heater)
    == ((old @trips).has(:dry_heater)
      or (old @controls.heater > 0 and @liquid.litres < @plant.heater.covered_litres))
  claim @trips.has(:overheat)
    == ((old @trips).has(:overheat) or @liquid.celsius >= @plant.heater.trip_celsius)

  // Nothing else moves but what a trip shuts off.
  claim @controls.inlets == old @controls.inlets or @trips.has(:high_level)
  claim @controls.drain == old @controls.drain, @controls.stirrer == old @controls.stirrer
  claim identical(@plant, old @plant)

  // The level follows the valves, as far as there's liquid to drain and room to fill.
  claim @liquid.litres.units == expected_volume(@plant, old @controls, old @liquid)

  // Only the valves change the concentration.
  claim @liquid.concentration == after_flow(@plant, old @controls, old @liquid).concentration

  // The room draws heat off the blend, and then the heater warms it if it's covered.
  spec blend = after_flow(old @plant, old @controls, old @liquid)
  claim any cooled: Celsius {
    is_part_way(cooled, blend.celsius, @plant.room_celsius, 1, 36_000)
      and @liquid.celsius
        == if @liquid.litres >= @plant.heater.covered_litres {
          @plant.heater.warm(Liquid { ..blend, celsius: cooled }, old @controls.heater)
        } else {
          cooled
        }
  }

  // The probe follows the new blend, as fast as the stirrer is set. In an empty tank it keeps
  // its concentration, and only the room moves its temperature.
  claim if @liquid.litres > 0 {
    @probe.has_followed(old @probe, @liquid, old @controls.stirrer)
  } else {
    @probe.concentration == old @probe.concentration
      and is_part_way(@probe.celsius, old @probe.celsius, @plant.room_celsius, 1, 36_000)
  }

  var liquid = after_flow(@plant, @controls, @liquid)
  liquid.celsius = move_toward(liquid.celsius, @plant.room_celsius, 1, cooling_ticks)

  // If the flow has just uncovered the heater, it gives no heat, and trips below.
  if liquid.litres >= @plant.heater.covered_litres {
    liquid.celsius = @plant.heater.warm(liquid, @controls.heater)
  }

  @liquid = liquid
  if liquid.litres > 0 {
    @probe.follow(liquid, @controls.stirrer)
  } else {
    @probe.celsius = move_toward(@probe.celsius, @plant.room_celsius, 1, cooling_ticks)
  }

  latch_trips(@plant, liquid, edit @controls, edit @trips)
}
