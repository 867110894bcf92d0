// What a tick of time does to the tank.
part of tank

pub fn Tank.tick(edit self) {
  claim never panics

  // A trip stays latched, and latches when its mark is passed and at no other time.
  claim @trips.has(:high_level)
    == ((old @trips).has(:high_level) or @liquid.litres >= @plant.high_level_litres)
  claim @trips.has(:dry_heater)
    == ((old @trips).has(:dry_heater)
      or (old @controls.heater > 0 and @liquid.litres < @plant.heater.covered_litres))
  claim @trips.has(:overheat)
    == ((old @trips).has(:overheat) or @liquid.celsius >= @plant.heater.trip_celsius)

  // No control moves but what a trip shuts off.
  claim @controls.heater == old @controls.heater or @trips.has(:dry_heater) or @trips.has(:overheat)
  claim @controls.inlets == old @controls.inlets or @trips.has(:high_level)
  claim @controls.drain == old @controls.drain, @controls.stirrer == old @controls.stirrer
  claim identical(@plant, old @plant)

  // The level follows the valves, as far as there's liquid to drain and room to fill.
  claim @liquid.litres.units == expected_volume(@plant, old @controls, old @liquid)

  // Only the valves change the concentration.
  claim @liquid.concentration == after_flow(@plant, old @controls, old @liquid).concentration

  // The room draws heat off the blend, and then the heater warms it if it's covered.
  spec blend = after_flow(old @plant, old @controls, old @liquid)
  claim any cooled: Celsius {
    is_part_way(cooled, blend.celsius, @plant.room_celsius, 1, 36_000)
      and @liquid.celsius
        == if @liquid.litres >= @plant.heater.covered_litres {
          @plant.heater.warm(Liquid { ..blend, celsius: cooled }, old @controls.heater)
        } else {
          cooled
        }
  }

  // The probe follows what the tick leaves in the tank.
  claim @probe.has_followed(old @probe, @plant, @liquid, old @controls.stirrer)

  var liquid = after_flow(@plant, @controls, @liquid)
  liquid.celsius = @plant.toward_room(liquid.celsius)

  // If the flow has just uncovered the heater, it gives no heat, and trips below.
  if liquid.litres >= @plant.heater.covered_litres {
    liquid.celsius = @plant.heater.warm(liquid, @controls.heater)
  }

  @liquid = liquid
  @probe.follow(@plant, liquid, @controls.stirrer)
  latch_trips(@plant, liquid, edit @controls, edit @trips)
}
