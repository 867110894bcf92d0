// Obeys a command as a whole, or refuses it because of a trip or an uncovered heater.
part of tank

pub type Refusal = heater_uncovered | held_off_by(Trip) | cause_remains(Trip)

// The interlocks, as README.md lists them under exception 4.
pub spec fn Tank.forbids(self, command: Command) -> Bool {
  wanted = command.applied_to(@controls)
  is_uncovered = @liquid.litres < @plant.heater.covered_litres
  will_be_uncovered = expected_volume(@plant, wanted, @liquid) < @plant.heater.covered_litres.units
  if wanted.heater > @controls.heater and (is_uncovered or will_be_uncovered) { return true }

  // A latched trip either stays, and holds something off, or is reset, and has to be clear.
  Trip.all.any(
    trip => @trips.has(trip) and match (trip, command.resets.has(trip)) {
      (:high_level, false) => wanted.inlets.any(opening => opening > 0)
      (:dry_heater | :overheat, false) => wanted.heater > 0
      (:high_level, true) => @liquid.litres >= @plant.high_level_litres
      (:dry_heater, true) => is_uncovered
      (:overheat, true) => @liquid.celsius >= @plant.heater.trip_celsius
    }
  )
}

// Judges the tank as the whole command would leave it, and only then changes it.
pub fn Tank.obey(edit self, command: Command) fails Refusal {
  claim fails == (old self).forbids(command)
  claim if fails { identical(self, old self) }
  claim identical(@plant, old @plant), @liquid == old @liquid, @probe == old @probe

  // Every setting takes effect, and no other control moves.
  claim if succeeds {
    every control: Control {
      if @controls.has(control) {
        @controls.get(control) == (command.settings.get(control) else (old @controls).get(control))
      }
    }
  }

  // Just the trips that it names are reset.
  claim if succeeds {
    every trip: Trip {
      @trips.has(trip) == ((old @trips).has(trip) and not command.resets.has(trip))
    }
  }

  // Only a trip, or turning the heater up near its mark, can get a command refused.
  claim if (old @trips).is_empty() {
    fails
      == ((command.settings.get(:heater) else 0) > old @controls.heater
        and (old self).would_uncover_heater(command.applied_to(old @controls)))
  }

  // Shutting things off is never refused.
  claim if command.resets.is_empty() and every _, setting in command.settings { setting == 0 } {
    succeeds
  }

  controls = command.applied_to(@controls)
  for trip in Trip.all {
    if not @trips.has(trip) { continue }
    if command.resets.has(trip) {
      if trip.has_cause(@plant, @liquid) { fail Refusal.cause_remains(trip) }
    } else if not trip.allows(controls) {
      fail Refusal.held_off_by(trip)
    }
  }

  if controls.heater > @controls.heater and @would_uncover_heater(controls) {
    fail Refusal.heater_uncovered
  }

  @trips = @trips.difference(command.resets)
  @controls = controls
}

// Whether `obey` would accept 100% for this control alone. That visits every inlet, and one read
// can ask about them all, so this takes a short cut.
pub fn Tank.is_ready(self, control: Control) -> Bool {
  require @controls.has(control)
  claim every command: Command {
    if command.is_full_on(control) { result == not @forbids(command) }
  }

  prove every command: Command {
    if command.is_full_on(control) {
      wanted = command.applied_to(@controls)
      match control {
        :inlet(index) => wanted.inlets[index] == 100
        :drain | :stirrer => wanted.inlets == @controls.inlets
        :heater => wanted == Controls { ..@controls, heater: 100 }
      }
    }
  }

  match control {
    :inlet(_) => not @trips.has(:high_level)
    :drain | :stirrer => true
    :heater => not @trips.has(:dry_heater)
      and not @trips.has(:overheat)
      and (@controls.heater == 100
        or not @would_uncover_heater(Controls { ..@controls, heater: 100 }))
  }
}

// This looks one tick ahead, so that heat isn't accepted only to trip before it has done anything.
fn Tank.would_uncover_heater(self, controls: Controls) -> Bool {
  claim result
    == (@liquid.litres < @plant.heater.covered_litres
      or expected_volume(@plant, controls, @liquid) < @plant.heater.covered_litres.units)

  next = after_flow(@plant, controls, @liquid)
  min(@liquid.litres, next.litres) < @plant.heater.covered_litres
}
