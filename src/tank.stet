// The tank: what's in it, how its controls are set, and what a tick of time does.
import ./flow { after_flow, expected_volume }
import ./liquid { Liquid, is_part_way, move_toward }
import ./plant { Plant }
import ./probe { Probe }
import ./units { Celsius, Percent, ticks_per_minute }

// The time constant of the heat that the tank exchanges with the room.
const cooling_ticks = 60 * ticks_per_minute

// An inlet is known by its position in the plant's list.
pub type Control = inlet(Size) | drain | stirrer | heater

pub data Controls {
  inlets: List<Percent>,
  drain: Percent = 0,
  stirrer: Percent = 0,
  heater: Percent = 0,
}

pub fn Controls.has(self, control: Control) -> Bool {
  if control is :inlet(index) { index < @inlets.size } else { true }
}

pub fn Controls.get(self, control: Control) -> Percent {
  require @has(control)
  claim never panics

  match control {
    :inlet(index) => @inlets[index]
    :drain => @drain
    :stirrer => @stirrer
    :heater => @heater
  }
}

pub type Trip = high_level | dry_heater | overheat

// Whether the liquid is past the trip's mark.
pub fn Trip.has_cause(self, plant: Plant, liquid: Liquid) -> Bool {
  match self {
    :high_level => liquid.litres >= plant.high_level_litres
    :dry_heater => liquid.litres < plant.heater.covered_litres
    :overheat => liquid.celsius >= plant.heater.trip_celsius
  }
}

// Whether everything that the trip shuts off is off.
fn Trip.allows(self, controls: Controls) -> Bool {
  match self {
    :high_level => controls.inlets.all(opening => opening == 0)
    :dry_heater | :overheat => controls.heater == 0
  }
}

// All that one write asks for. It has no order, so its parts can only be judged together.
pub data Command { settings: Map<Control, Percent> = Map(), resets: Set<Trip> = Set() }

// Whether it asks for 100% of this control, and for nothing else.
spec fn Command.is_full_on(self, control: Control) -> Bool {
  @resets.is_empty()
    and @settings.get(control) == 100
    and every other, _ in @settings { other == control }
}

pub type Refusal = heater_uncovered | held_off_by(Trip) | cause_remains(Trip)

fn Controls.after(self, command: Command) -> Controls {
  Controls {
    inlets: List.filled_by(@inlets.size, i => command.settings.get(:inlet(i)) else @inlets[i]),
    drain: command.settings.get(:drain) else @drain,
    stirrer: command.settings.get(:stirrer) else @stirrer,
    heater: command.settings.get(:heater) else @heater,
  }
}

pub type Tank {
  // Each request works on a copy of the tank, which shares this.
  pub readonly plant: Frozen<Plant>,
  pub readonly liquid: Liquid,
  pub readonly probe: Probe,
  pub readonly controls: Controls,
  pub readonly trips: Set<Trip>,
}
  claim @controls.inlets.size == @plant.inlets.size

  // The tank never overflows.
  claim @liquid.litres <= @plant.capacity_litres

  // The heater is never on while it's uncovered.
  claim if @controls.heater > 0 { @liquid.litres >= @plant.heater.covered_litres }

  // A latched trip keeps off what it shut off.
  claim if @trips.has(:high_level) {
    every opening in @controls.inlets { opening == 0 }
  }
  claim if @trips.has(:dry_heater) or @trips.has(:overheat) { @controls.heater == 0 }

  // No mark is reached without its trip.
  claim if @liquid.litres >= @plant.high_level_litres { @trips.has(:high_level) }
  claim if @liquid.celsius >= @plant.heater.trip_celsius { @trips.has(:overheat) }

pub fn Tank.new(take plant: Plant) -> Tank {
  claim identical(result.plant, Frozen.of(plant)), result.liquid == plant.start
  claim result.probe.celsius == plant.start.celsius
  claim result.probe.concentration == plant.start.concentration

  // Every control starts at 0, and a trip starts latched only if its mark is already passed.
  claim every control: Control {
    if result.controls.has(control) { result.controls.get(control) == 0 }
  }

  claim result.trips.has(:high_level) == (plant.start.litres >= plant.high_level_litres)
  claim result.trips.has(:overheat) == (plant.start.celsius >= plant.heater.trip_celsius)
  claim not result.trips.has(:dry_heater)

  var controls = Controls { inlets: List.filled(plant.inlets.size, Percent(0)) }
  var trips = Set<Trip>()
  latch_trips(plant, plant.start, edit controls, edit trips)
  Tank { liquid: plant.start, probe: Probe(plant.start), controls, trips, plant: Frozen.of(plant) }
}

// The interlocks, as README.md lists them under exception 4.
pub spec fn Tank.forbids(self, command: Command) -> Bool {
  wanted = @controls.after(command)
  is_uncovered = @liquid.litres < @plant.heater.covered_litres
  will_be_uncovered = expected_volume(@plant, wanted, @liquid) < @plant.heater.covered_litres.units
  if wanted.heater > @controls.heater and (is_uncovered or will_be_uncovered) { return true }

  // A latched trip either stays, and holds something off, or is reset, and has to be clear.
  Trip.all.any(
    trip => @trips.has(trip) and match (trip, command.resets.has(trip)) {
      (:high_level, false) => wanted.inlets.any(opening => opening > 0)
      (:dry_heater | :overheat, false) => wanted.heater > 0
      (:high_level, true) => @liquid.litres >= @plant.high_level_litres
      (:dry_heater, true) => is_uncovered
      (:overheat, true) => @liquid.celsius >= @plant.heater.trip_celsius
    }
  )
}

// Judges the tank as the whole command would leave it, and only then changes it.
pub fn Tank.obey(edit self, command: Command) fails Refusal {
  claim fails == (old self).forbids(command)
  claim if fails { identical(self, old self) }
  claim identical(@plant, old @plant), @liquid == old @liquid, @probe == old @probe

  // Every setting takes effect, and no other control moves.
  claim if succeeds {
    every control: Control {
      if @controls.has(control) {
        @controls.get(control) == (command.settings.get(control) else (old @controls).get(control))
      }
    }
  }

  // Just the trips that it names are reset.
  claim if succeeds {
    every trip: Trip {
      @trips.has(trip) == ((old @trips).has(trip) and not command.resets.has(trip))
    }
  }

  // Only a trip, or turning the heater up near its mark, can get a command refused.
  claim if (old @trips).is_empty() {
    fails
      == ((command.settings.get(:heater) else 0) > old @controls.heater
        and (old self).would_uncover_heater((old @controls).after(command)))
  }

  // Shutting things off is never refused.
  claim if command.resets.is_empty() and every _, setting in command.settings { setting == 0 } {
    succeeds
  }

  controls = @controls.after(command)
  for trip in Trip.all {
    if not @trips.has(trip) { continue }
    if command.resets.has(trip) {
      if trip.has_cause(@plant, @liquid) { fail Refusal.cause_remains(trip) }
    } else if not trip.allows(controls) {
      fail Refusal.held_off_by(trip)
    }
  }

  if controls.heater > @controls.heater and @would_uncover_heater(controls) {
    fail Refusal.heater_uncovered
  }

  @trips = @trips.difference(command.resets)
  @controls = controls
}

// Whether `obey` would accept 100% for this control alone. That visits every inlet, and one read
// can ask about them all, so this takes a short cut.
pub fn Tank.is_ready(self, control: Control) -> Bool {
  require @controls.has(control)
  claim every command: Command {
    if command.is_full_on(control) { result == not @forbids(command) }
  }

  prove every command: Command {
    if command.is_full_on(control) {
      wanted = @controls.after(command)
      match control {
        :inlet(index) => wanted.inlets[index] == 100
        :drain | :stirrer => wanted.inlets == @controls.inlets
        :heater => wanted == Controls { ..@controls, heater: 100 }
      }
    }
  }

  match control {
    :inlet(_) => not @trips.has(:high_level)
    :drain | :stirrer => true
    :heater => not @trips.has(:dry_heater)
      and not @trips.has(:overheat)
      and (@controls.heater == 100
        or not @would_uncover_heater(Controls { ..@controls, heater: 100 }))
  }
}

// This looks one tick ahead, so that heat isn't accepted only to trip before it has done anything.
fn Tank.would_uncover_heater(self, controls: Controls) -> Bool {
  claim result
    == (@liquid.litres < @plant.heater.covered_litres
      or expected_volume(@plant, controls, @liquid) < @plant.heater.covered_litres.units)

  next = after_flow(@plant, controls, @liquid)
  min(@liquid.litres, next.litres) < @plant.heater.covered_litres
}

pub fn Tank.tick(edit self) {
  claim never panics

  // Time never resets a trip, and the heater never goes off without one.
  claim every trip: Trip {
    if (old @trips).has(trip) { @trips.has(trip) }
  }

  claim @controls.heater == old @controls.heater or @trips.has(:dry_heater) or @trips.has(:overheat)

  // A trip latches when its mark is passed, and at no other time.
  claim @trips.has(:high_level)
    == ((old @trips).has(:high_level) or @liquid.litres >= @plant.high_level_litres)
  claim @trips.has(:dry_heater)
    == ((old @trips).has(:dry_heater)
      or (old @controls.heater > 0 and @liquid.litres < @plant.heater.covered_litres))
  claim @trips.has(:overheat)
    == ((old @trips).has(:overheat) or @liquid.celsius >= @plant.heater.trip_celsius)

  // Nothing else moves but what a trip shuts off.
  claim @controls.inlets == old @controls.inlets or @trips.has(:high_level)
  claim @controls.drain == old @controls.drain, @controls.stirrer == old @controls.stirrer
  claim identical(@plant, old @plant)

  // The level follows the valves, as far as there's liquid to drain and room to fill.
  claim @liquid.litres.units == expected_volume(@plant, old @controls, old @liquid)

  // Only the valves change the concentration.
  claim @liquid.concentration == after_flow(@plant, old @controls, old @liquid).concentration

  // The room draws heat off the blend, and then the heater warms it if it's covered.
  spec blend = after_flow(old @plant, old @controls, old @liquid)
  claim any cooled: Celsius {
    is_part_way(cooled, blend.celsius, @plant.room_celsius, 1, 36_000)
      and @liquid.celsius
        == if @liquid.litres >= @plant.heater.covered_litres {
          @plant.heater.warm(Liquid { ..blend, celsius: cooled }, old @controls.heater)
        } else {
          cooled
        }
  }

  // The probe follows the new blend, as fast as the stirrer is set. In an empty tank it keeps
  // its concentration, and only the room moves its temperature.
  claim if @liquid.litres > 0 {
    @probe.has_followed(old @probe, @liquid, old @controls.stirrer)
  } else {
    @probe.concentration == old @probe.concentration
      and is_part_way(@probe.celsius, old @probe.celsius, @plant.room_celsius, 1, 36_000)
  }

  var liquid = after_flow(@plant, @controls, @liquid)
  liquid.celsius = move_toward(liquid.celsius, @plant.room_celsius, 1, cooling_ticks)

  // If the flow has just uncovered the heater, it gives no heat, and trips below.
  if liquid.litres >= @plant.heater.covered_litres {
    liquid.celsius = @plant.heater.warm(liquid, @controls.heater)
  }

  @liquid = liquid
  if liquid.litres > 0 {
    @probe.follow(liquid, @controls.stirrer)
  } else {
    @probe.celsius = move_toward(@probe.celsius, @plant.room_celsius, 1, cooling_ticks)
  }

  latch_trips(@plant, liquid, edit @controls, edit @trips)
}

// A trip sets what it shuts off to 0, so that a reset never starts anything by itself.
fn latch_trips(plant: Plant, liquid: Liquid, edit controls: Controls, edit trips: Set<Trip>) {
  if Trip.high_level.has_cause(plant, liquid) {
    trips.add(:high_level)
    controls.inlets = List.filled(controls.inlets.size, Percent(0))
  }

  // A low level is no fault while the heater is off.
  if Trip.dry_heater.has_cause(plant, liquid) and controls.heater > 0 {
    trips.add(:dry_heater)
    controls.heater = 0
  }

  if Trip.overheat.has_cause(plant, liquid) {
    trips.add(:overheat)
    controls.heater = 0
  }
}
