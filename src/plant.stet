// The equipment, as the map file describes it. None of this changes while the server runs.
import json { Json }
import ./liquid { Liquid, Quality, move_toward }
import ./units {
  Celsius, Concentration, Fine, Kilowatts, Litres, LitresPerMinute, Percent, fine_per_billionth,
  tick, ticks_per_minute,
}

// Every tick visits every inlet.
const max_inlets = 1000

// A flow is what a valve passes when it's fully open.
pub data Inlet { name: Text, flow: LitresPerMinute, celsius: Celsius, concentration: Concentration }

pub spec fn Inlet.get(self, quality: Quality) -> Fine {
  if quality is :celsius { @celsius } else { @concentration }
}

pub data Heater {
  kilowatts: Kilowatts,
  covered_litres: Litres,  // With less than this in the tank, the heater is uncovered.
  trip_celsius: Celsius,
} where covered_litres >= 0.001, "covered_litres must be at least 0.001"

pub data Plant is Json {
  capacity_litres: Litres,
  high_level_litres: Litres,
  room_celsius: Celsius,
  start: Liquid,
  inlets: List<Inlet>,
  drain_flow: LitresPerMinute,
  heater: Heater,
}
  where start.litres <= capacity_litres, "start.litres can't be more than capacity_litres",
    high_level_litres <= capacity_litres, "high_level_litres can't be more than capacity_litres",
    inlets.size <= max_inlets, "there can be at most 1,000 inlets",
    Set.of(inlets.map(inlet => inlet.name)).size == inlets.size, "two inlets have the same name",
    heater.covered_litres < high_level_litres,
    "heater.covered_litres must be below high_level_litres"

// What a valve passes in one tick.
pub fn litres_per_tick(flow: LitresPerMinute, opening: Percent) -> Litres {
  // It's the opening's share of a 600th of the flow, to the nearest billionth of a litre.
  claim (result.units * 60_000_000_000_000 - flow.units * opening.units).abs() <= 30_000_000_000_000

  fully_open: Percent = 100
  Litres.units(
    flow.units.mul_div(opening.units, fully_open.units * ticks_per_minute, :half_even) else never
  )
}

// The time constant of the heat that the tank exchanges with the room.
const cooling_ticks = 60 * ticks_per_minute

// A temperature, after the room has cooled or warmed it for one tick.
pub fn Plant.toward_room(self, celsius: Celsius) -> Celsius {
  move_toward(celsius, @room_celsius, 1, cooling_ticks)
}

// Every liquid is taken to hold heat as water does.
const joules_per_litre_degree = 4186

// The temperature after one tick of heating. It stops at boiling, and nothing boils away.
pub fn Heater.warm(self, liquid: Liquid, power: Percent) -> Celsius {
  require liquid.litres >= @covered_litres
  claim result >= liquid.celsius
  claim if power == 0 { result == liquid.celsius }

  // A kilowatt at 1% gives a joule a tick. The liquid gains that, to the 16th decimal place of a
  // degree, unless it reaches 100 degrees first.
  spec given = @kilowatts.units * power.units * 10_000_000
  spec per_step = 4186 * liquid.litres.units
  claim 2 * ((result.units - liquid.celsius.units) * per_step - given) <= per_step
  claim 2 * (given - (result.units - liquid.celsius.units) * per_step) <= per_step or result == 100

  joules_per_percent = @kilowatts.units * tick.ms() / 100
  joules_per_degree = joules_per_litre_degree * liquid.litres.units

  // A rise that's too large for an Int is over 900 degrees.
  rise = joules_per_percent.mul_div(power.units * fine_per_billionth, joules_per_degree, :half_even)
    else return 100
  liquid.celsius + min(Fine.units(rise), 100 - liquid.celsius)
}
