import ./plant { Heater, Inlet, litres_per_tick }
import ./samples { operate, plant_holding, tank_holding }
import ./units {
  Amount, Concentration, Fine, Kilowatts, Litres, LitresPerMinute, ticks_per_minute, to_amount,
}

const water = Control.inlet(0)
const brine = Control.inlet(1)

fn Tank.run(edit self, seconds: Int) {
  for _ in 0..10 * seconds { @tick() }
}

test "inlets fill the tank in proportion to their openings" {
  var tank = tank_holding(0)
  operate(edit tank, [(water, 75), (brine, 25)])
  tank.run(40)
  expect tank.liquid.litres == 400
  expect F64(tank.liquid.concentration).is_near(5, 1e-5)
}

test "a command leaves the other controls alone" {
  var tank = tank_holding(0)
  operate(edit tank, [(water, 75), (:drain, 10)])
  operate(edit tank, [(brine, 25)])
  expect tank.controls == Controls { inlets: [75, 25], drain: 10 }
}

test "the drain empties the tank without changing the blend" {
  var tank = tank_holding(100)
  operate(edit tank, [(brine, 100)])
  tank.run(10)
  concentration = tank.liquid.concentration
  operate(edit tank, [(brine, 0), (:drain, 50)])
  tank.run(10)
  expect tank.liquid.litres == 150 and tank.liquid.concentration == concentration
  tank.run(60)
  expect tank.liquid.litres == 0
}

test "flushing follows the textbook curve for a stirred tank" {
  var tank = tank_holding(500)
  operate(edit tank, [(brine, 100), (:drain, 100)])
  tank.run(50)  // That's one tankful.
  expect tank.liquid.litres == 500
  expect F64(tank.liquid.concentration).is_near(20 * (1 - (-1.0).exp()), 0.01)
}

test "every inlet brings its own liquid, at its own flow" {
  var plant = plant_holding(0)
  plant.inlets = List.filled_by(9, i => Inlet {
    name: "inlet {i}",
    flow: Amount(60) * (i + 1),
    celsius: Fine(7) * (i + 1),
    concentration: Fine(11) * (9 - i),
  })

  index = each(0..9)
  inlet = plant.inlets[index]
  plant.room_celsius = inlet.celsius
  var tank = Tank(plant)
  operate(edit tank, [(:inlet(index), 100)])
  tank.run(60)
  expect tank.liquid
    == Liquid { litres: inlet.flow, celsius: inlet.celsius, concentration: inlet.concentration }
}

test "the inlets that are listed first get the last of the room" {
  var plant = Plant { ..plant_holding(0), capacity_litres: 200, high_level_litres: 200 }
  plant.room_celsius = 30
  plant.inlets = [
    Inlet { name: "first", flow: 90_000, celsius: 20, concentration: 0 },
    Inlet { name: "second", flow: 90_000, celsius: 60, concentration: 20 },
    Inlet { name: "third", flow: 90_000, celsius: 100, concentration: 100 },
  ]
  var tank = Tank(plant)
  operate(edit tank, [(:inlet(2), 100), (:inlet(1), 100), (:inlet(0), 100)])
  tank.tick()
  expect tank.liquid == Liquid { litres: 200, celsius: 30, concentration: 5 }
}

test "a full tank takes no more" {
  var tank = Tank(Plant { ..plant_holding(999.5), high_level_litres: 1000 })
  operate(edit tank, [(water, 100), (brine, 100)])
  tank.run(1)
  expect tank.liquid.litres == 1000
}

test "the heater warms by its power over the volume, and the room cools" {
  var tank = tank_holding(200)
  operate(edit tank, [(:heater, 50)])
  tank.run(40)
  expect F64(tank.liquid.celsius).is_near(30, 0.1)
  operate(edit tank, [(:heater, 0)])
  tank.run(3600)
  expect F64(tank.liquid.celsius).is_near(20 + 10 * (-1.0).exp(), 0.1)
}

test "the heater is refused below its mark, along with the rest of the command" {
  var tank = tank_holding(each(0, 99.999999999))
  before = copy tank
  expect operate(edit tank, [(water, 100), (:heater, 1)]) fails :heater_uncovered
  expect tank == before
}

test "at its mark, the heater is judged by the valves of the same command" {
  var tank = tank_holding(100)
  expect operate(edit tank, [(:heater, 100), (:drain, 50)]) fails :heater_uncovered
  operate(edit tank, [(:heater, 100), (:drain, 50), (water, 50)])
  tank.run(1)
  expect tank.controls.heater == 100
}

test "draining trips the heater, which stays off until it's covered and reset" {
  var tank = tank_holding(100)
  operate(edit tank, [(:heater, 100)])
  operate(edit tank, [(:drain, 100)])
  tank.tick()
  expect tank.trips.keys() == [:dry_heater] and tank.controls.heater == 0
  expect tank.liquid.celsius == 20
  expect operate(edit tank, resets: [:dry_heater]) fails :cause_remains(:dry_heater)

  operate(edit tank, [(:drain, 0), (water, 100)])
  tank.run(5)
  expect operate(edit tank, [(:heater, 100)]) fails :held_off_by(:dry_heater)
  operate(edit tank, [(:heater, 100)], resets: [:dry_heater])
  expect tank.trips.is_empty() and tank.controls.heater == 100
}

test "a high level shuts the inlets, and a reset doesn't open them" {
  var tank = tank_holding(890)
  operate(edit tank, [(water, 100), (brine, 100)])
  tank.run(5)
  expect tank.liquid.litres == 900 and tank.trips.keys() == [:high_level]
  expect operate(edit tank, resets: [:high_level]) fails :cause_remains(:high_level)

  operate(edit tank, [(:drain, 100)])
  tank.run(1)
  expect operate(edit tank, [(brine, 1)]) fails :held_off_by(:high_level)
  operate(edit tank, resets: Trip.all)
  expect tank.trips.is_empty() and tank.controls.inlets == [0, 0]
}

test "overheating shuts the heater off until the tank has cooled" {
  var tank = tank_holding(100)
  operate(edit tank, [(:heater, 100)])
  tank.run(62)
  expect tank.trips.keys() == [:overheat] and tank.controls.heater == 0
  expect operate(edit tank, resets: [:overheat]) fails :cause_remains(:overheat)

  tank.run(60)
  expect operate(edit tank, [(:heater, 1)]) fails :held_off_by(:overheat)
  operate(edit tank, [(:heater, 1)], resets: [:overheat])
}

test "a tank that starts past a mark starts tripped" {
  expect tank_holding(900).trips.keys() == [:high_level]
  expect tank_holding(0).trips.is_empty()
}

test "the largest heater only boils the smallest tank" {
  var plant = plant_holding(0.001)
  plant.heater = Heater { kilowatts: 100_000, covered_litres: 0.001, trip_celsius: 100 }
  var tank = Tank(plant)
  operate(edit tank, [(:heater, 100)])
  tank.tick()
  expect tank.liquid.celsius == 100 and tank.trips.keys() == [:overheat]
}

test "a dose shows at the probe sooner when it's stirred" {
  (stirrer, time_constant) = each((Percent(0), 60), (Percent(100), 3))
  var plant = plant_holding(100)
  plant.inlets[1].flow = 60_000
  var tank = Tank(plant)
  operate(edit tank, [(brine, 100), (:stirrer, stirrer)])
  tank.tick()
  expect tank.liquid.concentration == 10

  operate(edit tank, [(brine, 0)])
  tank.run(time_constant)
  ticks = 10 * time_constant
  caught_up = 1 - (1 - 1 / F64(ticks)).powi(ticks + 1)  // The dose's own tick counts too.
  expect F64(tank.probe.concentration).is_near(10 * caught_up, 1e-5)
  expect F64(tank.probe.celsius).is_near(20 + 20 * caught_up, 0.3)  // The room cools it a little.
  tank.run(30 * time_constant)
  expect to_amount(tank.probe.concentration) == 10
  tank.run(10 * time_constant)
  expect tank.probe.concentration == 10
}

test "a trip leaves running whatever it doesn't shut off" {
  running = Controls { inlets: [30, 20], drain: 40, stirrer: 50, heater: 60 }
  cases: List<(Trip, Litres, Percent, Controls)> = [
    (:high_level, 899.9, 40, Controls { ..running, inlets: [0, 0] }),
    (:dry_heater, 100.1, 100, Controls { ..running, drain: 100, heater: 0 }),
    (:overheat, 101, 40, Controls { ..running, heater: 0 }),
  ]
  for (trip, litres, drain, expected) in cases {
    var plant = plant_holding(litres)
    if trip is :overheat { plant.heater.trip_celsius = 20.1 }
    var tank = Tank(plant)
    operate(edit tank, [(water, 30), (brine, 20), (:stirrer, 50), (:heater, 60)])
    operate(edit tank, [(:drain, drain)])
    tank.run(1)
    expect tank.trips.keys() == [trip] and tank.controls == expected
  }
}

test "each speed of the stirrer has its own lag" {
  // The dose opens a gap of 10%, and this is how much of it the first tick closes.
  cases: List<(Percent, Concentration)> = [
    (0, 0.0166666666666667),
    (0.01, 0.0166983333333334),
    (10, 0.0483333333333334),
    (50, 0.175),
    (99, 0.3301666666666667),
    (100, 0.3333333333333334),
  ]
  for (stirrer, shown) in cases {
    var plant = plant_holding(100)
    plant.inlets[1].flow = 60_000
    var tank = Tank(plant)
    operate(edit tank, [(brine, 100), (:stirrer, stirrer)])
    tank.tick()
    expect tank.probe.concentration == shown
  }
}

// A reservoir is dosed with 10 ml a minute of a 12% solution, which is 0.08 ppm in an hour.
test "a dose in parts per million builds up in a large tank, still or flushed" {
  (flushing, expected_ppm) = each((Percent(0), 0.08), (Percent(100), 0.077392))
  plant = Plant {
    ..plant_holding(0),
    start: Liquid { litres: 900_000, celsius: 20, concentration: 0 },
    capacity_litres: 1_000_000,
    high_level_litres: 1_000_000,
    drain_flow: 1000,
    inlets: [
      Inlet { name: "water", flow: 1000, celsius: 20, concentration: 0 },
      Inlet { name: "dose", flow: 0.01, celsius: 20, concentration: 12 },
    ],
  }

  var tank = Tank(plant)
  operate(edit tank, [(water, flushing), (:drain, flushing), (:inlet(1), 100)])
  tank.run(3600)
  expect (F64(tank.liquid.concentration) * 10_000).is_near(expected_ppm, 1e-5)
}

// A flow from a million litres a minute down to a trickle, with every order of size as likely.
data Flow { most: LitresPerMinute, halvings: Int where 0 <= it <= 30 }

fn Flow.litres(self) -> LitresPerMinute { @most.div(1 << @halvings, :down) }

data Feed { flow: Flow, liquid: Liquid }

// A temperature and a concentration in floats, whose rounding is far below what a register shows.
data Exact { celsius: F64, concentration: F64 }

fn exact(liquid: Liquid) -> Exact {
  Exact { celsius: F64(liquid.celsius), concentration: F64(liquid.concentration) }
}

fn Exact.move_toward(edit self, target: Exact, share: F64) {
  @celsius += (target.celsius - @celsius) * share
  @concentration += (target.concentration - @concentration) * share
}

// The valves and trips are checked elsewhere, so this takes the flows and controls from the tank.
test "rounding doesn't add up to a billionth in a minute, whatever the sizes" (
  start: Liquid,
  feeds: List<Feed>,
  drain: Flow,
  kilowatts: Kilowatts,
  heater: Percent,
  stirrer: Percent,
  room: Celsius,
) {
  plant = Plant {
    capacity_litres: 1_000_000,
    high_level_litres: 1_000_000,
    room_celsius: room,
    start,
    inlets: List.filled_by(min(feeds.size, 1000), i => Inlet {
      name: "{i}",
      flow: feeds[i].flow.litres(),
      celsius: feeds[i].liquid.celsius,
      concentration: feeds[i].liquid.concentration,
    }),
    drain_flow: drain.litres(),
    heater: Heater { kilowatts, covered_litres: 0.001, trip_celsius: 100 },
  }

  var tank = Tank(plant)
  if tank.trips.is_empty() and start.litres >= 0.001 { operate(edit tank, [(:heater, heater)]) }
  operate(edit tank, [(:drain, 100), (:stirrer, stirrer)])
  if not tank.trips.has(:high_level) {
    operate(edit tank, List.filled_by(plant.inlets.size, i => (Control.inlet(i), Percent(100))))
  }

  var blend = exact(start), probe = exact(start)
  for _ in 0..ticks_per_minute {
    var litres = max(tank.liquid.litres - litres_per_tick(plant.drain_flow, 100), 0)
    for i, inlet in plant.inlets {
      added = min(litres_per_tick(inlet.flow, tank.controls.inlets[i]), 1_000_000 - litres)
      litres += added
      if added > 0 {
        blend.move_toward(exact(feeds[i].liquid), F64(added) / F64(litres))
      }
    }

    blend.celsius += (F64(room) - blend.celsius) * 0.1 / 3600
    if litres >= 0.001 {
      kilojoules = F64(kilowatts) * F64(tank.controls.heater) / 100 * 0.1
      blend.celsius = (blend.celsius + kilojoules / (4.186 * F64(litres))).clamp(0, 100)
    }

    if litres == 0 {
      probe.celsius += (F64(room) - probe.celsius) * 0.1 / 3600
    } else {
      speed = F64(stirrer) / 100
      probe.move_toward(blend, 0.1 * ((1 - speed) / 60 + speed / 3))
    }

    tank.tick()
  }

  expect F64(tank.liquid.concentration).is_near(blend.concentration, 1e-9)
  expect F64(tank.liquid.celsius).is_near(blend.celsius, 1e-9)
  expect F64(tank.probe.concentration).is_near(probe.concentration, 1e-9)
  expect F64(tank.probe.celsius).is_near(probe.celsius, 1e-9)
}

test "a control is ready just when 100% for it alone is accepted" {
  var plant = plant_holding(each(Litres(0), 99.5, 100, 100.5, 101, 899.5, 900))
  plant.start.celsius = each(Celsius(20), 79.99, 80)
  var tank = Tank(plant)

  // A setting that's refused just leaves another state to try.
  operate(edit tank, [(:heater, each(Percent(0), 50, 100))]) catch _ {}
  operate(edit tank, [(water, each(Percent(0), 100))]) catch _ {}
  operate(edit tank, [(:drain, each(Percent(0), 100))])
  for _ in 0..4 {
    for control in [water, brine, :drain, :stirrer, :heater] {
      var trial = copy tank, is_accepted = true
      operate(edit trial, [(control, 100)]) catch _ { is_accepted = false }
      expect tank.is_ready(control) == is_accepted
    }

    tank.tick()
  }
}
