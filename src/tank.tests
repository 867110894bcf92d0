import ./samples { float, plant_holding }
import ./units { Litres }

const water = Control.inlet(0)
const brine = Control.inlet(1)

fn tank_holding(litres: Litres) -> Tank { Tank(plant_holding(litres)) }

fn Tank.set(edit self, settings: [(Control, Percent)]) {
  @obey(Command { settings: Map.of_pairs(settings) })
}

fn Tank.run(edit self, seconds: Int) {
  for _ in 0..10 * seconds { @tick() }
}

test "inlets fill the tank in proportion to their openings" {
  var tank = tank_holding(0)
  tank.set([(water, 75), (brine, 25)])
  tank.run(40)
  expect tank.liquid.litres == 400
  expect float(tank.liquid.concentration).is_near(5, 1e-5)
}

test "a command leaves the other controls alone" {
  var tank = tank_holding(0)
  tank.set([(water, 75), (:drain, 10)])
  tank.set([(brine, 25)])
  expect tank.controls == Controls { inlets: [75, 25], drain: 10 }
}

test "the drain empties the tank without changing the blend" {
  var tank = tank_holding(100)
  tank.set([(brine, 100)])
  tank.run(10)
  concentration = tank.liquid.concentration
  tank.set([(brine, 0), (:drain, 50)])
  tank.run(10)
  expect tank.liquid.litres == 150 and tank.liquid.concentration == concentration
  tank.run(60)
  expect tank.liquid.litres == 0
}

test "flushing follows the textbook curve for a stirred tank" {
  var tank = tank_holding(500)
  tank.set([(brine, 100), (:drain, 100)])
  tank.run(50)  // That's one tankful.
  expect tank.liquid.litres == 500
  expect float(tank.liquid.concentration).is_near(20 * (1 - (-1.0).exp()), 0.01)
}

test "a full tank takes no more" {
  var tank = tank_holding(999.5)
  tank.set([(water, 100), (brine, 100)])
  tank.run(1)
  expect tank.liquid.litres == 1000
}
