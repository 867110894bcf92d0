import ./samples { operate, plant_holding, tank_holding }
import ./units { Litres }

test "bit points are found by name" {
  plant = plant_holding(0)
  expect BitPoint.named("inlet.brine", plant) == :control(:inlet(1))
  expect BitPoint.named("reset.high_level", plant) == :reset(:high_level)
  expect BitPoint.named("trip.dry_heater", plant) == :trip(:dry_heater)
  expect BitPoint.named("cause.overheat", plant) == :cause(:overheat)
  expect BitPoint.named("ready.inlet.water", plant) == :ready(:inlet(0))
  expect BitPoint.named(each("ready.level", "ready.reset", "ready.ready.drain"), plant) is none

  unknown = each("trips", "reset", "reset.", "trip.heater", "overheat", "inlet.oil", "")
  expect BitPoint.named(unknown, plant) is none
}

test "a control reads 1 when it's above 0, however little" {
  var tank = tank_holding(0)
  expect not BitPoint.control(:drain).is_set(tank, Set())
  operate(edit tank, [(:drain, 0.000_000_001)])
  expect BitPoint.control(:drain).is_set(tank, Set())
    and not BitPoint.control(:stirrer).is_set(tank, Set())
}

test "a cause shows its mark, whether or not the trip is latched" {
  (litres, is_dry, is_high) = each(
    (Litres(99.999_999_999), true, false),
    (Litres(100), false, false),
    (Litres(899.999_999_999), false, false),
    (Litres(900), false, true),
  )
  tank = tank_holding(litres)
  expect BitPoint.cause(:dry_heater).is_set(tank, Set()) == is_dry
  expect BitPoint.cause(:high_level).is_set(tank, Set()) == is_high
  expect not BitPoint.trip(:dry_heater).is_set(tank, Set())
}

test "an overheat's cause goes by the liquid, and its trip outlasts it" {
  var plant = plant_holding(100)
  plant.start.celsius = 80
  var tank = Tank(plant)
  expect BitPoint.cause(:overheat).is_set(tank, Set())
    and BitPoint.trip(:overheat).is_set(tank, Set())

  operate(edit tank, [(:inlet(0), 100)])
  tank.tick()
  expect not BitPoint.cause(:overheat).is_set(tank, Set())
    and BitPoint.trip(:overheat).is_set(tank, Set())
  expect not BitPoint.reset(:overheat).is_set(tank, Set())
}
