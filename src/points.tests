import ./samples { plant_holding }

test "points are found by name" {
  plant = plant_holding(0)
  expect Point.named("inlet.brine", plant) == :control(:inlet(1))
  expect Point.named("concentration", plant) == :reading(:concentration)
  expect Point.named(each("inlet.oil", "inlet.", "brine", "Level", ""), plant) is none
}

test "the largest tank reads 100% when it's full" {
  var plant = plant_holding(0)
  plant.capacity_litres = 1_000_000
  plant.start.litres = 1_000_000
  tank = Tank(plant)
  expect Point.reading(:level).value(tank) == 100
}

test "the probe is read to the nearest billionth" {
  var plant = plant_holding(0)
  plant.start.celsius = 20.000_000_001_4
  plant.start.concentration = 0.000_119_999_6
  tank = Tank(plant)
  expect Point.reading(:temperature).value(tank) == 20.000_000_001
  expect Point.reading(:concentration).value(tank) == 0.000_12
}
