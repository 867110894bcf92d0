import ./samples { plant_holding }

test "points are found by name" {
  plant = plant_holding(0)
  expect Point.named("inlet.brine", plant) == :control(:inlet(1))
  expect Point.named("concentration", plant) == :reading(:concentration)
  expect Point.named(each("inlet.oil", "inlet.", "brine", "Level", ""), plant) is none
}

test "the largest tank reads 100% when it's full" {
  var plant = plant_holding(0)
  plant.capacity_litres = 1_000_000
  plant.start.litres = 1_000_000
  tank = Tank(plant)
  expect Point.reading(:level).value(tank) == 100
}
