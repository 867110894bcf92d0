import ./samples { operate, plant_holding, tank_holding }
import ./units { Litres }

// Whether the switch is on after each of these volumes in turn.
fn states(switch: Switch, volumes: [Litres]) -> List<Bool> {
  var switches_on = Set<Switch>(), seen = List<Bool>()
  for litres in volumes {
    judge([switch, switch], tank_holding(litres), edit switches_on)
    seen.push(switches_on.has(switch))
  }

  seen
}

test "a switch changes at its marks, and stays as it was between them" {
  expected: List<Bool> = [false, true, true, false, false, true, false]
  high = Switch { reading: :volume, on_at: 800, off_at: 750 }
  expect states(high, [799.999_999_999, 800, 750.000_000_001, 750, 799, 1000, 0]) == expected
  low = Switch { reading: :level, on_at: 20, off_at: 25 }
  expect states(low, [200.000_000_01, 200, 249.999_999_99, 250, 201, 0, 1000]) == expected
}

test "a switch goes by the value that registers show" {
  // The level is a tenth of a billionth short of its mark, and the probe is too.
  var plant = plant_holding(799.999_999_999)
  plant.start.celsius = 29.999_999_999_9
  plant.inlets[1].flow = 60_000
  level = Switch { reading: :level, on_at: 80, off_at: 75 }
  warm = Switch { reading: :temperature, on_at: 30, off_at: 25 }
  salty = Switch { reading: :concentration, on_at: 2, off_at: 1 }
  var tank = Tank(plant), switches_on = Set<Switch>()
  judge([level, warm, salty], tank, edit switches_on)
  expect switches_on == Set.of([level, warm])

  // A dose takes the liquid past the mark at once, and the probe later.
  operate(edit tank, [(:inlet(1), 100)])
  tank.tick()
  judge([salty], tank, edit switches_on)
  expect tank.liquid.concentration > 2 and not switches_on.has(salty)
  for _ in 0..3000 { tank.tick() }
  judge([salty], tank, edit switches_on)
  expect switches_on.has(salty)
}
