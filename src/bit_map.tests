import ./controls { Controls }
import ./samples { operate, plant_holding, sample_bit_map, tank_holding }

test "a read gives each bit's own point" {
  tank = tank_holding(900)
  expect sample_bit_map().read(tank, Set(), :discrete, 0, 4) == [true, false, false, true]
  expect sample_bit_map().read(tank, Set(), :coils, 7, 2) == [false, true]
}

test "a read of bits has no gaps, and doesn't wrap around" {
  tank = tank_holding(0)
  expect sample_bit_map().read(tank, Set(), :coils, 0, 9).size == 9
  expect sample_bit_map().read(tank, Set(), :coils, 0, 10) fails :illegal_address
  expect sample_bit_map().read(tank, Set(), :coils, 65_535, 1) == [true]
  expect sample_bit_map().read(tank, Set(), :coils, 65_535, 2) fails :illegal_address
  expect sample_bit_map().read(tank, Set(), :discrete, 65_535, 1) fails :illegal_address
}

test "a bit can't name an inlet that the plant doesn't have" {
  var map = sample_bit_map()
  expect map.add(:coils, 100, BitEntry { point: :control(:inlet(2)) }) fails :unknown_bit_point
}

test "a 1 sets a control to its `on` unless it's on already, and a 0 shuts it" {
  var tank = tank_holding(500)
  operate(edit tank, [(:inlet(0), 35), (:drain, 10)])
  sample_bit_map().write(edit tank, 0, [true, true, false, true])
  expect tank.controls == Controls { inlets: [35, 50], stirrer: 100 }
}

test "one bad coil refuses the whole write, and addresses come before interlocks" {
  cases: List<(u16, List<Bool>, Exception)> = [
    (0, [true, true, true, true, true], :device_failure),  // The heater is uncovered.
    (0, List.filled(9, true), :illegal_address),           // The trip is read-only.
    (3, [true, false, false, false, false, false], :illegal_address),
    (9, [false], :illegal_address),
    (65_535, [true, true], :illegal_address),
  ]
  var tank = tank_holding(50)
  for (start, bits, exception) in cases {
    sample_bit_map().write(edit tank, start, bits) catch refusal {
      expect refusal == exception and tank == tank_holding(50)
      continue
    }

    panic("{bits} was accepted")
  }
}

test "a 1 resets just its own trip, and a 0 does nothing" {
  var plant = plant_holding(900)
  plant.start.celsius = 80
  var tank = Tank(plant)
  map = sample_bit_map()
  map.write(edit tank, 5, [false, true, false])
  expect map.write(edit tank, each(5, 7), [true]) fails :device_failure

  // A tick of draining and cooling takes it under both marks.
  map.write(edit tank, 2, [true])
  tank.tick()
  (resets_level, resets_heat) = (each(false, true), each(false, true))
  map.write(edit tank, 5, [resets_level, false, resets_heat])
  expect tank.trips.has(Trip.high_level) != resets_level
  expect tank.trips.has(Trip.overheat) != resets_heat
}

test "writing back what was read changes nothing, even with the heater about to trip" {
  var tank = tank_holding(100)
  operate(edit tank, [(:heater, 1), (:inlet(1), 7)])
  operate(edit tank, [(:drain, 99)])
  map = sample_bit_map()
  for _ in 0..2 {
    before = copy tank
    map.write(edit tank, 0, map.read(before, Set(), :coils, 0, 8))
    expect tank == before
    tank.tick()
    expect tank.trips.keys() == [:dry_heater]
  }
}

test "a heater that's about to be uncovered is ready only if it's at 100% already" {
  power = each(Percent(50), 100)
  var tank = tank_holding(100)
  operate(edit tank, [(:heater, power)])
  map = sample_bit_map()
  expect map.read(tank, Set(), :discrete, 6, 1) == [true]
  map.write(edit tank, 2, [true])
  expect map.read(tank, Set(), :discrete, 6, 1) == [power == 100]

  // Its coil turns nothing up, so that's accepted either way.
  map.write(edit tank, 4, [true])
  expect tank.controls.heater == power
}
