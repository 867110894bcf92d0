import ./controls { Controls }
import ./encoding { Format, WordOrder }
import ./plant { Inlet }
import ./samples { operate, plant_holding, sample_register_map, tank_holding }
import ./units { Percent }

test "a read gives each point in its own encoding" {
  tank = tank_holding(925.5)
  expect sample_register_map().read(tank, :input, 0, 6) == [9255, 0x000E, 0x1F3C, 0x41A0, 0, 0]
  expect sample_register_map().read(tank, :holding, 4, 3) == [0, 0, 1]
}

test "a read has to cover whole values, with no gaps" {
  start = u16(each(0..9))
  count = each(1..9)
  edges = [0, 1, 3, 5, 6, 7]
  tank = tank_holding(0)
  if edges.has(start) and edges.has(start + count) {
    expect sample_register_map().read(tank, :input, start, count).size == count
  } else {
    expect sample_register_map().read(tank, :input, start, count) fails :illegal_address
  }
}

test "addresses don't wrap around" {
  tank = tank_holding(0)
  expect sample_register_map().read(tank, :holding, 65_534, 2) == [0, 0]
  expect sample_register_map().read(tank, :holding, 65_534, 3) fails :illegal_address
}

test "a write sets every control that it covers" {
  var tank = tank_holding(500)
  sample_register_map().write(edit tank, 0, [10, 205, 0x2345, 0x0001, 40, 0])
  expect tank.controls == Controls { inlets: [10, 20.5], drain: 74.565, heater: 40 }
}

test "one bad register refuses the whole write" {
  cases: List<(u16, List<u16>, Exception)> = [
    (0, [10, 1001], :illegal_value),
    (0, [10, 10, 0, 0, 0, 8], :illegal_value),  // There's no such trip.
    (0, [10, 10, 0], :illegal_address),         // This has half of the drain.
    (3, [0, 0], :illegal_address),
    (0, [10, 10, 0, 0, 0, 0, 0], :illegal_address),  // The trips are read-only.
    (0, [101, 10, 0, 0, 0, 0, 0], :illegal_address),
    (0, [10, 10, 0, 0, 1], :device_failure),  // The heater is uncovered.
  ]
  var tank = tank_holding(50)
  for (start, words, exception) in cases {
    sample_register_map().write(edit tank, start, words) catch refusal {
      expect refusal == exception and tank == tank_holding(50)
      continue
    }

    panic("{words} was accepted")
  }
}

test "one write can reset a trip and open what it shut, though the reset comes later in it" {
  var tank = tank_holding(900)
  sample_register_map().write(edit tank, 2, [1000, 0])
  tank.tick()
  expect sample_register_map()
    .write(edit tank, 0, [10, 0, 0, 0, 0, each(0, 6)]) fails :device_failure
  sample_register_map().write(edit tank, 0, [10, 0, 0, 0, 0, each(1, 7)])
  expect tank.trips.is_empty() and tank.controls == Controls { inlets: [10, 0] }
}

test "an entry can't name an inlet that the plant doesn't have" {
  var map = sample_register_map()
  entry = RegisterEntry { point: :control(:inlet(2)), encoding: Encoding { format: :uint16 } }
  expect map.add(:holding, 100, entry) fails :unknown_register_point
}

// The drain, `reset` and 121 inlets fill the longest write that Modbus allows.
test "a long write resets just the trips that it names, wherever its reset comes" {
  reset_at = each(0, 1, 7, 8, 61, 122)
  bits = u16(each(0..8))
  var plant = plant_holding(900)
  plant.inlets =
    List.filled_by(121, i => Inlet { name: "{i}", flow: 1, celsius: 20, concentration: 0 })
  plant.start.celsius = 80
  var layout = [Point.control(:drain)] + List.filled_by(121, i => Point.control(:inlet(i)))
  layout.insert(reset_at, :reset)
  var map = RegisterMap(plant)
  for address, point in layout {
    map.add(:holding, u16(address), RegisterEntry { point, encoding: Encoding { format: :uint16 } })
  }

  // It starts at both marks, and a tick of draining and cooling takes it under them.
  var tank = Tank(plant)
  var words = layout.map(point => u16(if point is :control(:drain) { 100 } else { 0 }))
  map.write(edit tank, 0, words)
  tank.tick()
  expect tank.trips == Set.of([Trip.high_level, :overheat])

  words[reset_at] = bits
  map.write(edit tank, 0, words)
  expect tank.trips.has(:high_level) == ((bits & 1) == 0)
  expect tank.trips.has(:overheat) == ((bits & 4) == 0)
}

// Each letter is a register: `.` is unused, `w` is a word, and `H` and `L` are a value's halves.
test "a read fills just the gaps, and only if it's asked to" {
  layout = each("........", "..w.HL..", "HL.HLw.w", ".wHLHL.w", "w.....HL")
  (base, fills_gaps) = (each(0, 65_528), each(false, true))
  tank = tank_holding(850)
  var map = RegisterMap(tank.plant, fills_gaps), expected = List<u16>()
  level = RegisterEntry { point: :reading(:level), encoding: Encoding { format: :uint16 } }
  volume = RegisterEntry {
    point: :reading(:volume),
    encoding: Encoding { format: :uint32, scale: 1000 },
  }

  for at, letter in layout.bytes {
    // The other list's entries make no difference.
    if at % 2 == 0 { map.add(:holding, u16(base + at), volume) }
    if letter is 'w' | 'H' {
      map.add(:input, u16(base + at), if letter == 'w' { level } else { volume })
    }

    expected.push(match letter {
      'w' => 85
      'H' => 0x000C
      'L' => 0xF850
      else => 0
    })
  }

  for start in 0..8 {
    for end in start + 1..=8 {
      run = layout[start..end]
      if run.starts_with("L") or run.ends_with("H") or (run.has('.') and not fills_gaps) {
        expect map.read(tank, :input, u16(base + start), end - start) fails :illegal_address
      } else {
        expect map.read(tank, :input, u16(base + start), end - start) == expected[start..end]
      }
    }
  }
}

data Scaling { format: Format, word_order: WordOrder, hundredths: i16, offset_tenths: i16 }

// A map with just the stirrer, at holding register 0. It's none if that can't show the range.
fn stirrer_map(scaling: Scaling) -> RegisterMap? {
  encoding = Encoding {
    format: scaling.format,
    word_order: scaling.word_order,
    scale: F64(scaling.hundredths) / 100,
    offset: F64(scaling.offset_tenths) / 10,
  }

  var map = RegisterMap(plant_holding(0))
  map.add(:holding, 0, RegisterEntry { point: :control(:stirrer), encoding }) catch :cannot_show {
    return none
  }

  map
}

fn tank_stirred_at(speed: Percent) -> Tank {
  var tank = tank_holding(0)
  operate(edit tank, [(:stirrer, speed)])
  tank
}

test "writing back any type leaves the control as it is, unless it reads as an end" (
  scaling: Scaling,
  speed: Percent,
) {
  map = stirrer_map(scaling) else return
  count = scaling.format.word_count
  var tank = tank_stirred_at(speed)
  words = map.read(tank, :holding, 0, count)
  map.write(edit tank, 0, words)

  ends: List<Percent> = [0, 100]
  end_shown = ends.first_where(end => map.read(tank_stirred_at(end), :holding, 0, count) == words)
  expect tank.controls.stirrer == (end_shown else speed)
}
