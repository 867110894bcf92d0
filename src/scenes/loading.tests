// Which map files the server starts with, and what it says of the others.
import server/scenarios
import ../main { expect_refused, with_server }
import ./helpers/client { exchange }
import ./helpers/maps { brine }

test "the map file decides what the registers hold" with scenarios {
  with_server(brine(), () => {
    exchange("04 0003 0002", "04 04 41A0 0000")  // 20 °C
    exchange("03 0003 0003", "03 06 0000 0000 0000")
    exchange("04 0003 0001", "84 02")
  })
}

test "a map with neither list of bits still loads" with scenarios {
  with_server(brine().without(["coils", "discrete"]), () => {
    exchange("01 0000 0001", "81 02")
    exchange("02 0000 0001", "82 02")
    exchange("04 0000 0001", "04 02 0000")
  })
}

test "a plant can have 1,000 inlets, and no more" with scenarios {
  count = each(1000, 1001)
  var map = brine()
  for index in 2..count {  // The sample has two.
    inlet = `{"name": "N", "flow": 1, "celsius": 20, "concentration": 0}`
    map = map.append("plant.inlets", inlet.replace("N", "{index}"))
  }

  if count == 1000 {
    with_server(map, () => exchange("04 0000 0001", "04 02 0000"))
  } else {
    expect_refused(map.text(), "at most 1,000 inlets")
  }
}

test "a bad map file stops the start, and the log says why" with scenarios {
  (path, value, message) = each(
    ("plant.inlets.1.name", `"water"`, "two inlets have the same name"),
    ("plant.inlets.1.concentration", "101", "concentration"),
    ("plant.start.litres", "1001", "start.litres can't be more"),
    ("plant.high_level_litres", "1001", "high_level_litres can't be more"),
    ("plant.heater.covered_litres", "950", "must be below high_level_litres"),
    ("plant.heater.covered_litres", "0", "must be at least 0.001"),
    ("fill_gaps", "1", "fill_gaps"),
    ("fill_gaps", `"yes"`, "fill_gaps"),
    ("input.0.scale", "1000", "input register 0, level: with this scale and offset"),
    ("input.0.scael", "100", "scael"),
    ("input.4.point", `"ready.heater"`, "input register 7, ready.heater: there's no"),
    ("coils.0", `{"address": 8, "point": "drain"}`, "coil 2, drain: an earlier coil"),
    ("coils.0.on", "0", "coil 0, inlet.water: "),
    ("coils.5.on", "50", "is only for a control's coil"),
    ("coils.7.point", `"trips"`, "coil 7, trips: there's no such point"),
    ("discrete.2.point", `"reset.overheat"`, "discrete input 2, reset.overheat: it has to be a"),
    ("discrete.8.off_at", "80", "discrete input 8, level: `on_at` and `off_at` must be different"),
    ("discrete.8.on_at", "101", "discrete input 8, level: `on_at` and `off_at` must be within"),
  )
  expect_refused(brine().set(path, value).text(), message)
}

test "only the first bad entry is reported, list by list" with scenarios {
  bad_entries = [
    ("holding", `{"address": 5, "point": "level", "type": "uint16"}`),
    ("input", `{"address": 8, "point": "reset", "type": "uint16"}`),
    ("coils", `{"address": 8, "point": "level"}`),
    ("discrete", `{"address": 9, "point": "drain"}`),
  ]
  messages = [
    "holding register 5, level: it shares a register with an earlier entry",
    "input register 8, reset: it has to be a holding register, since it's only for writing",
    "coil 8, level: a switch needs both `on_at` and `off_at`",
    "discrete input 9, drain: it shares its address with an earlier entry",
  ]
  first = each(0..4)
  var map = brine()
  for (list, entry) in bad_entries[first..] { map = map.append(list, entry) }
  expect_refused(map.text(), messages[first], unlogged: messages[first + 1..])
}

test "an entry that can't be read is named by its line" with scenarios {
  (entry, message) = each(
    (
      `{"address": 3, "point": "stirrer", "type": "uint16"}`,
      ":3: the name at column 36 isn't allowed",
    ),
    (`{"address": 65536, "point": "reset.overheat"}`, ":3: address must be 0 to 65535"),
  )
  one_line = brine().set("coils.3", `"ENTRY"`).text()
  expect_refused(one_line.replace(`"ENTRY"`, "\n\n{entry}\n"), message)
}
