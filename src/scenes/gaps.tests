// Polling in blocks, with `fill_gaps` and without it.
import server/scenarios
import ../main { with_server }
import ./helpers/client { exchange }
import ./helpers/maps { MapJson, brine }

fn filled_map() -> MapJson { brine(litres: 850).set("fill_gaps", "true") }

test "a block with a gap is refused if `fill_gaps` is false or left out" with scenarios {
  map = brine(litres: 850)
  with_server(each(map.set("fill_gaps", "false"), map), () => {
    exchange("04 0000 000A", "84 02")
    exchange("03 0000 000A", "83 02")
    exchange("02 0000 0018", "82 02")
    exchange("01 0000 0010", "81 02")
  })
}

test "a block of readings has 0 in its gaps" with scenarios {
  with_server(filled_map(), () => {
    exchange("04 0000 000A", "04 14 2134 000C F850 41A0 0000 0000 0000 0000 0000 0000")
  })
}

test "a block of settings shows what was written" with scenarios {
  with_server(filled_map(), () => {
    exchange("06 0003 01F4", "06 0003 01F4")
    exchange("03 0000 000A", "03 14 0000 0000 0000 01F4 0000 0000 0000 0000 0000 0000")
  })
}

test "gaps between entries are filled, but half of a value is no gap" with scenarios {
  volume =
    `{"address": 12, "point": "volume", "type": "uint32", "scale": 1000, "word_order": "low_first"}`
  map = filled_map()
    .prepend("input", volume)
    .prepend("input", `{"address": 10, "point": "level", "type": "uint16"}`)
  with_server(map, () => {
    exchange("04 0007 0009", "04 12 0000 0000 0000 0055 0000 F850 000C 0000 0000")
    exchange("04 0008 0003", "04 06 0000 0000 0055")
    exchange("04 0008 0005", "84 02")
    exchange("04 000D 0001", "84 02")
    exchange("04 000D 000A", "84 02")
  })
}

test "a block of registers can reach the last address, but not pass it" with scenarios {
  with_server(filled_map(), () => {
    exchange("04 FF83 007D", "04 FA" + "00".repeat(250))
    exchange("04 FF84 007D", "84 02")
    exchange("04 0100 007E", "84 03")
    exchange("04 0100 0000", "84 03")
  })
}

test "a block of bits has 0 in its gaps" with scenarios {
  with_server(filled_map(), () => {
    exchange("02 0000 0018", "02 03 C0 01 00")
    exchange("05 0003 FF00", "05 0003 FF00")
    exchange("01 0000 0010", "01 02 08 00")
  })
}

test "gaps between bits are filled" with scenarios {
  map = filled_map()
    .prepend("coils", `{"address": 16, "point": "ready.drain"}`)
    .prepend("coils", `{"address": 10, "point": "ready.drain"}`)
  with_server(map, () => { exchange("01 0008 000A", "01 02 04 01") })
}

test "a block of bits can reach the last address, but not pass it" with scenarios {
  with_server(filled_map(), () => {
    exchange("02 FFFF 0001", "02 01 00")
    exchange("02 FFFF 0002", "82 02")
    exchange("01 F830 07D0", "01 FA" + "00".repeat(250))
    exchange("01 F831 07D0", "81 02")
    exchange("01 0100 07D1", "81 03")
  })
}

test "`coils` can be left out, and reads as 0" with scenarios {
  with_server(filled_map().without(["coils"]), () => { exchange("01 0000 0009", "01 02 00 00") })
}

test "a list that's empty or left out is one long gap" with scenarios {
  lists = ["holding", "input", "coils", "discrete"]
  var emptied = filled_map()
  for list in lists { emptied = emptied.set(list, "[]") }
  with_server(each(emptied, filled_map().without(lists)), () => {
    exchange("01 0000 0009", "01 02 00 00")
    exchange("02 0000 0009", "02 02 00 00")
    exchange("03 0000 0002", "03 04 0000 0000")
    exchange("04 0000 0002", "04 04 0000 0000")
  })
}

test "a write to a gap in the registers is refused, and changes nothing" with scenarios {
  with_server(filled_map(), () => {
    exchange("06 0007 0000", "86 02")
    exchange("10 0006 0002 04 0000 0000", "90 02")
    exchange("10 0003 0005 0A 01F4 0000 0000 0000 0000", "90 02")
    exchange("03 0003 0001", "03 02 0000")
  })
}

test "a write to a gap in the coils is refused, and changes nothing" with scenarios {
  with_server(filled_map(), () => {
    exchange("05 0008 0000", "85 02")
    exchange("0F 0000 0009 02 01 00", "8F 02")
    exchange("01 0000 0009", "01 02 00 00")
  })
}
