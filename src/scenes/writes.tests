// What the words of a write mean, and which are refused.
import server/scenarios
import ../main { with_server }
import ../wire { float_words, words_hex }
import ./helpers/client { exchange }
import ./helpers/maps { MapJson, brine }

// The water's coil opens it this far, and input register 8 shows its opening in hundredths.
fn map_with_water_on(percent: Str) -> MapJson {
  brine()
    .set("coils.0.on", percent)
    .prepend("input", `{"address": 8, "point": "inlet.water", "type": "uint16", "scale": 100}`)
}

test "a write is judged by its form, then its addresses, values and interlocks" with scenarios {
  with_server(brine(), () => {
    exchange("10 0009 0001 04 0000 0000", "90 03")  // A bad form, and a bad address
    exchange("10 0003 0002 04 03E9 42C8", "90 02")  // Half of the heater, and a bad value

    // The heater is uncovered, and the first two have a bad value before or after it.
    exchange("10 0003 0003 06 03E9 42C8 0000", "90 03")
    exchange("10 0004 0003 06 42C8 0000 0008", "90 03")
    exchange("10 0003 0003 06 03E8 42C8 0000", "90 04")
    exchange("03 0003 0003", "03 06 0000 0000 0000")
  })
}

test "a reading can't be written back, and nor can half of a value" with scenarios {
  level = `{"address": 7, "point": "level", "type": "uint16"}`
  with_server(brine(litres: 850).append("holding", level), () => {
    exchange("03 0007 0001", "03 02 0055")
    exchange("06 0007 0055", "86 02")
    exchange("03 0004 0002", "03 04 0000 0000")
    exchange("06 0004 0000", "86 02")
    exchange("06 0005 0000", "86 02")
  })
}

test "writing back a coarse register doesn't move its valve" with scenarios {
  with_server(map_with_water_on("12.5").set("holding.0.scale", "1"), () => {
    exchange("05 0000 FF00", "05 0000 FF00")
    exchange("03 0000 0004", "03 08 000D 0000 0000 0000")
    exchange("10 0000 0004 08 000D 0000 0000 01F4", "10 0000 0004")
    exchange("04 0008 0001", "04 02 04E2")
    exchange("06 0000 000D", "06 0000 000D")
    exchange("04 0008 0001", "04 02 04E2")

    exchange("06 0000 000E", "06 0000 000E")
    exchange("06 0000 000D", "06 0000 000D")
    exchange("04 0008 0001", "04 02 0514")
  })
}

test "writing back the heater's own reading doesn't count as turning it up" with scenarios {
  with_server(brine(litres: 201).set("coils.4.on", "33.4"), () => {
    exchange("05 0004 FF00", "05 0004 FF00")
    exchange("03 0002 0004", "03 08 0000 0000 4205 999A")
    exchange("10 0002 0004 08 03E8 0000 4205 999B", "90 04")
    exchange("10 0002 0004 08 03E8 0000 4205 999A", "10 0002 0004")
    exchange("04 0007 0001", "04 02 0002")
  })
}

test "writing back what reads as 0% shuts the valve" with scenarios {
  with_server(map_with_water_on("0.04"), () => {
    exchange("05 0000 FF00", "05 0000 FF00")
    exchange("03 0000 0001", "03 02 0000")
    exchange("06 0000 0000", "06 0000 0000")
    exchange("01 0000 0001", "01 01 00")
  })
}

test "writing back what reads as 100% opens the valve fully" with scenarios {
  with_server(map_with_water_on("99.96"), () => {
    exchange("05 0000 FF00", "05 0000 FF00")
    exchange("03 0000 0001", "03 02 03E8")
    exchange("06 0000 03E8", "06 0000 03E8")
    exchange("04 0008 0001", "04 02 2710")
  })
}

test "a float with its words swapped doesn't turn the heater off" with scenarios {
  with_server(brine(litres: 850), () => {
    exchange("05 0004 FF00", "05 0004 FF00")
    exchange("10 0004 0002 04 0000 4248", "90 03")
    exchange("10 0004 0002 04 999A 4205", "90 03")
    exchange("10 0003 0003 06 01F4 0000 4248", "90 03")
    exchange("03 0003 0003", "03 06 0000 42C8 0000")
  })
}

test "no whole percent with its words swapped seems to get past the interlock" with scenarios {
  with_server(brine(), () => {
    for percent in 1..=100 {
      swapped = float_words(F32(percent)).reversed()
      exchange("10 0004 0002 04 {words_hex(swapped)}", "90 03")
    }
  })
}

test "a millionth of a percent is on, and -0 is off" with scenarios {
  with_server(brine(litres: 850), () => {
    exchange("10 0004 0002 04 3586 37BD", "10 0004 0002")
    exchange("01 0004 0001", "01 01 01")
    exchange("10 0004 0002 04 8000 0000", "10 0004 0002")
    exchange("01 0004 0001", "01 01 00")
  })
}
