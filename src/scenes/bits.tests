// Coils, discrete inputs and switches.
import server/scenarios { wait }
import ../main { with_server }
import ./helpers/client { exchange }
import ./helpers/maps { brine }

test "bits show what registers have done" with scenarios {
  with_server(brine(), () => {
    exchange("02 0000 0006", "02 01 10")
    exchange("10 0000 0004 08 03E8 0000 0000 0001", "10 0000 0004", caller: "b")
    exchange("01 0000 0008", "01 01 09")
    wait(50s)
    exchange("02 0000 0006", "02 01 00")
    wait(50s)
    exchange("02 0000 0006", "02 01 09")
    exchange("01 0000 0008", "01 01 08")
  })
}

test "coils work beside registers" with scenarios {
  with_server(brine(), () => {
    exchange("05 0001 FF00", "05 0001 FF00")
    exchange("10 0000 0001 02 015E", "10 0000 0001")
    exchange("01 0000 0008", "01 01 03")
    exchange("0F 0000 0008 01 03", "0F 0000 0008")
    exchange("03 0000 0002", "03 04 015E 01F4")
    exchange("05 0000 0000", "05 0000 0000")
    exchange("03 0000 0002", "03 04 0000 01F4")
  })
}

test "odd requests for bits" with scenarios {
  with_server(brine(), () => {
    exchange("05 0009 1234", "85 03")
    exchange("05 0009 FF00", "85 02")
    exchange("01 0000 0009", "81 02")
    exchange("02 0000 07D1", "82 03")
    exchange("0F 0000 0008 02 00 00", "8F 03")
    exchange("0F 0003 0001 01 FF", "0F 0003 0001")
    exchange("01 0000 0008", "01 01 08")
  })
}

test "a read-only coil refuses a write that covers it" with scenarios {
  map = brine().prepend("coils", `{"address": 8, "point": "trip.overheat"}`)
  with_server(map, () => {
    exchange("01 0008 0001", "01 01 00")
    exchange("0F 0000 0009 02 01 00", "8F 02")
    exchange("03 0000 0001", "03 02 0000")
  })
}

test "a switch follows the level while nobody is watching" with scenarios {
  with_server(brine(litres: 790), () => {
    exchange("02 0008 0001", "02 01 00")
    exchange("0F 0000 0003 01 01", "0F 0000 0003")
    wait(2s)
    exchange("0F 0000 0003 01 04", "0F 0000 0003")
    wait(2s)
    exchange("02 0008 0001", "02 01 01")
    wait(3s)
    exchange("02 0008 0001", "02 01 00")
  })
}
