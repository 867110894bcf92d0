// Trips, resets, and the writes that get exception 4.
import server/scenarios { wait }
import ../main { with_server }
import ./helpers/client { exchange }
import ./helpers/maps { brine }

test "an empty tank's lamps say that the heater will be refused" with scenarios {
  with_server(brine(), () => {
    exchange("02 0000 000A", "02 02 90 02")
    exchange("05 0004 FF00", "85 04")
    exchange("0F 0000 0005 01 19", "8F 04")
    exchange("01 0000 0008", "01 01 00")
  })
}

test "coils meet the interlocks at the heater's edge" with scenarios {
  with_server(brine(litres: 201), () => {
    exchange("02 0000 000A", "02 02 C0 00")
    exchange("0F 0002 0003 01 05", "8F 04")
    exchange("03 0002 0001", "03 02 0000")
    exchange("05 0004 FF00", "05 0004 FF00")
    exchange("05 0002 FF00", "05 0002 FF00")
    wait(500ms)
    exchange("01 0000 0008", "01 01 04")
    exchange("02 0000 000A", "02 02 92 02")
  })
}

test "one write of coils resets a trip and restarts what it stopped" with scenarios {
  with_server(brine(litres: 950), () => {
    exchange("02 0000 000A", "02 02 49 01")
    exchange("05 0005 FF00", "85 04")
    exchange("05 0002 FF00", "05 0002 FF00")
    wait(1s)
    exchange("02 0000 000A", "02 02 41 01")
    exchange("0F 0000 0006 01 21", "0F 0000 0006")
    exchange("02 0000 000A", "02 02 C0 01")
  })
}

test "a heater can be turned down by the write that's about to uncover it" with scenarios {
  with_server(brine(litres: 201), () => {
    exchange("05 0004 FF00", "05 0004 FF00")
    exchange("10 0002 0004 08 03E8 0000 4248 0000", "10 0002 0004")
    exchange("04 0007 0001", "04 02 0002")
    exchange("03 0002 0004", "03 08 03E8 0000 0000 0000")
  })
}

test "a hot inlet trips the overheat, and goes on running" with scenarios {
  with_server(brine().set("plant.inlets.0.celsius", "90"), () => {
    exchange("05 0000 FF00", "05 0000 FF00")
    wait(900ms)
    exchange("04 0007 0001", "04 02 0004")
    exchange("01 0000 0008", "01 01 01")
    exchange("05 0007 FF00", "85 04")
  })
}

test "an empty tank's overheat can be reset once its last liquid would have cooled" with scenarios {
  with_server(brine().set("plant.start.celsius", "86"), () => {
    exchange("04 0007 0001", "04 02 0004")
    wait(53.9s)
    exchange("06 0006 0004", "86 04")
    wait(1.9s)
    exchange("06 0006 0004", "06 0006 0004")
    exchange("04 0007 0001", "04 02 0000")
  })
}
