// What callers read as time passes, and the tank fills, blends and empties.
import server/scenarios { close, move_clock, wait }
import ../main { with_server }
import ../wire { float_of, join_words }
import ./helpers/client { exchange, read_words }
import ./helpers/maps { brine }

// The readings are given to four places.
fn expect_readings(words: [u16], litres: Int, concentration: F64, celsius: F64) {
  expect join_words(words[1], words[2]) == 1000 * litres
  expect float_of(words[6], words[5]).is_near(concentration, 5e-5)
  expect float_of(words[3], words[4]).is_near(celsius, 5e-5)
}

// Runs the brine for 20 ticks, drains it, and leaves the tank empty and stirred for 600 more. The
// scenario gets the readings of the last litre. Each request takes a tick, on top of the waits.
fn with_emptied_tank(scenario: fn([u16])) {
  switch = `{"address": 10, "point": "concentration", "on_at": 10, "off_at": 5}`
  with_server(brine().prepend("discrete", switch), () => {
    exchange("06 0001 03E8", "06 0001 03E8", caller: "b")
    wait(1.9s)
    exchange("10 0001 0002 04 0000 03E8", "10 0001 0002", caller: "b")
    wait(500ms)
    last_litre = read_words("04 0000 0007", caller: "b")
    exchange("10 0002 0002 04 0000 03E8", "10 0002 0002", caller: "b")
    wait(59.9s)  // The silence closes "b", so the scenario uses "a".
    scenario(last_litre)
  })
}

test "a batch is filled, blended, heated and drained until the heater trips" with scenarios {
  with_server(brine(), () => {
    // The water and the brine each run at 300 litres a minute.
    exchange("10 0000 0004 08 01F4 03E8 0000 03E8", "10 0000 0004")
    wait(30s)
    exchange("10 0000 0006 0C 0000 0000 0000 03E8 42C8 0000", "10 0000 0006")
    wait(30s)

    // 400 kW for 30 s warms 301 litres by 9.5 degrees, and the probe is about 3 s behind.
    words = read_words("04 0000 0008")
    expect words[0] == 3010 and join_words(words[1], words[2]) == 301_000 and words[7] == 0
    expect float_of(words[3], words[4]).is_near(28.6, 0.1)
    expect float_of(words[6], words[5]).is_near(12, 0.001)

    exchange("10 0002 0001 02 03E8", "10 0002 0001")
    wait(30s)
    exchange("04 0007 0001", "04 02 0002")
    exchange("03 0004 0002", "03 04 0000 0000")
    exchange("10 0006 0001 02 0002", "90 04")

    exchange("10 0000 0003 06 03E8 0000 0000", "10 0000 0003")
    wait(30s)
    exchange("04 0007 0001", "04 02 0002")
    exchange("10 0004 0003 06 42C8 0000 0002", "10 0004 0003")
    exchange("04 0007 0001", "04 02 0000")
    exchange("03 0004 0002", "03 04 42C8 0000")
  })
}

test "the tank runs with nobody connected, and ignores the date" with scenarios {
  with_server(brine(), () => {
    exchange("10 0000 0001 02 03E8", "10 0000 0001")
    close("a")
    move_clock(-1h)
    wait(2m)
    exchange("04 0000 0001", "04 02 251C", caller: "b")  // 95%
    exchange("04 0007 0001", "04 02 0001", caller: "b")
  })
}

test "while the drain outruns the water, the tank holds one tick's inflow" with scenarios {
  with_server(brine(), () => {
    exchange("10 0000 0003 06 03E8 0000 03E8", "10 0000 0003")
    wait(900ms)
    exchange("04 0001 0002", "04 04 0000 03E8")
    exchange("06 0000 0000", "06 0000 0000")
    exchange("04 0001 0002", "04 04 0000 0000")
  })
}

test "an empty tank keeps its concentration, and cools toward the room" with scenarios {
  with_emptied_tank(last_litre => {
    expect_readings(last_litre, litres: 1, concentration: 1.0186, celsius: 20.2122)
    empty = read_words("04 0000 0007")
    expect_readings(empty, litres: 0, concentration: 1.0186, celsius: 20.2087)
    expect empty[5..] == last_litre[5..]
    exchange("02 000A 0001", "02 01 00")
  })
}

test "the readings of a tank that's filled again go on from where they stood" with scenarios {
  with_emptied_tank(_ => {
    exchange("06 0000 03E8", "06 0000 03E8")
    wait(2.9s)
    expect_readings(read_words("04 0000 0007"), litres: 30, concentration: 0.3684, celsius: 16.8846)
  })
}

test "a cold, empty tank warms toward the room" with scenarios {
  start = `{"litres": 0, "celsius": 10, "concentration": 5}`
  with_server(brine().set("plant.start", start), () => {
    wait(60s)
    expect_readings(read_words("04 0000 0007"), litres: 0, concentration: 5, celsius: 10.1653)
    exchange("04 0005 0002", "04 04 0000 40A0")
  })
}
