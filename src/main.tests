// These tests run the real main on a simulated network and clock, so a wait takes no time and a
// race can be repeated.
import tasks
import server/scenarios { checkpoint, close, move_clock, send_sigterm, start, wait, write_bytes }
import ./scenes/maps { MapJson, brine }
import ./wire { float_of, float_words, from_hex, join_words, reply_words, words_hex }

const arguments: List<Text> = ["--listen", "127.0.0.1:8090", "--map", "map.json"]

fn with_server(map: MapJson, scenario: fn()) {
  scenarios.run(
    main,
    settings: arguments.map(text => text[..]),
    files: [("map.json", map.text())],
    scenario,
  )
}

// The server has to exit with 2 on this map file, and log the message.
fn expect_refused(map_text: Str, message: Str) {
  scenarios.run(main, autostart: false, files: [("map.json", map_text)], () => {
    since = checkpoint()
    start(arguments)
    expect since.exit_codes() == [2]
    expect since.was_logged(message)
  })
}

// Requests and replies are written in hex, without their headers. This adds one.
fn frame(transaction: u8, body: Str) -> List<u8> { with_header(transaction, from_hex(body)) }

fn with_header(transaction: u8, body: [u8]) -> List<u8> {
  concat([[0, transaction, 0, 0, 0, u8(body.size + 1), 1], body])
}

// Sends a request on the caller's connection, which stays open, and returns the reply's body. That
// takes 100 ms, so the tank ticks once after each request.
fn ask(request: Str, caller: Str = "a") -> List<u8> {
  reply = write_bytes(caller, frame(9, request), 1s).bytes()
  expect reply == with_header(9, reply[7..])
  reply[7..]
}

fn exchange(request: Str, reply: Str, caller: Str = "a") {
  expect ask(request, caller) == from_hex(reply)
}

// Sends a read of registers, which has to succeed.
fn read_words(request: Str, caller: Str = "a") -> List<u16> {
  sent = from_hex(request)
  reply = ask(request, caller)
  expect reply[..2] == [sent[0], 2 * sent[4]]
  reply_words(reply)
}

test "an exception leaves the connection open" with scenarios {
  with_server(brine(), () => {
    exchange("07 0000 0001", "87 01")
    exchange("04 1000 0001", "84 02")
    exchange("04 0000 0000", "84 03")
    exchange("04 0000 0001", "04 02 0000")
  })
}

test "frames are answered in order, however they're split" with scenarios {
  with_server(brine(), () => {
    requests = frame(1, "04 0000 0001") + frame(2, "2B")
    at = each(1, 7, 11, 12, 19)
    first = write_bytes("a", requests[..at], 1s).bytes()
    second = write_bytes("a", requests[at..], 1s).bytes()
    expect first + second == frame(1, "04 02 0000") + frame(2, "AB 01")
  })
}

test "a header that isn't Modbus closes the connection" with scenarios {
  with_server(brine(), () => {
    reply = write_bytes("a", from_hex("0001 0007 0006 01 04 0000 0001"), 1s)
    expect reply.bytes().is_empty() and reply.is_closed()
  })
}

// An empty write only listens.
fn is_closed(connection: Str) -> Bool {
  reply = write_bytes(connection, [], 100ms)
  expect reply.bytes().is_empty()
  reply.is_closed()
}

test "a minute of silence closes a connection, with no reply" with scenarios {
  // It falls silent before a request, after one, within a header or within a body.
  request = frame(1, "10 0000 0003 06 0001 0002 0003")
  sent = each(frame(1, "04 0000 0001"), [], request[..3], request[..request.size - 1])
  with_server(brine(), () => {
    _ = write_bytes("a", sent, 100ms)
    wait(59s)
    expect not is_closed("a")
    wait(2s)
    expect is_closed("a")
    exchange("03 0000 0003", "03 06 0000 0000 0000", caller: "b")
  })
}

test "a caller who asks within each minute stays connected" with scenarios {
  with_server(brine(), () => {
    for _ in 0..5 {
      exchange("04 0000 0001", "04 02 0000")
      wait(59s)
      expect not is_closed("a")
    }
  })
}

test "every unit id reaches the same tank" with scenarios {
  with_server(brine(), () => {
    for unit in ["00", "01", "11", "F7", "FF"] {
      request = from_hex("0001 0000 0006 {unit} 06 0003 00{unit}")
      expect write_bytes("a", request, 1s).bytes() == request
      exchange("03 0003 0001", "03 02 00{unit}", caller: "b")
    }
  })
}

test "a shutdown doesn't wait for an idle caller" with scenarios {
  with_server(brine(), () => {
    exchange("04 0000 0001", "04 02 0000")
    since = checkpoint()
    send_sigterm()
    expect since.exit_codes() == [0]
    expect checkpoint().at - since.at < 1000
  })
}

test "the map file decides what the registers hold" with scenarios {
  with_server(brine(), () => {
    exchange("04 0003 0002", "04 04 41A0 0000")  // 20 °C
    exchange("03 0003 0003", "03 06 0000 0000 0000")
    exchange("04 0003 0001", "84 02")
  })
}

test "a bad map file stops the start, and the log says why" with scenarios {
  (path, value, message) = each(
    ("plant.inlets.1.name", `"water"`, "two inlets have the same name"),
    ("plant.inlets.1.concentration", "101", "concentration"),
    ("plant.start.litres", "1001", "start.litres can't be more"),
    ("plant.high_level_litres", "1001", "high_level_litres can't be more"),
    ("plant.heater.covered_litres", "950", "must be below high_level_litres"),
    ("plant.heater.covered_litres", "0", "must be at least 0.001"),
    ("fill_gaps", "1", "fill_gaps"),
    ("fill_gaps", `"yes"`, "fill_gaps"),
    ("input.0.scale", "1000", "input register 0, level: with this scale and offset"),
    ("input.0.scael", "100", "scael"),
    ("input.4.point", `"ready.heater"`, "input register 7, ready.heater: there's no"),
    ("coils.0", `{"address": 8, "point": "drain"}`, "coil 2, drain: an earlier coil"),
    ("coils.0.on", "0", "coil 0, inlet.water: "),
    ("coils.5.on", "50", "is only for a control's coil"),
    ("coils.7.point", `"trips"`, "coil 7, trips: there's no such point"),
    ("discrete.2.point", `"reset.overheat"`, "discrete input 2, reset.overheat: it has to be a"),
    ("discrete.8.off_at", "80", "discrete input 8, level: `on_at` and `off_at` must be different"),
    ("discrete.8.on_at", "101", "discrete input 8, level: `on_at` and `off_at` must be within"),
  )
  expect_refused(brine().set(path, value).text(), message)
}

test "an entry that can't be read is named by its line" with scenarios {
  (entry, message) = each(
    (
      `{"address": 3, "point": "stirrer", "type": "uint16"}`,
      ":3: the name at column 36 isn't allowed",
    ),
    (`{"address": 65536, "point": "reset.overheat"}`, ":3: address must be 0 to 65535"),
  )
  one_line = brine().set("coils.3", `"ENTRY"`).text()
  expect_refused(one_line.replace(`"ENTRY"`, "\n\n{entry}\n"), message)
}

test "a plant can have 1,000 inlets, and no more" with scenarios {
  count = each(1000, 1001)
  var map = brine()
  for index in 2..count {  // The sample has two.
    inlet = `{"name": "N", "flow": 1, "celsius": 20, "concentration": 0}`
    map = map.append("plant.inlets", inlet.replace("N", "{index}"))
  }

  if count == 1000 {
    with_server(map, () => exchange("04 0000 0001", "04 02 0000"))
  } else {
    expect_refused(map.text(), "at most 1,000 inlets")
  }
}

test "callers share one tank, and a refused write leaves it alone" with scenarios {
  with_server(brine(), () => {
    exchange("06 0003 01F4", "06 0003 01F4")
    exchange("10 0000 0006 0C 03E8 0000 0000 0000 42C8 0000", "90 04")
    exchange("03 0000 0007", "03 0E 0000 0000 0000 01F4 0000 0000 0000", caller: "b")
  })
}

test "a write that's cut off changes nothing" with scenarios {
  with_server(brine(), () => {
    request = frame(1, "10 0000 0003 06 0001 0002 0003")
    _ = write_bytes("a", request[..request.size - 1], 1s)
    close("a")
    exchange("03 0000 0003", "03 06 0000 0000 0000", caller: "b")
  })
}

// With `only: []` there are no faults, and just the order of the server's tasks changes.
test "callers who write at once never see a mixture of their writes" with scenarios {
  with_server(brine(), () => {
    seen = simulate(only: [], () => tasks.map_index(3, i => {
      caller = "caller-{i}"
      exchange("10 0000 0004 08 {words_hex([u16(i + 1); 4])}", "10 0000 0004", caller)
      read_words("03 0000 0004", caller)
    }))

    for words in seen { expect words[0] > 0 and words == [words[0]; 4] }
  })
}

test "a batch is filled, blended, heated and drained until the heater trips" with scenarios {
  with_server(brine(), () => {
    // The water and the brine each run at 300 litres a minute.
    exchange("10 0000 0004 08 01F4 03E8 0000 03E8", "10 0000 0004")
    wait(30s)
    exchange("10 0000 0006 0C 0000 0000 0000 03E8 42C8 0000", "10 0000 0006")
    wait(30s)

    // 400 kW for 30 s warms 301 litres by 9.5 degrees, and the probe is about 3 s behind.
    words = read_words("04 0000 0008")
    expect words[0] == 3010 and join_words(words[1], words[2]) == 301_000 and words[7] == 0
    expect float_of(words[3], words[4]).is_near(28.6, 0.1)
    expect float_of(words[6], words[5]).is_near(12, 0.001)

    exchange("10 0002 0001 02 03E8", "10 0002 0001")
    wait(30s)
    exchange("04 0007 0001", "04 02 0002")
    exchange("03 0004 0002", "03 04 0000 0000")
    exchange("10 0006 0001 02 0002", "90 04")

    exchange("10 0000 0003 06 03E8 0000 0000", "10 0000 0003")
    wait(30s)
    exchange("04 0007 0001", "04 02 0002")
    exchange("10 0004 0003 06 42C8 0000 0002", "10 0004 0003")
    exchange("04 0007 0001", "04 02 0000")
    exchange("03 0004 0002", "03 04 42C8 0000")
  })
}

test "the tank runs with nobody connected, and ignores the date" with scenarios {
  with_server(brine(), () => {
    exchange("10 0000 0001 02 03E8", "10 0000 0001")
    close("a")
    move_clock(-1h)
    wait(2m)
    exchange("04 0000 0001", "04 02 251C", caller: "b")  // 95%
    exchange("04 0007 0001", "04 02 0001", caller: "b")
  })
}

// The volume's high word changes at 65.536 litres, which the tank passes during these reads.
test "callers who read a filling tank at once each see one instant" with scenarios {
  with_server(brine(), () => {
    exchange("10 0000 0002 04 03E8 03E8", "10 0000 0002")
    wait(4s)
    simulate(only: [], () => {
      _ = tasks.map_index(
        3,
        i => for _ in 0..6 {
          words = read_words("04 0000 0003", caller: "caller-{i}")
          expect words[0] > 0 and join_words(words[1], words[2]) == 100 * Int(words[0])
        },
      )
    })
  })
}

test "bits show what registers have done" with scenarios {
  with_server(brine(), () => {
    exchange("02 0000 0006", "02 01 10")
    exchange("10 0000 0004 08 03E8 0000 0000 0001", "10 0000 0004", caller: "b")
    exchange("01 0000 0008", "01 01 09")
    wait(50s)
    exchange("02 0000 0006", "02 01 00")
    wait(50s)
    exchange("02 0000 0006", "02 01 09")
    exchange("01 0000 0008", "01 01 08")
  })
}

test "a map with neither list of bits still loads" with scenarios {
  with_server(brine().without(["coils", "discrete"]), () => {
    exchange("01 0000 0001", "81 02")
    exchange("02 0000 0001", "82 02")
    exchange("04 0000 0001", "04 02 0000")
  })
}

test "coils work beside registers" with scenarios {
  with_server(brine(), () => {
    exchange("05 0001 FF00", "05 0001 FF00")
    exchange("10 0000 0001 02 015E", "10 0000 0001")
    exchange("01 0000 0008", "01 01 03")
    exchange("0F 0000 0008 01 03", "0F 0000 0008")
    exchange("03 0000 0002", "03 04 015E 01F4")
    exchange("05 0000 0000", "05 0000 0000")
    exchange("03 0000 0002", "03 04 0000 01F4")
  })
}

test "odd requests for bits" with scenarios {
  with_server(brine(), () => {
    exchange("05 0009 1234", "85 03")
    exchange("05 0009 FF00", "85 02")
    exchange("01 0000 0009", "81 02")
    exchange("02 0000 07D1", "82 03")
    exchange("0F 0000 0008 02 00 00", "8F 03")
    exchange("0F 0003 0001 01 FF", "0F 0003 0001")
    exchange("01 0000 0008", "01 01 08")
  })
}

test "a read-only coil refuses a write that covers it" with scenarios {
  map = brine().prepend("coils", `{"address": 8, "point": "trip.overheat"}`)
  with_server(map, () => {
    exchange("01 0008 0001", "01 01 00")
    exchange("0F 0000 0009 02 01 00", "8F 02")
    exchange("03 0000 0001", "03 02 0000")
  })
}

test "callers who write coils and registers at once never see a mixture" with scenarios {
  with_server(brine(), () => {
    seen = simulate(only: [], () => tasks.map_index(3, i => {
      caller = "caller-{i}"
      match i {
        0 => exchange("0F 0000 0004 01 05", "0F 0000 0004", caller)
        1 => exchange("0F 0000 0004 01 0A", "0F 0000 0004", caller)
        else => exchange("10 0000 0004 08 0001 0001 0000 0000", "10 0000 0004", caller)
      }

      ask("01 0000 0004", caller)
    }))

    for reply in seen { expect reply is [1, 1, 0x05 | 0x0A | 0x03] }
  })
}

test "an empty tank's lamps say that the heater will be refused" with scenarios {
  with_server(brine(), () => {
    exchange("02 0000 000A", "02 02 90 02")
    exchange("05 0004 FF00", "85 04")
    exchange("0F 0000 0005 01 19", "8F 04")
    exchange("01 0000 0008", "01 01 00")
  })
}

test "one write of coils resets a trip and restarts what it stopped" with scenarios {
  with_server(brine(litres: 950), () => {
    exchange("02 0000 000A", "02 02 49 01")
    exchange("05 0005 FF00", "85 04")
    exchange("05 0002 FF00", "05 0002 FF00")
    wait(1s)
    exchange("02 0000 000A", "02 02 41 01")
    exchange("0F 0000 0006 01 21", "0F 0000 0006")
    exchange("02 0000 000A", "02 02 C0 01")
  })
}

test "a switch follows the level while nobody is watching" with scenarios {
  with_server(brine(litres: 790), () => {
    exchange("02 0008 0001", "02 01 00")
    exchange("0F 0000 0003 01 01", "0F 0000 0003")
    wait(2s)
    exchange("0F 0000 0003 01 04", "0F 0000 0003")
    wait(2s)
    exchange("02 0008 0001", "02 01 01")
    wait(3s)
    exchange("02 0008 0001", "02 01 00")
  })
}

test "coils meet the interlocks at the heater's edge" with scenarios {
  with_server(brine(litres: 201), () => {
    exchange("02 0000 000A", "02 02 C0 00")
    exchange("0F 0002 0003 01 05", "8F 04")
    exchange("03 0002 0001", "03 02 0000")
    exchange("05 0004 FF00", "05 0004 FF00")
    exchange("05 0002 FF00", "05 0002 FF00")
    wait(500ms)
    exchange("01 0000 0008", "01 01 04")
    exchange("02 0000 000A", "02 02 92 02")
  })
}

fn filled_map() -> MapJson { brine(litres: 850).set("fill_gaps", "true") }

test "a block of readings has 0 in its gaps" with scenarios {
  with_server(filled_map(), () => {
    exchange("04 0000 000A", "04 14 2134 000C F850 41A0 0000 0000 0000 0000 0000 0000")
  })
}

test "a block with a gap is refused if `fill_gaps` is false or left out" with scenarios {
  map = brine(litres: 850)
  with_server(each(map.set("fill_gaps", "false"), map), () => {
    exchange("04 0000 000A", "84 02")
    exchange("03 0000 000A", "83 02")
    exchange("02 0000 0018", "82 02")
    exchange("01 0000 0010", "81 02")
  })
}

test "gaps between entries are filled, but half of a value is no gap" with scenarios {
  volume =
    `{"address": 12, "point": "volume", "type": "uint32", "scale": 1000, "word_order": "low_first"}`
  map = filled_map()
    .prepend("input", volume)
    .prepend("input", `{"address": 10, "point": "level", "type": "uint16"}`)
  with_server(map, () => {
    exchange("04 0007 0009", "04 12 0000 0000 0000 0055 0000 F850 000C 0000 0000")
    exchange("04 0008 0003", "04 06 0000 0000 0055")
    exchange("04 0008 0005", "84 02")
    exchange("04 000D 0001", "84 02")
    exchange("04 000D 000A", "84 02")
  })
}

test "a block of settings shows what was written" with scenarios {
  with_server(filled_map(), () => {
    exchange("06 0003 01F4", "06 0003 01F4")
    exchange("03 0000 000A", "03 14 0000 0000 0000 01F4 0000 0000 0000 0000 0000 0000")
  })
}

test "a block of registers can reach the last address, but not pass it" with scenarios {
  with_server(filled_map(), () => {
    exchange("04 FF83 007D", "04 FA" + "00".repeat(250))
    exchange("04 FF84 007D", "84 02")
    exchange("04 0100 007E", "84 03")
    exchange("04 0100 0000", "84 03")
  })
}

test "a write to a gap in the registers is refused, and changes nothing" with scenarios {
  with_server(filled_map(), () => {
    exchange("06 0007 0000", "86 02")
    exchange("10 0006 0002 04 0000 0000", "90 02")
    exchange("10 0003 0005 0A 01F4 0000 0000 0000 0000", "90 02")
    exchange("03 0003 0001", "03 02 0000")
  })
}

test "a block of bits has 0 in its gaps" with scenarios {
  with_server(filled_map(), () => {
    exchange("02 0000 0018", "02 03 C0 01 00")
    exchange("05 0003 FF00", "05 0003 FF00")
    exchange("01 0000 0010", "01 02 08 00")
  })
}

test "gaps between bits are filled" with scenarios {
  map = filled_map()
    .prepend("coils", `{"address": 16, "point": "ready.drain"}`)
    .prepend("coils", `{"address": 10, "point": "ready.drain"}`)
  with_server(map, () => { exchange("01 0008 000A", "01 02 04 01") })
}

test "`coils` can be left out, and reads as 0" with scenarios {
  with_server(filled_map().without(["coils"]), () => { exchange("01 0000 0009", "01 02 00 00") })
}

test "a list that's empty or left out is one long gap" with scenarios {
  lists = ["holding", "input", "coils", "discrete"]
  var emptied = filled_map()
  for list in lists { emptied = emptied.set(list, "[]") }
  with_server(each(emptied, filled_map().without(lists)), () => {
    exchange("01 0000 0009", "01 02 00 00")
    exchange("02 0000 0009", "02 02 00 00")
    exchange("03 0000 0002", "03 04 0000 0000")
    exchange("04 0000 0002", "04 04 0000 0000")
  })
}

test "a block of bits can reach the last address, but not pass it" with scenarios {
  with_server(filled_map(), () => {
    exchange("02 FFFF 0001", "02 01 00")
    exchange("02 FFFF 0002", "82 02")
    exchange("01 F830 07D0", "01 FA" + "00".repeat(250))
    exchange("01 F831 07D0", "81 02")
    exchange("01 0100 07D1", "81 03")
  })
}

test "a write to a gap in the coils is refused, and changes nothing" with scenarios {
  with_server(filled_map(), () => {
    exchange("05 0008 0000", "85 02")
    exchange("0F 0000 0009 02 01 00", "8F 02")
    exchange("01 0000 0009", "01 02 00 00")
  })
}

// The readings are given to four places.
fn expect_readings(words: [u16], litres: Int, concentration: F64, celsius: F64) {
  expect join_words(words[1], words[2]) == 1000 * litres
  expect float_of(words[6], words[5]).is_near(concentration, 5e-5)
  expect float_of(words[3], words[4]).is_near(celsius, 5e-5)
}

// Runs the brine for 20 ticks, drains it, and leaves the tank empty and stirred for 600 more. The
// scenario gets the readings of the last litre. Each request takes a tick, on top of the waits.
fn with_emptied_tank(scenario: fn([u16])) {
  switch = `{"address": 10, "point": "concentration", "on_at": 10, "off_at": 5}`
  with_server(brine().prepend("discrete", switch), () => {
    exchange("06 0001 03E8", "06 0001 03E8", caller: "b")
    wait(1.9s)
    exchange("10 0001 0002 04 0000 03E8", "10 0001 0002", caller: "b")
    wait(500ms)
    last_litre = read_words("04 0000 0007", caller: "b")
    exchange("10 0002 0002 04 0000 03E8", "10 0002 0002", caller: "b")
    wait(59.9s)  // The silence closes "b", so the scenario uses "a".
    scenario(last_litre)
  })
}

test "an empty tank keeps its concentration, and cools toward the room" with scenarios {
  with_emptied_tank(last_litre => {
    expect_readings(last_litre, litres: 1, concentration: 1.0186, celsius: 20.2122)
    empty = read_words("04 0000 0007")
    expect_readings(empty, litres: 0, concentration: 1.0186, celsius: 20.2087)
    expect empty[5..] == last_litre[5..]
    exchange("02 000A 0001", "02 01 00")
  })
}

test "the readings of a tank that's filled again go on from where they stood" with scenarios {
  with_emptied_tank(_ => {
    exchange("06 0000 03E8", "06 0000 03E8")
    wait(2.9s)
    expect_readings(read_words("04 0000 0007"), litres: 30, concentration: 0.3684, celsius: 16.8846)
  })
}

// The water's coil opens it this far, and input register 8 shows its opening in hundredths.
fn map_with_water_on(percent: Str) -> MapJson {
  brine()
    .set("coils.0.on", percent)
    .prepend("input", `{"address": 8, "point": "inlet.water", "type": "uint16", "scale": 100}`)
}

test "writing back a coarse register doesn't move its valve" with scenarios {
  with_server(map_with_water_on("12.5").set("holding.0.scale", "1"), () => {
    exchange("05 0000 FF00", "05 0000 FF00")
    exchange("03 0000 0004", "03 08 000D 0000 0000 0000")
    exchange("10 0000 0004 08 000D 0000 0000 01F4", "10 0000 0004")
    exchange("04 0008 0001", "04 02 04E2")
    exchange("06 0000 000D", "06 0000 000D")
    exchange("04 0008 0001", "04 02 04E2")

    exchange("06 0000 000E", "06 0000 000E")
    exchange("06 0000 000D", "06 0000 000D")
    exchange("04 0008 0001", "04 02 0514")
  })
}

test "writing back the heater's own reading doesn't count as turning it up" with scenarios {
  with_server(brine(litres: 201).set("coils.4.on", "33.4"), () => {
    exchange("05 0004 FF00", "05 0004 FF00")
    exchange("03 0002 0004", "03 08 0000 0000 4205 999A")
    exchange("10 0002 0004 08 03E8 0000 4205 999B", "90 04")
    exchange("10 0002 0004 08 03E8 0000 4205 999A", "10 0002 0004")
    exchange("04 0007 0001", "04 02 0002")
  })
}

test "writing back what reads as 0% shuts the valve" with scenarios {
  with_server(map_with_water_on("0.04"), () => {
    exchange("05 0000 FF00", "05 0000 FF00")
    exchange("03 0000 0001", "03 02 0000")
    exchange("06 0000 0000", "06 0000 0000")
    exchange("01 0000 0001", "01 01 00")
  })
}

test "writing back what reads as 100% opens the valve fully" with scenarios {
  with_server(map_with_water_on("99.96"), () => {
    exchange("05 0000 FF00", "05 0000 FF00")
    exchange("03 0000 0001", "03 02 03E8")
    exchange("06 0000 03E8", "06 0000 03E8")
    exchange("04 0008 0001", "04 02 2710")
  })
}

test "a float with its words swapped doesn't turn the heater off" with scenarios {
  with_server(brine(litres: 850), () => {
    exchange("05 0004 FF00", "05 0004 FF00")
    exchange("10 0004 0002 04 0000 4248", "90 03")
    exchange("10 0004 0002 04 999A 4205", "90 03")
    exchange("10 0003 0003 06 01F4 0000 4248", "90 03")
    exchange("03 0003 0003", "03 06 0000 42C8 0000")
  })
}

test "no whole percent with its words swapped seems to get past the interlock" with scenarios {
  with_server(brine(), () => {
    for percent in 1..=100 {
      swapped = float_words(F32(percent)).reversed()
      exchange("10 0004 0002 04 {words_hex(swapped)}", "90 03")
    }
  })
}

test "a millionth of a percent is on, and -0 is off" with scenarios {
  with_server(brine(litres: 850), () => {
    exchange("10 0004 0002 04 3586 37BD", "10 0004 0002")
    exchange("01 0004 0001", "01 01 01")
    exchange("10 0004 0002 04 8000 0000", "10 0004 0002")
    exchange("01 0004 0001", "01 01 00")
  })
}
