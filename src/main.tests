// These tests run the real main on a simulated network and clock, so a wait takes no time and a
// race can be repeated.
import server/scenarios { checkpoint, send_sigterm, start, write_bytes }

const brine_map: [u8] = embed "../maps/brine.json"
const arguments: List<Text> = ["--listen", "127.0.0.1:8090", "--map", "map.json"]

fn with_server(scenario: fn()) {
  scenarios.run(
    main,
    settings: arguments.map(text => text[..]),
    files: [("map.json", brine_map)],
    scenario,
  )
}

fn frame(transaction: u8, body: [u8]) -> List<u8> {
  concat([[0, transaction, 0, 0, 0, u8(body.size + 1), 1], body])
}

// Sends a request on the named connection, which stays open, and returns the reply's body.
fn ask(connection: Str, body: [u8]) -> List<u8> {
  reply = write_bytes(connection, frame(9, body), 1s).bytes()
  expect reply == frame(9, reply[7..])
  reply[7..]
}

const read_level: List<u8> = [4, 0, 0, 0, 1]

test "an exception leaves the connection open" with scenarios {
  with_server(() => {
    expect ask("a", [1, 0, 0, 0, 1]) == [0x81, 1]
    expect ask("a", [4, 0x10, 0, 0, 1]) == [0x84, 2]
    expect ask("a", [4, 0, 0, 0, 0]) == [0x84, 3]
    expect ask("a", read_level) == [4, 2, 0, 0]
  })
}

test "frames are answered in order, however they're split" with scenarios {
  with_server(() => {
    requests = frame(1, read_level) + frame(2, [0x2B])
    at = each(1, 7, 11, 12, 19)
    first = write_bytes("a", requests[..at], 1s).bytes()
    second = write_bytes("a", requests[at..], 1s).bytes()
    expect first + second == frame(1, [4, 2, 0, 0]) + frame(2, [0xAB, 1])
  })
}

test "a header that isn't Modbus closes the connection" with scenarios {
  with_server(() => {
    reply = write_bytes("a", concat([[0, 1, 0, 7, 0, 6, 1], read_level]), 1s)
    expect reply.bytes().is_empty() and reply.is_closed()
  })
}

test "a shutdown doesn't wait for an idle caller" with scenarios {
  with_server(() => {
    expect ask("a", read_level) == [4, 2, 0, 0]
    since = checkpoint()
    send_sigterm()
    expect since.exit_codes() == [0]
    expect checkpoint().at - since.at < 1000
  })
}

test "the map file decides what the registers hold" with scenarios {
  with_server(() => {
    expect ask("a", [4, 0, 3, 0, 2]) == [4, 4, 0x41, 0xA0, 0, 0]  // 20 °C
    expect ask("a", [3, 0, 3, 0, 3]) == [3, 6, 0, 0, 0, 0, 0, 0]
    expect ask("a", [4, 0, 3, 0, 1]) == [0x84, 2]
  })
}

test "a bad map file stops the start, and the log says why" with scenarios {
  (right, wrong, message) = each(
    (`"scale": 100}`, `"scale": 1000}`, "can't show the point's whole range"),
    (`"scale": 100}`, `"scael": 100}`, "scael"),
    (`"name": "brine"`, `"name": "water"`, "two inlets have the same name"),
    (`"litres": 0`, `"litres": 1001`, "start.litres can't be more"),
    (`"high_level_litres": 950`, `"high_level_litres": 1001`, "high_level_litres can't be more"),
    (`"covered_litres": 200`, `"covered_litres": 950`, "must be below high_level_litres"),
    (`"covered_litres": 200`, `"covered_litres": 0`, "must be at least 0.001"),
    (`"concentration": 24`, `"concentration": 101`, "concentration"),
  )
  map = brine_map.replace(right, wrong)
  scenarios.run(main, autostart: false, files: [("map.json", map)], () => {
    since = checkpoint()
    start(arguments)
    expect since.exit_codes() == [2]
    expect since.was_logged(message)
  })
}
