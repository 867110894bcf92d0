// These tests run the real main on a simulated network and clock, so a wait takes no time and a
// race can be repeated.
import server/scenarios { checkpoint, send_sigterm, write_bytes }

fn with_server(scenario: fn()) {
  scenarios.run(main, settings: ["--listen", "127.0.0.1:8090"], scenario)
}

fn frame(transaction: u8, body: [u8]) -> List<u8> {
  concat([[0, transaction, 0, 0, 0, u8(body.size + 1), 1], body])
}

// Sends a request on the named connection, which stays open, and returns the reply's body.
fn ask(connection: Str, body: [u8]) -> List<u8> {
  reply = write_bytes(connection, frame(9, body), 1s).bytes()
  expect reply == frame(9, reply[7..])
  reply[7..]
}

const read_level: List<u8> = [4, 0, 0, 0, 1]

test "an exception leaves the connection open" with scenarios {
  with_server(() => {
    expect ask("a", [1, 0, 0, 0, 1]) == [0x81, 1]
    expect ask("a", [4, 0x10, 0, 0, 1]) == [0x84, 2]
    expect ask("a", [4, 0, 0, 0, 0]) == [0x84, 3]
    expect ask("a", read_level) == [4, 2, 0, 0]
  })
}

test "frames are answered in order, however they're split" with scenarios {
  with_server(() => {
    requests = frame(1, read_level) + frame(2, [0x2B])
    at = each(1, 7, 11, 12, 19)
    first = write_bytes("a", requests[..at], 1s).bytes()
    second = write_bytes("a", requests[at..], 1s).bytes()
    expect first + second == frame(1, [4, 2, 0, 0]) + frame(2, [0xAB, 1])
  })
}

test "a header that isn't Modbus closes the connection" with scenarios {
  with_server(() => {
    reply = write_bytes("a", concat([[0, 1, 0, 7, 0, 6, 1], read_level]), 1s)
    expect reply.bytes().is_empty() and reply.is_closed()
  })
}

test "a shutdown doesn't wait for an idle caller" with scenarios {
  with_server(() => {
    expect ask("a", read_level) == [4, 2, 0, 0]
    since = checkpoint()
    send_sigterm()
    expect since.exit_codes() == [0]
    expect checkpoint().at - since.at < 1000
  })
}
