// Frames, unit ids, and when a connection is closed.
import server/scenarios { checkpoint, close, send_sigterm, wait, write_bytes }
import ../main { with_server }
import ../wire { from_hex }
import ./helpers/client { exchange, frame }
import ./helpers/maps { brine }

// An empty write only listens.
fn is_closed(connection: Str) -> Bool {
  reply = write_bytes(connection, [], 100ms)
  expect reply.bytes().is_empty()
  reply.is_closed()
}

test "an exception leaves the connection open" with scenarios {
  with_server(brine(), () => {
    exchange("07 0000 0001", "87 01")
    exchange("04 1000 0001", "84 02")
    exchange("04 0000 0000", "84 03")
    exchange("04 0000 0001", "04 02 0000")
  })
}

test "frames are answered in order, however they're split" with scenarios {
  with_server(brine(), () => {
    requests = frame(1, "04 0000 0001") + frame(2, "2B")
    at = each(1, 7, 11, 12, 19)
    first = write_bytes("a", requests[..at], 1s).bytes()
    second = write_bytes("a", requests[at..], 1s).bytes()
    expect first + second == frame(1, "04 02 0000") + frame(2, "AB 01")
  })
}

test "every unit id reaches the same tank" with scenarios {
  with_server(brine(), () => {
    for unit in ["00", "01", "11", "F7", "FF"] {
      request = from_hex("0001 0000 0006 {unit} 06 0003 00{unit}")
      expect write_bytes("a", request, 1s).bytes() == request
      exchange("03 0003 0001", "03 02 00{unit}", caller: "b")
    }
  })
}

test "a header that isn't Modbus closes the connection" with scenarios {
  with_server(brine(), () => {
    reply = write_bytes("a", from_hex("0001 0007 0006 01 04 0000 0001"), 1s)
    expect reply.bytes().is_empty() and reply.is_closed()
  })
}

test "a write that's cut off changes nothing" with scenarios {
  with_server(brine(), () => {
    request = frame(1, "10 0000 0003 06 0001 0002 0003")
    _ = write_bytes("a", request[..request.size - 1], 1s)
    close("a")
    exchange("03 0000 0003", "03 06 0000 0000 0000", caller: "b")
  })
}

test "a minute of silence closes a connection, with no reply" with scenarios {
  // It falls silent before a request, after one, within a header or within a body.
  request = frame(1, "10 0000 0003 06 0001 0002 0003")
  sent = each(frame(1, "04 0000 0001"), [], request[..3], request[..request.size - 1])
  with_server(brine(), () => {
    _ = write_bytes("a", sent, 100ms)
    wait(59s)
    expect not is_closed("a")
    wait(2s)
    expect is_closed("a")
    exchange("03 0000 0003", "03 06 0000 0000 0000", caller: "b")
  })
}

test "a caller who asks within each minute stays connected" with scenarios {
  with_server(brine(), () => {
    for _ in 0..5 {
      exchange("04 0000 0001", "04 02 0000")
      wait(59s)
      expect not is_closed("a")
    }
  })
}

test "a shutdown doesn't wait for an idle caller" with scenarios {
  with_server(brine(), () => {
    exchange("04 0000 0001", "04 02 0000")
    since = checkpoint()
    send_sigterm()
    expect since.exit_codes() == [0]
    expect checkpoint().at - since.at < 1000
  })
}
