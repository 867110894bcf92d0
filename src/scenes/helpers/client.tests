// Talks to the server. Requests and replies are written in hex, without their headers.
import server/scenarios { write_bytes }
import /src/wire { from_hex, reply_words }

pub fn frame(transaction: u8, body: Str) -> List<u8> { with_header(transaction, from_hex(body)) }

fn with_header(transaction: u8, body: [u8]) -> List<u8> {
  concat([[0, transaction, 0, 0, 0, u8(body.size + 1), 1], body])
}

// Sends a request on the caller's connection, which stays open, and returns the reply's body. That
// takes 100 ms, so the tank ticks once after each request.
pub fn ask(request: Str, caller: Str = "a") -> List<u8> {
  reply = write_bytes(caller, frame(9, request), 1s).bytes()
  expect reply == with_header(9, reply[7..])
  reply[7..]
}

pub fn exchange(request: Str, reply: Str, caller: Str = "a") {
  expect ask(request, caller) == from_hex(reply)
}

// Sends a read of registers, which has to succeed.
pub fn read_words(request: Str, caller: Str = "a") -> List<u16> {
  sent = from_hex(request)
  reply = ask(request, caller)
  expect reply[..2] == [sent[0], 2 * sent[4]]
  reply_words(reply)
}
