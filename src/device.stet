// Answers one Modbus request. Nothing here waits or reads a clock.
import ./modbus { Exception }

// Takes a request's body, and returns the reply's.
pub fn answer(body: [u8]) -> List<u8> {
  require not body.is_empty()

  carry_out(body) catch exception { modbus.exception_reply(body[0], exception) }
}

fn carry_out(body: [u8]) -> List<u8> fails Exception {
  match modbus.parse_request(body) {
    // The one register so far is the level of an empty tank.
    :read(:input, 0, 1) => modbus.read_reply(body[0], [0])
    else => fail Exception.illegal_address
  }
}
