// Answers one Modbus request. Nothing here waits or reads a clock.
import ./modbus { Exception }
import ./register_map { RegisterMap }
import ./tank { Tank }

// Takes a request's body, and returns the reply's.
pub fn answer(map: RegisterMap, edit tank: Tank, body: [u8]) -> List<u8> {
  require not body.is_empty()

  // The tank changes only if the request is a write and the reply acknowledges it.
  claim identical(tank, old tank) or (body[0] is 6 | 16 and result == body[..5])

  carry_out(map, edit tank, body) catch exception { modbus.exception_reply(body[0], exception) }
}

fn carry_out(map: RegisterMap, edit tank: Tank, body: [u8]) -> List<u8> fails Exception {
  match modbus.parse_request(body) {
    :read(area, start, count) => modbus.read_reply(body[0], map.read(tank, area, start, count))
    :write(start, words) => {
      map.write(edit tank, start, words)
      modbus.write_reply(body)
    }
  }
}
