// Answers one Modbus request. Nothing here waits or reads a clock.
import ./device_map { DeviceMap }
import ./modbus { Exception, is_exception }
import ./switches { Switch }
import ./tank { Tank }

// Whether this is the reply that the request is owed, and the tank has changed just as it asks.
spec fn is_answer(
  map: DeviceMap,
  switches_on: Set<Switch>,
  body: [u8],
  before: Tank,
  after: Tank,
  reply: [u8],
) -> Bool {
  function = body.first() else return false
  is_unchanged = identical(after, before)
  request = modbus.parse_request(body) catch exception {
    return is_unchanged and is_exception(reply, function, exception)
  }

  match request {
    :read_registers(area, start, count) => if map.registers.can_read(area, start, count) {
      is_unchanged
        and reply.size == 2 + 2 * count
        and reply[0] == function
        and reply[1] == 2 * count
        and any words: List<u16> {
          modbus.ends_in_words(reply, 2, words) and map.registers.shows(before, area, start, words)
        }
    } else {
      is_unchanged and is_exception(reply, function, :illegal_address)
    }
    :write_registers(start, words) => match map.registers.refusal(before, start, words) {
      some(exception) => is_unchanged and is_exception(reply, function, exception)
      none => map.registers.has_written(before, after, start, words)
        and body.size >= 5
        and reply == body[..5]
    }
    :read_bits(area, start, count) => if map.bits.can_read(area, start, count) {
      is_unchanged and any bits: List<Bool> {
        bits.size == count
          and modbus.is_bits_reply(reply, function, bits)
          and map.bits.shows(before, switches_on, area, start, bits)
      }
    } else {
      is_unchanged and is_exception(reply, function, :illegal_address)
    }
    :write_bits(start, bits) => match map.bits.refusal(before, start, bits) {
      some(exception) => is_unchanged and is_exception(reply, function, exception)
      none =>
        map.bits.has_written(before, after, start, bits) and body.size >= 5 and reply == body[..5]
    }
  }
}

// Takes a request's body, and returns the reply's.
pub fn answer(map: DeviceMap, edit tank: Tank, switches_on: Set<Switch>, body: [u8]) -> List<u8> {
  require not body.is_empty(), map.is_for(tank.plant)
  claim never panics
  claim is_answer(map, switches_on, body, old tank, tank, result)

  // The tank changes only if the request is a write and the reply acknowledges it.
  claim identical(tank, old tank) or (body[0] is 5 | 6 | 15 | 16 and result == body[..5])

  carry_out(map, edit tank, switches_on, body) catch exception {
    modbus.exception_reply(body[0], exception)
  }
}

fn carry_out(map: DeviceMap, edit tank: Tank, switches_on: Set<Switch>, body: [u8]) -> List<u8>
    fails Exception {
  match modbus.parse_request(body) {
    :read_registers(area, start, count) =>
      modbus.read_registers_reply(body[0], map.registers.read(tank, area, start, count))
    :write_registers(start, words) => {
      map.registers.write(edit tank, start, words)
      modbus.write_reply(body)
    }
    :read_bits(area, start, count) =>
      modbus.read_bits_reply(body[0], map.bits.read(tank, switches_on, area, start, count))
    :write_bits(start, bits) => {
      map.bits.write(edit tank, start, bits)
      modbus.write_reply(body)
    }
  }
}
